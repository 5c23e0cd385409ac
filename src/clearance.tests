import ./grid { max_side }
import ./helpers { Noise, all_cells, cells_in }

// The distance from the middle of a cell to the nearest point of a cube, by plain geometry.
fn distance(center: Cell, cube: Cell) -> F64 {
  var squared = 0.0
  for axis in Axis.all {
    middle = F64(center.along(axis)) + 0.5
    nearest = middle.clamp(F64(cube.along(axis)), F64(cube.along(axis) + 1))
    squared += (middle - nearest) * (middle - nearest)
  }

  squared.sqrt()
}

test "each cell's ball reaches just to the nearest blocked cube" (noise: Noise) {
  blocked = noise.solid()
  cubes = cells_in(blocked)
  sizes = measure(blocked)
  for cell in all_cells(blocked.grid) {
    match cubes.map(cube => distance(cell, cube)).min_by(radius => radius) {
      some(radius) => expect diameter_in_cells(sizes.at(cell)) == 2.0 * radius
      none => expect sizes.at(cell) == unbounded
    }
  }
}

test "a slot five cells wide holds a ball five cells wide" {
  walls = Volume.filled_by(Grid { width: 7, depth: 2, height: 2 }, cell => cell.x is 0 | 6)
  expect diameter_in_cells(measure(walls).at(Cell { x: 3, y: 1, z: 0 })) == 5.0
}

expect 3 * (2 * max_side) * (2 * max_side) < unbounded
