import ./grid { Grid }
import ./helpers { Noise, all_cells, empty_cells, joined_to }

test "an empty cell is open just when a slow search gets to it from the border" (noise: Noise) {
  solid = noise.solid()
  cells = all_cells(solid.grid)
  border = cells.filter(cell => {
    cell.x % max(noise.width - 1, 1) == 0
      or cell.y % max(noise.depth - 1, 1) == 0
      or cell.z % max(noise.height - 1, 1) == 0
  })

  open = joined_to(border, empty_cells(solid))
  kinds = classify(solid)
  for cell in cells {
    expected: Kind = if solid.at(cell) { :solid } else if open.has(cell) { :open } else { :sealed }
    expect kinds.at(cell) == expected
  }
}

test "a hole in a face opens a pocket, and a crack along an edge doesn't" {
  middle = Cell { x: 1, y: 1, z: 1 }
  var solid = Volume.filled_by(Grid { width: 3, depth: 3, height: 3 }, cell => cell != middle)
  solid.set(Cell { x: 0, y: 0, z: 1 }, false)
  expect classify(solid).at(middle) == :sealed
  solid.set(Cell { x: 1, y: 1, z: 2 }, false)
  expect classify(solid).at(middle) == :open
}
