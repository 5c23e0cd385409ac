// Measures how big a ball fits at every cell: an exact Euclidean distance transform.
part proofs/clearance

import ./grid { Axis, Cell, Grid, Volume }

// The size of a ball: the square of its diameter, in cells. That's always a whole number for a ball
// that's centered on one cell and just touches another, so sizes compare exactly.
pub type BallSize = u32

// The clearance where nothing at all is blocked. Real distances on a grid are always less.
pub const unbounded: BallSize = u32.max_value()

pub fn diameter_in_cells(size: BallSize) -> F64 { F64(size).sqrt() }

// Twice the distance from the middle of a cell to the near face of another in the same row,
// squared.
spec fn gap(from: Int, to: Int) -> Int {
  opaque

  claim result >= 0 and (result == 0) == (from == to)

  if from == to { 0 } else { (2 * (from - to).abs() - 1) * (2 * (from - to).abs() - 1) }
}

// The size of the ball that's centered on one cell, and just touches the cube of another.
pub spec fn touching_size(center: Cell, cube: Cell) -> Int {
  gap(center.x, cube.x) + gap(center.y, cube.y) + gap(center.z, cube.z)
}

// Whether `size` is that of the largest ball at `center` that overlaps no blocked cell.
pub spec fn is_largest_ball(blocked: Volume<Bool>, center: Cell, size: Int) -> Bool {
  (every cube: Cell {
    if blocked.grid.has(cube) and blocked.at(cube) { size <= touching_size(center, cube) }
  })
    and (size == unbounded or any cube: Cell {
      blocked.grid.has(cube) and blocked.at(cube) and size == touching_size(center, cube)
    })
}

// Returns the size of the largest ball that fits at each cell.
pub fn measure(blocked: Volume<Bool>) -> Volume<BallSize> {
  claim result.grid == blocked.grid
  claim every cell: Cell {
    if blocked.grid.has(cell) { is_largest_ball(blocked, cell, result.at(cell)) }
  }

  claim every cell: Cell {
    if blocked.grid.has(cell) { (result.at(cell) == 0) == blocked.at(cell) }
  }

  // A squared distance is a sum over the axes, so its least value can be found an axis at a time.
  in_cell = Volume.filled_by(blocked.grid, cell => if blocked.at(cell) { 0 } else { unbounded })
  (first, second, third) = shortest_first(blocked.grid)
  in_row = spread(in_cell, first)
  in_layer = spread(in_row, second)
  sizes = spread(in_layer, third)
  proof widens(blocked, in_cell, in_row, Passes {}, first)
  proof widens(blocked, in_row, in_layer, Passes {}.and_then(first), second)
  proof widens(blocked, in_layer, sizes, Passes {}.and_then(first).and_then(second), third)
  sizes
}

// A line with nothing blocked near it is searched from end to end for each of its cells. Those are
// common in the first pass and rare in the last, so the longest side goes last.
fn shortest_first(grid: Grid) -> (Axis, Axis, Axis) {
  claim result.0 != result.1 and result.1 != result.2 and result.0 != result.2

  var first = Axis.x, second = Axis.y, third = Axis.z
  if grid.side(second) < grid.side(first) { swap(edit first, edit second) }
  if grid.side(third) < grid.side(second) { swap(edit second, edit third) }
  if grid.side(second) < grid.side(first) { swap(edit first, edit second) }
  (first, second, third)
}

// The size that `cell` gets by way of the cell at `position` on its line.
spec fn size_by_way_of(sizes: Volume<BallSize>, axis: Axis, cell: Cell, position: Int) -> Int {
  require sizes.grid.has(cell), 0 <= position < sizes.grid.side(axis)

  sizes.at(cell.moved_to(axis, position)) + gap(cell.along(axis), position)
}

spec fn is_least_on_line(sizes: Volume<BallSize>, axis: Axis, cell: Cell, size: Int) -> Bool {
  require sizes.grid.has(cell)

  (every at in 0..sizes.grid.side(axis) { size <= size_by_way_of(sizes, axis, cell, at) })
    and (any at in 0..sizes.grid.side(axis) { size == size_by_way_of(sizes, axis, cell, at) })
}

fn spread(sizes: Volume<BallSize>, axis: Axis) -> Volume<BallSize> {
  claim result.grid == sizes.grid
  claim every cell: Cell {
    if sizes.grid.has(cell) { is_least_on_line(sizes, axis, cell, result.at(cell)) }
  }

  Volume.filled_by(sizes.grid, cell => least_on_line(sizes, axis, cell))
}

// Looks outward in both directions, until the gap alone is too large to give anything less.
fn least_on_line(sizes: Volume<BallSize>, axis: Axis, cell: Cell) -> BallSize {
  require sizes.grid.has(cell)
  claim is_least_on_line(sizes, axis, cell, result)

  here = cell.along(axis)
  side = sizes.grid.side(axis)
  var least = sizes.at(cell)
  prove least == size_by_way_of(sizes, axis, cell, here)
  for offset in 1..side {
    invariant every at in 0..side {
      if (at - here).abs() < offset { least <= size_by_way_of(sizes, axis, cell, at) }
    }

    // The least so far is a real cell's, so the answer is never too small.
    invariant any at in 0..side { least == size_by_way_of(sizes, axis, cell, at) }

    extra = (2 * offset - 1) * (2 * offset - 1)
    if extra >= least { break }
    prove gap(here, here - offset) == extra and gap(here, here + offset) == extra
    if here - offset >= 0 {
      least = u32(min(Int(least), sizes.at(cell.moved_to(axis, here - offset)) + extra))
    }

    if here + offset < side {
      least = u32(min(Int(least), sizes.at(cell.moved_to(axis, here + offset)) + extra))
    }
  }

  least
}
