// Settles which layers of cells are in a base, a rim or a box's shell, by the numbers as written.
import ./design { Design }
import ./fraction { Fraction }
import ./grid { Axis, Grid, Side }

// How deep a design's base, rim and shell go on a grid. Where a face is so close to a layer's
// middle that floats could put that on the wrong side, the face has been moved just clear of it.
pub type SettledDepths {
  pub readonly base: F64?,
  pub readonly rim: F64?,
  pub readonly hollow: F64?,
}

pub fn SettledDepths.new(design: Design, grid: Grid) -> SettledDepths {
  flat_sides: List<Axis> = if design.shape is :box(_, _, _) { [:x, :y] } else { [] }
  SettledDepths {
    base: design.base.map(depth => clear_of_middles(design, grid, depth, [:z])),
    rim: design.rim.map(depth => clear_of_middles(design, grid, depth, [:z])),
    hollow: design.hollow.map(depth => clear_of_middles(design, grid, depth, flat_sides)),
  }
}

// A depth from either end of these axes, that's well past the last middle within the written depth,
// and well short of the next.
fn clear_of_middles(design: Design, grid: Grid, depth: F64, axes: [Axis]) -> F64 {
  cell = design.cell_width()
  var least = 0.0, most = F64.infinity()
  for axis in axes {
    length = design.shape.extent().component(Int(axis))
    layers = grid.side(axis)
    within = layers_within(design, depth, length, layers)
    next = (length + F64(2 * within + 1 - layers) * cell) / 2.0
    rounding = 16.0 * F64.epsilon() * F64(layers) * cell
    least = max(least, next - cell + rounding)
    most = min(most, next - rounding)
  }

  min(max(depth, least), most)
}

// Of layers that are centered on a length, how many have their middles before a depth into it. It's
// worked out exactly, and counts on past the last layer.
fn layers_within(design: Design, depth: F64, length: F64, layers: Side) -> Int {
  twice_past_center = Fraction.of(depth).times(2).minus(Fraction.of(length))
  half_cells = twice_past_center.over(design.exact_cell_width()).ceil()
    else panic("a design's lengths are from a micron to a kilometer")
  (half_cells + layers - 1).ceil_div(2)
}
