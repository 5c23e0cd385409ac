// Samples a design's solid at the middle of each cell of a grid.
import vectors { vec3 }
import ./clearance { BallSize, diameter_in_cells }
import ./design { Design, DesignError }
import ./grid { Cell, Grid, Side, Volume, is_same_volume, max_cells, max_side }
import ./scale { Scale }
import ./shape { Point }
import ./smooth { SmoothSolid }

// `field` is about how many cells each cell is from the solid's surface, and is negative inside it.
// Where there's no lattice, it takes no account of the walls that are elsewhere.
// `outside` marks the cells beyond the outer shape, which include all those on the border.
// `bands` has the z of each layer whose middle is within the height of the base or of the rim.
pub data Sample {
  smooth: SmoothSolid,
  scale: Scale,
  field: Volume<F32>,
  outside: Volume<Bool>,
  bands: Set<Int>,
}

pub fn Sample.solid(self) -> Volume<Bool> {
  Volume.filled_by(@field.grid, cell => @field.at(cell) < 0.0)
}

// Makes just these cells solid. The field forgets the surfaces that are gone, or they would still
// cast shadows and leave marks on a cut.
pub fn Sample.reshape(edit self, solid: Volume<Bool>) {
  require solid.grid == @field.grid
  claim identical(self, Sample { ..old self, field: @field })
  claim identical(@solid(), solid)

  before = across_surface(@solid())
  after = across_surface(solid)
  @field = Volume.filled_by(solid.grid, cell => {
    sampled = @field.at(cell)
    if solid.at(cell) == (sampled < 0.0) and after.at(cell) <= before.at(cell) { return sampled }
    deepened(sampled, solid.at(cell), after.at(cell))
  })

  proof is_same_volume(@solid(), solid)
}

// A cell's field, moved at least a ball's radius into the solid or into the air.
fn deepened(sampled: F32, is_solid: Bool, ball: BallSize) -> F32 {
  require ball >= 1
  claim (result < 0.0) == is_solid

  radius = F32(diameter_in_cells(ball) / 2.0)
  if is_solid { sampled.min_ignoring_nan(-radius) } else { sampled.max_ignoring_nan(radius) }
}

// The largest ball at each cell that's all in the air, or all in the solid.
fn across_surface(solid: Volume<Bool>) -> Volume<BallSize> {
  claim result.grid == solid.grid and every cell: Cell {
    if solid.grid.has(cell) { result.at(cell) >= 1 }
  }

  in_air = clearance.measure(solid)
  in_solid = clearance.measure(Volume.filled_by(solid.grid, cell => not solid.at(cell)))
  Volume.filled_by(solid.grid, cell => max(in_air.at(cell), in_solid.at(cell)))
}

pub fn Sample.new(design: Design) -> Sample {
  extent = design.shape.extent()
  width = design.cell_width()
  grid = grid_for(extent, width) else fail too_fine()
  span = vec3(F64(grid.width - 1), F64(grid.depth - 1), F64(grid.height - 1)) * width
  scale = Scale { cell: width, origin: vec3(0.0, 0.0, extent.z / 2.0) - span / 2.0 }
  smooth = SmoothSolid(design, grid)
  field = Volume.filled_by(grid, cell => F32(smooth.distance(scale.middle_of(cell)) / width))
  if field.count(distance => distance < 0.0) == 0 {
    fail DesignError {
      line_number: none,
      message: "no cell is solid: try a thicker wall or a smaller `cell`",
    }
  }

  outside = Volume.filled_by(grid, cell => design.shape.distance(scale.middle_of(cell)) >= 0.0)
  var bands = Set<Int>()
  for z in 0..grid.height {
    if smooth.is_in_band(scale.middle_of(Cell { x: 0, y: 0, z }).z) { bands.add(z) }
  }

  Sample { smooth, scale, field, outside, bands }
}

// The grid of cells of this width that holds a shape, unless that's too large.
pub fn grid_for(extent: Point, cell: F64) -> Grid? {
  grid = Grid {
    width: try side(extent.x, cell),
    depth: try side(extent.y, cell),
    height: try side(extent.z, cell),
  }

  if grid.cell_count() <= max_cells { grid } else { none }
}

// Enough cells for a length, and an empty one at each end.
fn side(length: F64, cell: F64) -> Side? {
  (max((length / cell).round(), 1.0) + 2.0).to_int(3, max_side)
}

fn too_fine() -> DesignError {
  DesignError {
    line_number: none,
    message: "`cell` is too small: a grid can have {max_side.with_commas()} cells on a side, "
      + "and {max_cells.with_commas()} in all",
  }
}
