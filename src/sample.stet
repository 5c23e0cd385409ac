// Samples a design's solid at the middle of each cell of a grid.
import vectors { vec3 }
import ./design { Design, DesignError }
import ./grid { Cell, Grid, Side, Volume, max_cells, max_side }
import ./scale { Scale }
import ./shape { Point }
import ./smooth { SmoothSolid }

// `field` is about how many cells each cell is from the solid's surface, and is negative inside it.
// Where there's no lattice, it takes no account of the walls that are elsewhere.
// `outside` marks the cells beyond the outer shape, which include all those on the border.
// `bands` has the z of each layer whose middle is within the height of the base or of the rim.
pub data Sample {
  smooth: SmoothSolid,
  scale: Scale,
  field: Volume<F32>,
  outside: Volume<Bool>,
  bands: Set<Int>,
}

// Whether a field is negative at just these cells.
pub spec fn is_field_of(field: Volume<F32>, solid: Volume<Bool>) -> Bool {
  field.grid == solid.grid and every cell: Cell {
    if solid.grid.has(cell) { (field.at(cell) < 0.0) == solid.at(cell) }
  }
}

// The cells that are solid before any cleaning.
pub fn Sample.solid(self) -> Volume<Bool> {
  Volume.filled_by(@field.grid, cell => @field.at(cell) < 0.0)
}

pub fn Sample.new(design: Design) -> Sample {
  extent = design.shape.extent()
  width = design.cell_width()
  grid = grid_for(extent, width) else fail too_fine()
  span = vec3(F64(grid.width - 1), F64(grid.depth - 1), F64(grid.height - 1)) * width
  scale = Scale { cell: width, origin: vec3(0.0, 0.0, extent.z / 2.0) - span / 2.0 }
  smooth = SmoothSolid(design, grid)
  field = Volume.filled_by(grid, cell => F32(smooth.distance(scale.middle_of(cell)) / width))
  if field.count(distance => distance < 0.0) == 0 {
    fail DesignError {
      line_number: none,
      message: "no cell is solid: try a thicker wall or a smaller `cell`",
    }
  }

  outside = Volume.filled_by(grid, cell => design.shape.distance(scale.middle_of(cell)) >= 0.0)
  var bands = Set<Int>()
  for z in 0..grid.height {
    if smooth.is_in_band(scale.middle_of(Cell { x: 0, y: 0, z }).z) { bands.add(z) }
  }

  Sample { smooth, scale, field, outside, bands }
}

// The grid of cells of this width that holds a shape, unless that's too large.
pub fn grid_for(extent: Point, cell: F64) -> Grid? {
  grid = Grid {
    width: try side(extent.x, cell),
    depth: try side(extent.y, cell),
    height: try side(extent.z, cell),
  }

  if grid.cell_count() <= max_cells { grid } else { none }
}

// Enough cells for a length, and an empty one at each end.
fn side(length: F64, cell: F64) -> Side? {
  (max((length / cell).round(), 1.0) + 2.0).to_int(3, max_side)
}

fn too_fine() -> DesignError {
  DesignError {
    line_number: none,
    message: "`cell` is too small: a grid can have {max_side.with_commas()} cells on a side, "
      + "and {max_cells.with_commas()} in all",
  }
}
