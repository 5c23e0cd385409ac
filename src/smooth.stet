// The solid that a design describes, at any point. It gives the cells and the model's corners.
import ./design { Design }
import ./grid { Grid }
import ./lattice { wall_distance }
import ./shape { Point, Sides }
import ./ties { SettledDepths }

// Its base, rim and shell go by `depths`, and not by the design's own numbers.
pub type SmoothSolid { design: Design, depths: SettledDepths, sides: Sides, cell: F64 }

pub fn SmoothSolid.new(design: Design, grid: Grid) -> SmoothSolid {
  SmoothSolid {
    design,
    depths: SettledDepths(design, grid),
    sides: Sides(design.shape),
    cell: design.cell_width(),
  }
}

// About how far a point is from the solid's surface. It's negative inside the solid.
pub fn SmoothSolid.distance(self, point: Point) -> F64 {
  outer = @design.shape.distance(point)
  var shell = outer
  if @depths.hollow is some(depth) { shell = max(outer, @sides.depth_of(point) - depth) }

  // The formulas are the slow part, and well away from the shell they can't matter.
  var distance = if shell > 4.0 * @cell { shell } else { max(shell, wall_distance(@design, point)) }
  if @depths.base is some(height) { distance = min(distance, max(outer, point.z - height)) }
  if @depths.rim is some(height) {
    distance = min(distance, max(shell, @design.shape.extent().z - height - point.z))
  }

  distance
}

// Whether a level is within the base's height or the rim's. Neither goes beyond the shape, and as
// with any solid, what's just on its face isn't in it.
pub fn SmoothSolid.is_in_band(self, z: F64) -> Bool {
  top = @design.shape.extent().z
  0.0 < z < top
    and ((@depths.base is some(base) and z < base) or (@depths.rim is some(rim) and z > top - rim))
}
