// The print as closed surfaces of triangles, in millimeters. The cells alone decide which triangles
// there are. The design only says where each corner is, between a solid cell's middle and an empty
// neighbor's.
import vectors { Vec3, vec3 }
import ./grid { Axis, Cell, Grid, Volume }
import ./patch { Crossing, facets_in }
import ./scale { Scale }
import ./shape { Point }
import ./study { Study }

// It goes counterclockwise as seen from the air. Its corners are just as they'll be saved.
pub type Triangle = [Vec3<F32>; 3]

// The way from one cell's middle to the next has this many steps.
const step_count = 256

// A corner keeps this many steps from both middles, so no triangle is flat and no middle is on the
// surface. That's 8 times the gap between 32-bit floats at the far end of the largest grid.
const margin = 4

// `steps` has how far the surface is from each cell's middle, toward the next cell along x, y and
// z, if it passes between them. `extent` is that of the outer shape.
pub type Model { solid: Volume<Bool>, steps: Volume<[u8; 3]>, scale: Scale, extent: Point }

pub fn Model.of(study: Study) -> Model {
  Model(study.cleaned.solid, study.sample.scale, study.design.shape.extent(), point => {
    study.sample.smooth.distance(point) < 0.0
  })
}

// The cells on the border have to be empty, as a sample's are.
fn Model.new(
  take solid: Volume<Bool>,
  scale: Scale,
  extent: Point,
  is_inside: pure fn(Point) -> Bool,
) -> Model {
  steps = Volume.filled_by(solid.grid, cell => {
    var found: [u8; 3] = [0; 3]
    for axis in Axis.all {
      next = cell.moved_to(axis, cell.along(axis) + 1)
      if not solid.grid.has(next) or solid.at(next) == solid.at(cell) { continue }
      (start, heading) = if solid.at(cell) { (0, 1) } else { (step_count, -1) }
      out = first_outside(step => is_inside(point_at(scale, cell, axis, start + heading * step)))
      found[Int(axis)] = u8(start + heading * out)
    }

    found
  })

  Model { solid, steps, scale, extent }
}

// The step at which the way out from a solid cell leaves the solid. The sampled distances are too
// rough to tell, where a wall is thin or meets the outer shape.
fn first_outside(is_inside: fn(Int) -> Bool) -> Int {
  var low = margin, high = step_count - margin
  while low < high {
    middle = (low + high) / 2
    if is_inside(middle) { low = middle + 1 } else { high = middle }
  }

  low
}

fn point_at(scale: Scale, cell: Cell, axis: Axis, step: Int) -> Point {
  share = F64(step) / F64(step_count)
  offset = match axis {
    :x => vec3(share, 0.0, 0.0)
    :y => vec3(0.0, share, 0.0)
    :z => vec3(0.0, 0.0, share)
  }

  scale.point(vec3(F64(cell.x), F64(cell.y), F64(cell.z)) + offset)
}

// Its step is just outside the solid, so at a flat face of the shape, it's pulled back onto that.
fn Model.corner(self, low: Cell, crossing: Crossing) -> Vec3<F32> {
  start = crossing.start(low)
  axis = crossing.axis()
  point = point_at(@scale, start, axis, @steps.at(start)[Int(axis)])
  half = @extent.xy() / 2.0
  point.max(Vec3.of(-half, 0.0)).min(Vec3.of(half, @extent.z)).to_f32()
}

// Visits the first cell of each cube of eight.
fn each_cube<E>(grid: Grid, visit: fn(Cell) fails E) {
  for z in 0..grid.height - 1 {
    for y in 0..grid.depth - 1 {
      for x in 0..grid.width - 1 { visit(Cell { x, y, z }) }
    }
  }
}

pub fn Model.triangle_count(self) -> Int {
  var count = 0
  each_cube(@solid.grid, low => { count += facets_in(@solid.block(low)).size })
  count
}

// A large print has too many triangles to keep, so they're made as they're needed.
pub fn Model.each_triangle<E>(self, visit: fn(Triangle) fails E) {
  each_cube(@solid.grid, low => {
    for [a, b, c] in facets_in(@solid.block(low)) {
      visit([@corner(low, a), @corner(low, b), @corner(low, c)])
    }
  })
}
