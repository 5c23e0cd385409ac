// Where the camera is, and what's cut away for it. Positions are in cells.
import math { tau }
import shading { Vec2, Vec3, direction, vec2, vec3 }
import ./grid { Cell, Grid }

pub type Cut =
  | wedge  // a slice of the cake
  | half   // the near half
  | top    // all that's above the doorway
  | off    // nothing

// `turn` is in degrees counterclockwise from the front, and `tilt` is in degrees above the horizon.
// With no `turn`, the camera goes where the cut passes through the doorway.
pub data View { cut: Cut = :wedge, turn: F64? = none, tilt: F64 = 22.0 }

// The camera has no perspective, so that sizes can be compared across the picture.
pub data Camera {
  center: Vec3,
  toward: Vec3,  // from the center to the camera
  right: Vec3,
  up: Vec3,
  span: F32,  // the width of the picture
  cut: Cut,
  cut_height: F32,
}

const half_wedge = F32(tau / 6.0)

pub fn position_of(cell: Cell) -> Vec3 { vec3(F32(cell.x), F32(cell.y), F32(cell.z)) }

pub fn far_corner(grid: Grid) -> Vec3 {
  position_of(Cell { x: grid.width - 1, y: grid.depth - 1, z: grid.height - 1 })
}

pub fn Camera.new(view: View, grid: Grid, doorway: Cell?) -> Camera {
  center = far_corner(grid) / 2.0
  target = doorway.map(position_of)
  facing = match view.turn {
    some(degrees) => F32((degrees - 90.0).to_radians())
    none => best_facing(view.cut, target.map(place => (place - center).xy()))
  }

  tilt = direction(F32(view.tilt.to_radians()))
  toward = Vec3.of(direction(facing) * tilt.x, tilt.y)
  right = Vec3.of(direction(facing).perpendicular(), 0.0)
  up = toward.cross(right)
  span = 2.0 * max(center.dot(right.abs()), center.dot(up.abs()))
  Camera { center, toward, right, up, span, cut: view.cut, cut_height: target?.z else center.z }
}

// Turns so that a face of the cut passes through the doorway, from whichever side is more usual.
fn best_facing(cut: Cut, doorway: Vec2?) -> F32 {
  usual = F32(-tau / 6.0)
  offset = doorway else return usual
  swing = match cut {
    :wedge => half_wedge
    :half => F32(tau / 4.0)
    :top | :off => return usual
  }

  bearing = offset.y.atan2(offset.x)
  if direction(bearing).cross(direction(usual)) > 0.0 { bearing + swing } else { bearing - swing }
}

// Where a point is in the picture, from its middle. z is how much nearer it is than the center.
pub fn Camera.project(self, point: Vec3) -> Vec3 {
  offset = point - @center
  vec3(offset.dot(@right), offset.dot(@up), offset.dot(@toward))
}

pub fn Camera.unproject(self, place: Vec2, nearness: F32) -> Vec3 {
  @center + @right * place.x + @up * place.y + @toward * nearness
}

// How far a point is inside the part that's cut away. It's negative in the part that's kept.
pub fn Camera.depth_in_cut(self, point: Vec3) -> F32 {
  across = (point - @center).dot(@right)
  near = (point - @center).xy().dot(vec2(@right.y, -@right.x))
  match @cut {
    :wedge => near * wedge_side.y - across.abs() * wedge_side.x
    :half => near
    :top => point.z - @cut_height
    :off => -F32.max_value()
  }
}

const wedge_side = direction(half_wedge)
