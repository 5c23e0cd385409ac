// Follows rays through the sampled solid, less what's cut away. Positions are in cells.
import shading { Vec3, mix, saturate, vec3 }
import ./grid { Cell, Volume }
import ./view { Camera, far_corner, position_of }

pub data Scene { field: read Volume<F32>, camera: Camera }

// The first of the eight cells around a point, or around the nearest point on the grid.
pub fn Scene.block_around(self, point: Vec3) -> Cell {
  Cell {
    x: point.x.to_int_clamped(0, @field.grid.width - 2),
    y: point.y.to_int_clamped(0, @field.grid.depth - 2),
    z: point.z.to_int_clamped(0, @field.grid.height - 2),
  }
}

// The field between the middles of the cells, so that the surface looks smooth.
fn Scene.uncut_distance(self, point: Vec3) -> F32 {
  inside = point.max(Vec3.zero()).min(far_corner(@field.grid))
  low = @block_around(inside)
  t = inside - position_of(low)
  v = @field.block(low)
  lower = mix(mix(v[0], v[1], t.x), mix(v[2], v[3], t.x), t.y)
  upper = mix(mix(v[4], v[5], t.x), mix(v[6], v[7], t.x), t.y)
  mix(lower, upper, t.z) + (point - inside).length()
}

// About how far a point is from what's left of the solid. It's negative inside.
pub fn Scene.distance(self, point: Vec3) -> F32 {
  max(@uncut_distance(point), @camera.depth_in_cut(point))
}

pub fn Scene.is_on_cut(self, point: Vec3) -> Bool {
  @camera.depth_in_cut(point) > @uncut_distance(point)
}

pub fn Scene.normal(self, point: Vec3) -> Vec3 {
  reach: F32 = if @is_on_cut(point) { 0.05 } else { 0.6 }
  vec3(
    @rise(point, vec3(reach, 0.0, 0.0)),
    @rise(point, vec3(0.0, reach, 0.0)),
    @rise(point, vec3(0.0, 0.0, reach)),
  ).normalize() else @camera.toward
}

fn Scene.rise(self, point: Vec3, offset: Vec3) -> F32 {
  @distance(point + offset) - @distance(point - offset)
}

// The field is only an estimate, so a ray doesn't trust it all the way.
fn stride(distance: F32) -> F32 { 0.3 + min(0.7 * distance, 6.0) }

// How far along a ray it enters and leaves the grid, with a margin around that.
fn Scene.span(self, start: Vec3, heading: Vec3, margin: F32) -> (F32, F32) {
  corner = far_corner(@field.grid)
  var enters = F32(0), leaves = F32.max_value()
  for axis in 0..3 {
    low = -margin - start.component(axis)
    high = corner.component(axis) + margin - start.component(axis)
    speed = heading.component(axis)
    if speed.abs() > 1e-6 {
      enters = max(enters, min(low / speed, high / speed))
      leaves = min(leaves, max(low / speed, high / speed))
    } else if low > 0.0 or high < 0.0 {
      return (0.0, 0.0)
    }
  }

  (enters, leaves)
}

// The first point at which a ray meets the solid. `heading` has a length of 1.
pub fn Scene.first_hit(self, start: Vec3, heading: Vec3) -> Vec3? {
  (enters, leaves) = @span(start, heading, 0.0)
  var clear = enters, along = enters
  while along < leaves {
    distance = @distance(start + heading * along)
    if distance < 0.0 {
      for _ in 0..7 {
        middle = (clear + along) / 2.0
        if @distance(start + heading * middle) < 0.0 { along = middle } else { clear = middle }
      }

      return start + heading * clear
    }

    clear = along
    along += stride(distance)
  }

  none
}

// How much of a light reaches a point, from 0 to 1. A near miss gives a soft edge.
pub fn Scene.exposure(self, point: Vec3, to_light: Vec3) -> F32 {
  (enters, leaves) = @span(point, to_light, @camera.span * 0.06)
  var share = F32(1), along = max(enters, 1.0)
  while along < leaves and share > 0.0 {
    distance = @distance(point + to_light * along)
    share = min(share, 0.5 + 8.0 * distance / along)
    along += stride(max(distance / 2.0, 0.0))  // Longer strides would leave bands in the shadow.
  }

  saturate(share)
}

// How open the space in front of a surface is, from 0 to 1.
pub fn Scene.openness(self, point: Vec3, normal: Vec3) -> F32 {
  var total = F32(0)
  for share in [F32(0.008), 0.02, 0.045, 0.09] {
    reach = share * @camera.span
    total += saturate(@distance(point + normal * reach) / reach)
  }

  total / 4.0
}
