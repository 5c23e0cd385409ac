import math { tau }
import vectors { vec2, vec3 }
import ./design { parse }
import ./helpers { ShapeSize }
import ./ramp { interpolate }
import ./sample { grid_for }
import ./shape { Shape }

type Share = Int where 0 <= it < 100

// How far a point is from the side of a round shape, by trying many places on that side.
fn slow_depth(shape: Shape, radius: F64, height: F64) -> F64 {
  var least = F64.infinity()
  for step in 0..=4000 {
    share = F64(step) / 4000.0
    place = match shape {
      :vase(diameters, top) => vec2(interpolate(diameters, share) / 2.0, share * top)
      else => vec2((share * tau / 4.0).cos(), (share * tau / 4.0).sin())
        .times(vec2(shape.extent().x / 2.0, shape.extent().z))
    }

    least = min(least, (place - vec2(radius, height)).length())
  }

  least
}

test "a hollow shape keeps what's within its depth of the sides, and no more" (
  sizes: [ShapeSize; 4],
  out: Share,
  up: Share,
) {
  [a, b, c, height] = sizes
  shape = each("vase {a} {b} {c} {height}", "vase {a} {a} {b} {c} {height}", "dome {a} {height}")
  design = parse("shape {shape}\nsurface gyroid 10\nwall 100\ncell 1")
  point = vec3(F64(out * a) / 200.0, 0.0, (F64(up) + 0.5) * F64(height) / 100.0)
  if design.shape.distance(point) >= 0.0 { return }
  depth = slow_depth(design.shape, point.x, point.z)
  grid = grid_for(design.shape.extent(), 1.0) else panic("it's small")
  expect SmoothSolid(Design { ..design, hollow: depth + 0.1 }, grid).distance(point) < 0.0
  expect SmoothSolid(Design { ..design, hollow: depth - 0.1 }, grid).distance(point) > 0.0
}
