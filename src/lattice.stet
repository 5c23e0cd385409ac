// The lattice's formulas: how far a point is from the walls that a design puts on its surfaces.
import math { tau }
import vectors { Vec3, vec2, vec3 }
import ./design { Design }
import ./ramp { Ramp, interpolate, interpolate_weight, reaches_zero }
import ./shape { Point }

// The distance to a wall where there's no lattice, in millimeters. It's beyond any shape.
const no_wall = 1e9

// About how far a point is from the nearest face of a wall. It's negative inside the wall.
pub fn wall_distance(design: Design, point: Point) -> F64 {
  var total_weight = 0.0, total_rate = 0.0
  for wave in design.waves {
    weight = weight_at(design, wave.weight, point)
    total_weight += weight
    total_rate += weight * wave.surface.frequency * tau / wave.period
  }

  // A wall of 0 isn't there, and where every weight is zero, there's no surface to put one on.
  wall = thickness(design, point)
  if wall <= 0.0 or total_rate <= 0.0 or fades_between(design, point, point) { return no_wall }
  rate = total_rate / total_weight  // in radians per millimeter

  value = blend(design, point)
  nudge = 1e-6 / rate
  slope = (
    vec3(
      nudged_blend(design, point, vec3(nudge, 0.0, 0.0)),
      nudged_blend(design, point, vec3(0.0, nudge, 0.0)),
      nudged_blend(design, point, vec3(0.0, 0.0, nudge)),
    ).map(nudged => nudged - value) / nudge
  ).length()

  // This is the exact distance to a zero of a sine wave, and close for any smooth formula that's
  // near a zero, however steep it is. It's rough far from the surface, and where a blend is level.
  (value.abs() * rate).atan2(slope) / rate - wall / 2.0
}

// Whether every weight reaches 0 on the way between two points that are close together.
fn fades_between(design: Design, from: Point, to: Point) -> Bool {
  design.waves.all(wave => {
    Ramp { stops, along } = wave.weight
    stops.has(0.0)
      and reaches_zero(
        stops,
        design.shape.fraction_along(along, from),
        design.shape.fraction_along(along, to),
      )
  })
}

// The blend a small step from a point. It jumps where the weights run out, and so steep a slope
// would look like a surface. So within a step of there, it keeps the point's own weights.
fn nudged_blend(design: Design, point: Point, step: Point) -> F64 {
  nudged = point + step
  blend_as_at(
    design,
    nudged,
    if fades_between(design, point - step, nudged) { point } else { nudged },
  )
}

fn blend(design: Design, point: Point) -> F64 { blend_as_at(design, point, point) }

// The formulas' values at a point, blended by the weights that they have at `weighed`.
fn blend_as_at(design: Design, point: Point, weighed: Point) -> F64 {
  var turned = point
  if design.twist != 0.0 {
    angle = -design.twist.to_radians() * design.shape.fraction_along(:z, point)
    turned = Vec3.of(point.xy().rotate(vec2(angle.cos(), angle.sin())), point.z)
  }

  var sum = 0.0, total_weight = 0.0
  for wave in design.waves {
    weight = weight_at(design, wave.weight, weighed)
    sum += weight * wave.surface.wave(turned * (tau / wave.period))
    total_weight += weight
  }

  // A plain sum would fade to zero along with the weights, and that would look like a surface.
  if total_weight > 0.0 { sum / total_weight } else { 0.0 }
}

fn thickness(design: Design, point: Point) -> F64 {
  var wall = interpolate(design.wall.stops, design.shape.fraction_along(design.wall.along, point))
  for spot in design.spots {
    // A spot has its own thickness out to half of its radius.
    share = interpolate([1.0, 1.0, 0.0, 0.0], (point - spot.center).length() / (1.5 * spot.radius))
    wall += (spot.wall - wall) * share
  }

  wall
}

fn weight_at(design: Design, ramp: Ramp, point: Point) -> F64 {
  interpolate_weight(ramp.stops, design.shape.fraction_along(ramp.along, point))
}

// Whether the lattice may give out somewhere, as it does at a wall of 0 or where no weight is left.
pub fn may_give_out(design: Design) -> Bool {
  design.written_walls().has(0.0) or design.waves.all(wave => wave.weight.stops.has(0.0))
}
