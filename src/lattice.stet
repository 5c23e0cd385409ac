// The lattice's formulas: how far a point is from the walls that a design puts on its surfaces.
import math { tau }
import vectors { Vec3, vec2, vec3 }
import ./design { Design }
import ./ramp { Ramp, interpolate, interpolate_weight, reaches_zero }
import ./shape { Point }

// The distance to a wall where there's no lattice, in millimeters. It's beyond any shape.
const no_wall = 1e9

// About how far a point is from the nearest face of a wall. It's negative inside the wall.
pub fn wall_distance(design: Design, point: Point) -> F64 {
  wall = thickness(design, point)
  if wall <= 0.0 { return no_wall }
  rate = wave_rate(design, point) else return no_wall

  value = blend(design, point, weights_at: point)
  nudge = 1e-6 / rate
  slope = (
    vec3(
      rise(design, point, value, vec3(nudge, 0.0, 0.0)),
      rise(design, point, value, vec3(0.0, nudge, 0.0)),
      rise(design, point, value, vec3(0.0, 0.0, nudge)),
    ) / nudge
  ).length()

  // This is the exact distance to a zero of a sine wave, and close for any smooth formula that's
  // near a zero, however steep it is. It's rough far from the surface, and where a blend is level.
  (value.abs() * rate).atan2(slope) / rate - wall / 2.0
}

// How fast the blend waves at a point, in radians per millimeter, or none where no weight is left.
fn wave_rate(design: Design, point: Point) -> F64? {
  // Rounding can put a point just beside a ramp's 0, and leave it a tiny weight. Only the ratios
  // matter, so that would make a whole wall. The sums below can't show this, but the stops can.
  if weights_run_out(design, from: point, to: point) { return none }

  var total_weight = 0.0, total_rate = 0.0
  for wave in design.waves {
    weight = weight_at(design, wave.weight, point)
    total_weight += weight
    total_rate += weight * wave.surface.frequency * tau / wave.period
  }

  // Rounding can also take a tiny weight to 0, where no stop is 0.
  if total_rate <= 0.0 { none } else { total_rate / total_weight }
}

// Whether every weight reaches 0 on the way between two points that are close together.
fn weights_run_out(design: Design, from: Point, to: Point) -> Bool {
  design.waves.all(wave => {
    Ramp { stops, along } = wave.weight
    stops.has(0.0)
      and reaches_zero(
        stops,
        design.shape.fraction_along(along, from),
        design.shape.fraction_along(along, to),
      )
  })
}

// How far the blend rises in a small step from a point, where it has `value`. It jumps where the
// weights run out, and so steep a slope would look like a surface. So within a step of there, the
// weights are held as they are at the point.
fn rise(design: Design, point: Point, value: F64, step: Point) -> F64 {
  end = point + step
  is_near_jump = weights_run_out(design, from: point - step, to: end)
  blend(design, end, weights_at: if is_near_jump { point } else { end }) - value
}

// The formulas' values at a point, blended by the weights that they have at `weights_at`.
fn blend(design: Design, point: Point, weights_at: Point) -> F64 {
  var turned = point
  if design.twist != 0.0 {
    angle = -design.twist.to_radians() * design.shape.fraction_along(:z, point)
    turned = Vec3.of(point.xy().rotate(vec2(angle.cos(), angle.sin())), point.z)
  }

  var sum = 0.0, total_weight = 0.0
  for wave in design.waves {
    weight = weight_at(design, wave.weight, weights_at)
    sum += weight * wave.surface.wave(turned * (tau / wave.period))
    total_weight += weight
  }

  // A plain sum would fade to zero along with the weights, and that would look like a surface.
  if total_weight > 0.0 { sum / total_weight } else { 0.0 }
}

fn thickness(design: Design, point: Point) -> F64 {
  var wall = interpolate(design.wall.stops, design.shape.fraction_along(design.wall.along, point))
  for spot in design.spots {
    // A spot has its own thickness out to half of its radius.
    share = interpolate([1.0, 1.0, 0.0, 0.0], (point - spot.center).length() / (1.5 * spot.radius))
    wall += (spot.wall - wall) * share
  }

  wall
}

fn weight_at(design: Design, ramp: Ramp, point: Point) -> F64 {
  interpolate_weight(ramp.stops, design.shape.fraction_along(ramp.along, point))
}

// Whether the lattice may give out somewhere, as it does at a wall of 0 or where no weight is left.
pub fn may_give_out(design: Design) -> Bool {
  design.written_walls().has(0.0) or design.waves.all(wave => wave.weight.stops.has(0.0))
}
