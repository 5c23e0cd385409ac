// A number that varies smoothly from one side of the shape to the other.

// `radius` runs from the upright axis out to the widest part of the shape.
pub type Direction = x | y | z | radius

// Values that are evenly spaced, from the start to the end.
pub type Stops = List<F64> where it.size > 0

pub data Ramp { stops: Stops, along: Direction = :z }

// Returns the value that's a fraction of the way along, on a smooth curve through the stops. The
// curve never overshoots, so the least and greatest stops bound it. Past an end, it stays level.
pub fn interpolate(stops: Stops, fraction: F64) -> F64 {
  if stops.size == 1 { return stops[0] }
  position = fraction.clamp(0.0, 1.0) * F64(stops.size - 1)
  at = position.to_int_clamped(0, stops.size - 2)
  t = position - F64(at)
  rise = stops[at + 1] - stops[at]
  bend = (1.0 - t) * (slope(stops, at) - rise) - t * (slope(stops, at + 1) - rise)
  stops[at] + t * rise + t * (1.0 - t) * bend
}

// The harmonic mean of the slopes on both sides is gentle enough to rule out an overshoot.
fn slope(stops: Stops, at: Size) -> F64 {
  if at == 0 { return stops[1] - stops[0] }
  before = stops[at] - stops[at - 1]
  next = stops.get(at + 1) else return before
  after = next - stops[at]
  if before * after > 0.0 { 2.0 * before * after / (before + after) } else { 0.0 }
}

expect interpolate([1.0, 3.0], 0.25) == 1.5
expect interpolate([1.0, 5.0, 2.0], 0.5) == 5.0
expect interpolate([1.0, 3.0], -1.0) == 1.0 and interpolate([1.0, 3.0], 2.0) == 3.0

test "the curve stays between its stops" (a: u8, b: u8, c: u8, d: u8, position: u8) {
  value = interpolate([F64(a), F64(b), F64(c), F64(d)], F64(position) / 255.0)
  expect F64(min(min(a, b), min(c, d))) - 1e-9 <= value <= F64(max(max(a, b), max(c, d))) + 1e-9
}
