// A number that varies smoothly from one side of the shape to the other.

// `radius` runs from the upright axis out to the widest part of the shape.
pub type Direction = x | y | z | radius

// Values that are evenly spaced, from the start to the end.
pub type Stops = List<F64> where it.size > 0

pub data Ramp { stops: Stops, along: Direction = :z }

// Returns the value that's a fraction of the way along, on a smooth curve through the stops. The
// curve never overshoots, so the least and greatest stops bound it. Past an end, it stays level.
pub fn interpolate(stops: Stops, fraction: F64) -> F64 {
  if stops.size == 1 { return stops[0] }
  (at, t) = locate(stops, fraction)
  rise = stops[at + 1] - stops[at]
  bend = (1.0 - t) * (slope(stops, at) - rise) - t * (slope(stops, at + 1) - rise)
  stops[at] + t * rise + t * (1.0 - t) * bend
}

// The same curve, for a value whose ratio to another matters however small they get. Next to a stop
// of 0, the terms of `interpolate` cancel, and leave little but their rounding.
pub fn interpolate_weight(stops: Stops, fraction: F64) -> F64 {
  if stops.size == 1 { return stops[0] }
  (at, t) = locate(stops, fraction)
  if stops[at] > 0.0 and stops[at + 1] > 0.0 { return interpolate(stops, fraction) }
  rest = 1.0 - t
  rest * rest * ((1.0 + 2.0 * t) * stops[at] + t * slope(stops, at))
    + t * t * ((1.0 + 2.0 * rest) * stops[at + 1] - rest * slope(stops, at + 1))
}

// The stop that's before a fraction of the way along, and how far that is toward the next stop.
fn locate(stops: Stops, fraction: F64) -> (Size, F64) {
  require stops.size > 1

  position = fraction.clamp(0.0, 1.0) * F64(stops.size - 1)
  at = position.to_int_clamped(0, stops.size - 2)
  (at, position - F64(at))
}

// Floats can put a fraction that's exactly at a stop up to this far to either side of it.
const rounding = 1e-14

// Whether the curve is 0 anywhere from one fraction to another. No stop may be negative.
pub fn reaches_zero(stops: Stops, from: F64, to: F64) -> Bool {
  end = stops.size - 1
  first = ((min(from, to) - rounding) * F64(end)).ceil().to_int_clamped(0, end)
  last = ((max(from, to) + rounding) * F64(end)).to_int_clamped(0, end)
  if first <= last { stops[first..=last].has(0.0) } else { stops[last] + stops[first] == 0.0 }
}

// The harmonic mean of the slopes on both sides is gentle enough to rule out an overshoot.
fn slope(stops: Stops, at: Size) -> F64 {
  if at == 0 { return stops[1] - stops[0] }
  before = stops[at] - stops[at - 1]
  next = stops.get(at + 1) else return before
  after = next - stops[at]
  if before * after > 0.0 { 2.0 * before * after / (before + after) } else { 0.0 }
}

expect interpolate([1.0, 3.0], 0.25) == 1.5
expect interpolate([1.0, 5.0, 2.0], 0.5) == 5.0
expect interpolate([1.0, 3.0], -1.0) == 1.0 and interpolate([1.0, 3.0], 2.0) == 3.0

test "the curve stays between its stops" (a: u8, b: u8, c: u8, d: u8, position: u8) {
  value = interpolate([F64(a), F64(b), F64(c), F64(d)], F64(position) / 255.0)
  expect F64(min(min(a, b), min(c, d))) - 1e-9 <= value <= F64(max(max(a, b), max(c, d))) + 1e-9
}

test "a weight follows the same curve" (a: u8, b: u8, c: u8, position: u8) {
  var stops: List<F64> = [F64(a), F64(b), F64(c)]
  stops.insert(each(0..4), 0.0)
  fraction = F64(position) / 255.0
  expect interpolate_weight(stops, fraction).is_near(interpolate(stops, fraction), 1e-9)
}
