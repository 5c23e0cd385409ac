// The outer shapes. Lengths are in millimeters, and each shape stands on the origin, with z up.
import vectors { Vec3, vec3 }
import ./ramp { Direction, Stops, interpolate }

pub type Point = Vec3<F64>

pub type Shape =
  | box(width: F64, depth: F64, height: F64)
  | sphere(diameter: F64)
  | dome(diameter: F64, height: F64)
  | vase(diameters: Stops, height: F64)  // from the bottom up. With just one, it's a cylinder.

// The size of the box around it.
pub fn Shape.extent(self) -> Point {
  match self {
    :box(width, depth, height) => vec3(width, depth, height)
    :sphere(diameter) => vec3(diameter, diameter, diameter)
    :dome(diameter, height) => vec3(diameter, diameter, height)
    :vase(diameters, height) => {
      var widest = diameters[0]
      for diameter in diameters { widest = max(widest, diameter) }
      vec3(widest, widest, height)
    }
  }
}

// How far it goes from the upright axis.
pub fn Shape.reach(self) -> F64 {
  if self is :box(_, _, _) { @extent().xy().length() / 2.0 } else { @extent().x / 2.0 }
}

// About how far a point is outside the shape. It's negative inside, and its sign is exact.
pub fn Shape.distance(self, point: Point) -> F64 {
  max(@distance_from_sides(point), max(-point.z, point.z - @extent().z))
}

// The same, but ignoring a flat top or bottom, so that hollowing the shape leaves those open.
pub fn Shape.distance_from_sides(self, point: Point) -> F64 {
  match self {
    :box(width, depth, _) => max(point.x.abs() - width / 2.0, point.y.abs() - depth / 2.0)
    :sphere(diameter) => (point - vec3(0.0, 0.0, diameter / 2.0)).length() - diameter / 2.0
    :dome(diameter, height) => {
      radii = vec3(diameter / 2.0, diameter / 2.0, height)
      scaled = point.over(radii)
      outward = scaled.normalize() else return -min(radii.x, radii.z)
      (scaled.length() - 1.0) / outward.over(radii).length()
    }
    :vase(diameters, height) => {
      radius = interpolate(diameters, point.z / height) / 2.0
      flare = (interpolate(diameters, point.z / height + 0.001) / 2.0 - radius) / (0.001 * height)
      (point.xy().length() - radius) / (1.0 + flare * flare).sqrt()
    }
  }
}

// How far along the shape a point is, from 0 to 1.
pub fn Shape.fraction_along(self, direction: Direction, point: Point) -> F64 {
  extent = @extent()
  match direction {
    :x => point.x / extent.x + 0.5
    :y => point.y / extent.y + 0.5
    :z => point.z / extent.z
    :radius => 2.0 * point.xy().over(extent.xy()).length()
  }
}

expect Shape.box(10.0, 20.0, 30.0).distance(vec3(0.0, 8.0, 15.0)) == -2.0
expect Shape.sphere(10.0).distance(vec3(0.0, 0.0, 12.0)) == 2.0
expect Shape.dome(16.0, 4.0).distance(vec3(6.0, 0.0, 0.0)) == 0.0
expect Shape.dome(16.0, 4.0).distance_from_sides(vec3(6.0, 0.0, 0.0)) == -2.0
expect Shape.vase([10.0], 30.0).distance(vec3(3.0, 0.0, 15.0)) == -2.0
expect Shape.vase([10.0, 30.0, 20.0], 40.0).extent() == vec3(30.0, 30.0, 40.0)
expect Shape.sphere(10.0).fraction_along(:radius, vec3(0.0, -2.5, 1.0)) == 0.5
expect Shape.box(6.0, 8.0, 1.0).reach() == 5.0 and Shape.dome(6.0, 8.0).reach() == 3.0
