// The outer shapes. Lengths are in millimeters, and each shape stands on the origin, with z up.
import math { tau }
import vectors { Vec2, Vec3, vec2, vec3 }
import ./ramp { Direction, Stops, interpolate }

pub type Point = Vec3<F64>

pub type Shape =
  | box(width: F64, depth: F64, height: F64)
  | sphere(diameter: F64)
  | dome(diameter: F64, height: F64)
  | vase(diameters: Stops, height: F64)  // from the bottom up. With just one, it's a cylinder.

// The size of the box around it.
pub fn Shape.extent(self) -> Point {
  match self {
    :box(width, depth, height) => vec3(width, depth, height)
    :sphere(diameter) => vec3(diameter, diameter, diameter)
    :dome(diameter, height) => vec3(diameter, diameter, height)
    :vase(diameters, height) => {
      var widest = diameters[0]
      for diameter in diameters { widest = max(widest, diameter) }
      vec3(widest, widest, height)
    }
  }
}

// How far it goes from the upright axis.
pub fn Shape.reach(self) -> F64 {
  if self is :box(_, _, _) { @extent().xy().length() / 2.0 } else { @extent().x / 2.0 }
}

// About how far a point is outside the shape. It's negative inside, and its sign is exact.
pub fn Shape.distance(self, point: Point) -> F64 {
  max(@distance_from_sides(point), max(-point.z, point.z - @extent().z))
}

// The same, but ignoring a flat top or bottom. Deep in a dome or a vase, it may be far out.
fn Shape.distance_from_sides(self, point: Point) -> F64 {
  match self {
    :box(width, depth, _) => max(point.x.abs() - width / 2.0, point.y.abs() - depth / 2.0)
    :sphere(diameter) => (point - vec3(0.0, 0.0, diameter / 2.0)).length() - diameter / 2.0
    :dome(diameter, height) => {
      radii = vec3(diameter / 2.0, diameter / 2.0, height)
      scaled = point.over(radii)
      outward = scaled.normalize() else return -min(radii.x, radii.z)
      (scaled.length() - 1.0) / outward.over(radii).length()
    }
    :vase(diameters, height) => {
      radius = interpolate(diameters, point.z / height) / 2.0
      flare = (interpolate(diameters, point.z / height + 0.001) / 2.0 - radius) / (0.001 * height)
      (point.xy().length() - radius) / (1.0 + flare * flare).sqrt()
    }
  }
}

// A shape without its flat top or bottom, so that hollowing it leaves those open. For a dome or a
// vase, `outline` has the radius and the height of places that are close together on its side.
pub type Sides { shape: Shape, outline: List<Vec2<F64>> }

pub fn Sides.new(shape: Shape) -> Sides {
  outline: List<Vec2<F64>> = match shape {
    :box(_, _, _) | :sphere(_) => []
    :dome(diameter, height) => List.filled_by(65, step => {
      angle = F64(step) / 64.0 * tau / 4.0
      vec2(angle.cos() * diameter / 2.0, angle.sin() * height)
    })
    :vase(diameters, height) => {
      steps = max(32 * (diameters.size - 1), 1)
      List.filled_by(steps + 1, step => {
        fraction = F64(step) / F64(steps)
        vec2(interpolate(diameters, fraction) / 2.0, fraction * height)
      })
    }
  }

  Sides { shape, outline }
}

// How far a point is from the nearest of the sides. It's negative, and only roughly so, outside.
pub fn Sides.depth_of(self, point: Point) -> F64 {
  rough = -@shape.distance_from_sides(point)
  if rough <= 0.0 or @outline.is_empty() { return rough }
  place = vec2(point.xy().length(), point.z)
  var least_squared = F64.infinity()
  for at in 1..@outline.size {
    along = @outline[at] - @outline[at - 1]
    offset = place - @outline[at - 1]
    share = (offset.dot(along) / along.length_squared()).clamp(0.0, 1.0)
    least_squared = min(least_squared, (offset - along * share).length_squared())
  }

  least_squared.sqrt()
}

// How far along the shape a point is, from 0 to 1.
pub fn Shape.fraction_along(self, direction: Direction, point: Point) -> F64 {
  extent = @extent()
  match direction {
    :x => point.x / extent.x + 0.5
    :y => point.y / extent.y + 0.5
    :z => point.z / extent.z
    :radius => 2.0 * point.xy().over(extent.xy()).length()
  }
}

expect Shape.box(10.0, 20.0, 30.0).distance(vec3(0.0, 8.0, 15.0)) == -2.0
expect Shape.sphere(10.0).distance(vec3(0.0, 0.0, 12.0)) == 2.0
expect Shape.dome(16.0, 4.0).distance(vec3(6.0, 0.0, 0.0)) == 0.0
expect Shape.dome(16.0, 4.0).distance_from_sides(vec3(6.0, 0.0, 0.0)) == -2.0
expect Shape.vase([10.0], 30.0).distance(vec3(3.0, 0.0, 15.0)) == -2.0
expect Shape.vase([10.0, 30.0, 20.0], 40.0).extent() == vec3(30.0, 30.0, 40.0)
expect Shape.sphere(10.0).fraction_along(:radius, vec3(0.0, -2.5, 1.0)) == 0.5
expect Shape.box(6.0, 8.0, 1.0).reach() == 5.0 and Shape.dome(6.0, 8.0).reach() == 3.0
