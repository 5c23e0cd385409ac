// Draws the route, its doorway and the flaws over a view, even where the solid hides them.
import shading { Rgb, Vec2, Vec3, mix, saturate, sqrt, vec2, vec3, white }
import ./clearance { diameter_in_cells }
import ./grid { Cell, Grid, Volume }
import ./groups { Group }
import ./palette { Paint }
import ./route { Route }
import ./survey { Survey }
import ./view { Camera, View, position_of }

type Form = bead | ball | ring

// A round mark. Its center is in the picture's coordinates, as `Camera.project` gives them.
pub data Mark { form: Form, center: Vec3, radius: F32, paint: Paint }

// These sizes are shares of the picture's width.
const bead_radius: F32 = 0.0055
const ring_width: F32 = 0.003
const flaw_ring_radius: F32 = 0.016
const doorway_ring_gap: F32 = 0.018

// A flaw that's less than this across is easy to miss, so it gets a ring. A loose piece is often a
// sliver, which shows less than a round pocket of the same volume.
const small_pocket: F32 = 0.008
const small_piece: F32 = 0.035

// The marks in the order that they're painted.
pub fn marks(camera: Camera, survey: Survey) -> List<Mark> {
  flaws = rings(camera, survey.pockets, small_pocket, :sealed)
    + rings(camera, survey.loose_pieces, small_piece, :loose)
  route = survey.route else return flaws
  center = camera.project(position_of(route.doorway_cell()))
  radius = F32(diameter_in_cells(route.ball) / 2.0)
  flaws + beads(camera, route) + [
    Mark { form: :ball, center, radius, paint: :doorway },
    Mark { form: :ring, center, radius: radius + doorway_ring_gap * camera.span, paint: :doorway },
  ]
}

fn rings(camera: Camera, flaws: [Group], small: F32, paint: Paint) -> List<Mark> {
  flaws.filter(flaw => F32(flaw.cell_count) < (small * camera.span).powi(3)).map(flaw => Mark {
    form: :ring,
    center: camera.project(flaw.middle.to_f32()),
    radius: flaw_ring_radius * camera.span,
    paint,
  })
}

// The route as a cord of overlapping beads, with its steps from cell to cell smoothed out.
fn beads(camera: Camera, route: Route) -> List<Mark> {
  radius = bead_radius * camera.span
  per_step = (4.0 / radius).to_int_clamped(1, 100)
  points = smoothed(route.cells).map(point => camera.project(point))
  var cord = List<Mark>()
  for at in 1..points.size {
    for part in 0..per_step {
      center = points[at - 1].mix(points[at], F32(part) / F32(per_step))
      cord.push(Mark { form: :bead, center, radius, paint: :route })
    }
  }

  cord
}

pub fn smoothed(cells: [Cell]) -> List<Vec3> {
  var points = cells.map(position_of)
  for _ in 0..8 {
    points = List.filled_by(points.size, at => {
      if 0 < at < points.size - 1 {
        (points[at - 1] + points[at] + points[at + 1]) / 3.0
      } else {
        points[at]
      }
    })
  }

  points
}

// The marks that may touch a place in the picture that's from `low` to `high`, in the same order.
// A ring goes one width past its radius, and the other is to spare.
pub fn marks_within(camera: Camera, all_marks: [Mark], low: Vec2, high: Vec2) -> List<Mark> {
  all_marks.filter(mark => {
    center = mark.center.xy()
    (center - center.max(low).min(high)).length() <= mark.radius + 2.0 * ring_width * camera.span
  })
}

// The direction in which a round mark's surface faces at this place, if it covers the place.
fn Mark.normal_at(self, place: Vec2) -> Vec3? {
  offset = (place - @center.xy()) / @radius
  if offset.length_squared() > 1.0 { return none }
  Vec3.of(offset, sqrt(1.0 - offset.length_squared()))
}

fn Mark.nearness(self, normal: Vec3) -> F32 { @center.z + normal.z * @radius }

fn Mark.shaded(self, normal: Vec3) -> Rgb {
  facing = max(normal.dot(vec3(-0.42, 0.48, 0.77)), 0.0)
  @paint.color() * mix(0.3, 1.0, facing) + white * (0.5 * facing.powi(40))
}

// Paints the marks over one place, where the solid is at `nearness`. What it hides is fainter.
pub fn paint_marks(
  camera: Camera,
  all_marks: [Mark],
  place: Vec2,
  nearness: F32,
  under: Rgb,
) -> Rgb {
  var color = under, front = -F32.max_value()
  for mark in all_marks {
    match mark.form {
      :bead => if mark.normal_at(place) is some(normal) and mark.nearness(normal) > front {
        front = mark.nearness(normal)
        color = under.mix(mark.shaded(normal), if front > nearness { 1.0 } else { 0.45 })
      }
      :ball => if mark.normal_at(place) is some(normal) and mark.nearness(normal) > front {
        color =
          color.mix(mark.shaded(normal), if mark.nearness(normal) > nearness { 0.85 } else { 0.45 })
      }
      :ring => {
        off_ring =
          ((place - mark.center.xy()).length() - mark.radius).abs() / (ring_width * camera.span)
        if off_ring < 1.0 {
          color = if off_ring < 0.6 { mark.paint.color() } else { color * 0.3 }
        }
      }
    }
  }

  color
}

// The outline of some cells as the camera would see them if nothing were in the way. It's a flat
// grid that covers the picture, and holds how many of those cells are behind each of its own.
pub type XRay { paint: Paint, depths: Volume<F32> }

pub fn XRay.new(camera: Camera, grid: Grid, paint: Paint, is_shown: fn(Cell) -> Bool) -> XRay {
  side = camera.span.to_int_clamped(2, 1024)  // Any finer wouldn't show.
  var depths = Volume.filled(Grid { width: side, depth: side, height: 1 }, F32(0))
  for index in 0..grid.cell_count() {
    cell = grid.cell_at(index)
    if not is_shown(cell) { continue }
    for (square, share) in squares_around(
      camera,
      depths.grid,
      camera.project(position_of(cell)).xy(),
    ) {
      depths.set(square, depths.at(square) + share)
    }
  }

  XRay { paint, depths }
}

// The four squares of a flat grid that are around a place in the picture, and the share of each.
fn squares_around(camera: Camera, flat: Grid, place: Vec2) -> [(Cell, F32); 4] {
  at = (place / camera.span + vec2(0.5, 0.5)) * F32(flat.width - 1)
  x = at.x.to_int_clamped(0, flat.width - 2)
  y = at.y.to_int_clamped(0, flat.width - 2)
  t = (at - vec2(F32(x), F32(y))).map(saturate)
  [
    (Cell { x, y, z: 0 }, (1.0 - t.x) * (1.0 - t.y)),
    (Cell { x: x + 1, y, z: 0 }, t.x * (1.0 - t.y)),
    (Cell { x, y: y + 1, z: 0 }, (1.0 - t.x) * t.y),
    (Cell { x: x + 1, y: y + 1, z: 0 }, t.x * t.y),
  ]
}

pub fn XRay.tint(self, camera: Camera, place: Vec2, under: Rgb) -> Rgb {
  var depth = F32(0)
  for (square, share) in squares_around(camera, @depths.grid, place) {
    depth += @depths.at(square) * share
  }

  under.mix(@paint.color() * (0.55 + 0.45 * under.g), 0.6 * saturate(depth / 2.0))
}

test "the route is painted over the solid, and more faintly where it's behind it" {
  camera = Camera(View {}, Grid { width: 9, depth: 9, height: 9 }, none)
  bead = Mark { form: :bead, center: vec3(0.0, 0.0, 0.0), radius: 1.0, paint: :route }
  blues =
    [F32(-5), 5].map(nearness => paint_marks(camera, [bead], vec2(0.5, 0.0), nearness, white).b)
  expect blues[0] < blues[1] < 1.0
  expect paint_marks(camera, [bead], vec2(1.5, 0.0), -5.0, white) == white
}
