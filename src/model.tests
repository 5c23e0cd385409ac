// The model's triangles, checked as a slicer would see them.
import math { tau }
import ./design { parse }
import ./helpers {
  Noise, Tenths, WallPercent, all_cells, cells_in, sealed_cells, share_a_corner, share_a_face,
  split_by,
}

type Face = [Point; 3]

fn Model.faces(self) -> List<Face> {
  var faces = List<Face>()
  @each_triangle(([a, b, c]) => faces.push([a.to_f64(), b.to_f64(), c.to_f64()]))
  expect faces.size == @triangle_count()
  faces
}

fn normal_of(face: Face) -> Point { (face[1] - face[0]).cross(face[2] - face[0]) }
fn middle_of(face: Face) -> Point { (face[0] + face[1] + face[2]) / 3.0 }

// How many times the faces wrap around a point, from the angles that they fill as seen from there.
fn winding(faces: [Face], point: Point) -> F64 {
  var angle = 0.0
  for face in faces {
    [a, b, c] = [face[0] - point, face[1] - point, face[2] - point]
    [p, q, r] = [a.length(), b.length(), c.length()]
    angle += a.dot(b.cross(c)).atan2(p * q * r + a.dot(b) * r + b.dot(c) * p + c.dot(a) * q)
  }

  (angle / tau).round_to(3)
}

fn edge_key(from: Point, to: Point) -> [u64; 6] {
  [from.x.bits(), from.y.bits(), from.z.bits(), to.x.bits(), to.y.bits(), to.z.bits()]
}

// Checks that the faces are watertight, and counts their separate surfaces.
fn surface_count(faces: [Face]) -> Int {
  var owners = Map<[u64; 6], Int>()
  for at, face in faces {
    expect normal_of(face).length() > 0.0
    for side in 0..3 { owners[edge_key(face[side], face[(side + 1) % 3])] = at }
  }

  expect owners.size == 3 * faces.size
  var seen = Set<Int>(), count = 0
  for start in 0..faces.size {
    if not seen.add(start) { continue }
    count += 1
    var waiting: List<Int> = [start]
    while waiting.pop() is some(at) {
      for side in 0..3 {
        next = owners.get(edge_key(faces[at][(side + 1) % 3], faces[at][side]))
          else panic("an edge has a face on one side only")
        if seen.add(next) { waiting.push(next) }
      }
    }
  }

  count
}

fn expect_true_model(model: Model, surfaces: Int) {
  faces = model.faces()
  expect surface_count(faces) == surfaces
  for cell in all_cells(model.solid.grid) {
    expect winding(faces, model.scale.middle_of(cell)) == F64(Int(model.solid.at(cell)))
  }
}

// A model of cells of 1 mm, in a layer of air, whose corners are anywhere between the middles.
fn jagged_model(cells: Volume<Bool>, seed: u32) -> Model {
  Grid { width, depth, height } = cells.grid
  solid = Volume.filled_by(Grid { width: width + 2, depth: depth + 2, height: height + 2 }, at => {
    inner = Cell { x: at.x - 1, y: at.y - 1, z: at.z - 1 }
    cells.grid.has(inner) and cells.at(inner)
  })

  Model(solid, Scale { cell: 1.0, origin: Vec3.zero() }, vec3(99.0, 99.0, 99.0), point => {
    (point.dot(vec3(1e4, 2e5, 3e6)) + F64(seed)).sin() > 0.0
  })
}

fn slow_surface_count(solid: Volume<Bool>) -> Int {
  split_by(cells_in(solid), share_a_corner).size + split_by(sealed_cells(solid), share_a_face).size
}

test "any cells get a closed surface for each piece and each pocket, around just their middles" (
  noise: Noise,
) {
  model = jagged_model(noise.solid(), noise.seed)
  expect_true_model(model, slow_surface_count(model.solid))
}

fn eight_cells(pattern: Int) -> Volume<Bool> {
  Volume.filled_by(Grid { width: 2, depth: 2, height: 2 }, at => {
    ((pattern >> (at.x + 2 * at.y + 4 * at.z)) & 1) == 1
  })
}

test "any eight cells hold together, with air in front of each face and solid behind it" {
  seed = each(0..8)
  for pattern in 1..256 {
    model = jagged_model(eight_cells(pattern), u32(seed))
    expect_true_model(model, 1)
    faces = model.faces()
    for face in faces {
      nudge = normal_of(face).normalize_or_zero() * 1e-7
      expect winding(faces, middle_of(face) + nudge) == 0.0
      expect winding(faces, middle_of(face) - nudge) == 1.0
    }
  }
}

test "a crack along an edge or at a corner doesn't open a pocket" {
  crack = each(Cell { x: 0, y: 0, z: 1 }, Cell { x: 0, y: 0, z: 0 })
  cells = Volume.filled_by(Grid { width: 3, depth: 3, height: 3 }, at => {
    at != crack and at != Cell { x: 1, y: 1, z: 1 }
  })

  expect_true_model(jagged_model(cells, 0), 2)
}

fn expect_model_of_report(text: Str) {
  study = Study(parse(text))
  expect_true_model(Model.of(study), 1 + study.survey.loose_pieces.size + study.survey.pockets.size)
}

test "a design's model has the cells, the pieces and the pockets of its report" (
  period: Tenths,
  wall: WallPercent,
  drops: Bool,
  trims: Bool,
  fills: Bool,
) {
  var text = "shape box 3.1 2.9 2.6\ncell 0.5\nbase 0.5\n"
  text.add("surface gyroid {F64(period) / 10.0}\nwall {F64(period * wall) / 1000.0}\n")
  if drops { text.add("drop loose under 0.3\n") }
  if trims { text.add("trim whiskers under 0.3\n") }
  if fills { text.add("fill sealed under 0.3\n") }
  expect_model_of_report(text)
}

test "a model agrees with its report at the smallest and the largest sizes" {
  size = each(
    "box 0.001 0.001 0.001\ncell 1000",
    "sphere 0.005\ncell 0.001",
    "dome 1000000 1000000\ncell 200000",
    "box 9 9 0.001\ncell 1",
  )

  expect_model_of_report("shape {size}\nsurface gyroid 1\nwall 9")
}

test "corners stay apart at the top of the tallest grid, where floats are coarsest" {
  text = "shape box 2 2 16500\ncell 1.0073\nsurface gyroid 3.3\nwall 0.4"
  study = Study(parse(text))
  expect study.sample.field.grid.height == 16_382
  expect surface_count(Model.of(study).faces())
    == 1 + study.survey.loose_pieces.size + study.survey.pockets.size
}

test "a solid sphere is within 0.1 mm of the true one, even if its walls only just fill it" {
  lattice = each(
    "gyroid 20\nwall 100",
    "gyroid 20\nwall 10",
    "primitive 6\nwall 3",
    "iwp 9\nwall 0\nbase 40",
  )
  center = vec3(0.0, 0.0, 20.0)
  faces = Model.of(Study(parse("shape sphere 40\ncell 1\nsurface {lattice}"))).faces()
  expect surface_count(faces) == 1
  for face in faces {
    expect face.all(corner => (corner - center).length() < 20.1)
    expect normal_of(face).dot(middle_of(face) - center) > 0.0
    for share in [0.0, 0.5, 1.0] {
      for side in 0..3 {
        place = face[side].mix(face[(side + 1) % 3], 0.5).mix(middle_of(face), share)
        expect (place - center).length() > 19.9
      }
    }
  }
}

test "an underside is flat at z = 0, however thin the base and wherever the cells fall" {
  (base, cell) = (each("0.7", "3"), each("0.6", "0.73", "0.9"))
  text = "shape vase 16 24 20 11\nsurface gyroid 9\nwall 2\nbase {base}\ncell {cell}"
  for face in Model.of(Study(parse(text))).faces() {
    for corner in face {
      expect corner.z >= 0.0
      if corner.xy().length() < 7.9 { expect corner.z == 0.0 or corner.z > 0.69 }
    }
  }
}

test "a box has its own size and place" {
  faces = Model.of(Study(parse("shape box 5 4 3\nsurface gyroid 9\nwall 9\ncell 0.7"))).faces()
  var low = faces[0][0], high = faces[0][0]
  for face in faces {
    for corner in face { (low, high) = (low.min(corner), high.max(corner)) }
  }

  expect low == vec3(-2.5, -2.0, 0.0) and high == vec3(2.5, 2.0, 3.0)
}

test "a face that passes through middles is modeled as one that stops just short of them" (
  cell: Tenths,
) {
  plan = "shape box {7 * cell}e-1 {8 * cell}e-1 {9 * cell}e-1\ncell {cell}e-1\nsurface gyroid 11\nwall 2\n{each("base", "rim", "hollow")}"
  tied = Model.of(Study(parse("{plan} {25 * cell}e-2")))
  short = Model.of(Study(parse("{plan} {2_500_000 * cell - 1}e-7")))
  expect tied.faces() == short.faces()
}
