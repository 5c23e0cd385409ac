import ./design { parse }
import ./grid { Axis }
import ./helpers { ShapeSize, ThinHundredths, all_cells, cells_in }
import ./study { Study }
import ./surface { Surface }

fn solid_volume(text: Str) -> F64 {
  sample = Sample(parse(text))
  F64(sample.solid().count(is_solid => is_solid)) * sample.scale.cell.powi(3)
}

fn is_within_share(value: F64, expected: F64, share: F64) -> Bool {
  (value / expected - 1.0).abs() < share
}

const filled = "\nsurface gyroid 10\nwall 100\ncell 0.5\n"

test "a wall that fills everything leaves the outer shape" {
  expect solid_volume("shape box 4 5 6" + filled) == 120.0
  expect is_within_share(solid_volume("shape sphere 12" + filled), 904.8, 0.02)
  expect is_within_share(solid_volume("shape dome 12 9" + filled), 678.6, 0.02)
  expect is_within_share(solid_volume("shape vase 6 12 10" + filled), 659.7, 0.02)
}

// The areas are the published ones, for a period of 1.
test "a wall's volume is its thickness times the surface's area" {
  (name, area) = each(("gyroid", 3.09), ("primitive", 2.35), ("diamond", 3.84))
  volume = solid_volume("shape box 10 10 10\nsurface {name} 10\nwall 0.8\ncell 0.27")
  expect is_within_share(volume, area * 100.0 * 0.8, 0.05)
}

test "a hollow shape is open at both ends, unless it has a base" {
  tube = "shape box 10 10 10" + filled + "hollow 2\n"
  expect solid_volume(tube) == 1000.0 - 360.0
  expect solid_volume(tube + "base 1") == 1000.0 - 324.0
  expect solid_volume(tube.replace("wall 100", "wall 0") + "rim 1") == 64.0
}

test "a wall of half a period fills the space, even at the crests of the waves" {
  lattice = "surface {each(Surface.all).name} 4\nwall 2"
  expect solid_volume("shape box 5 5 4.5\ncell 1\n{lattice}") == 125.0
}

test "the cells that are outside are just those that a full shape leaves empty" {
  shape = each("sphere 7", "dome 8 5", "vase 4 7 3 6")
  sample = Sample(parse("shape {shape}" + filled))
  solid = sample.solid()
  expect all_cells(solid.grid).all(cell => sample.outside.at(cell) != solid.at(cell))
}

test "a weight that fades to nothing ends the lattice, and doesn't cap it" {
  whole = "shape box 10 10 20\nsurface gyroid 10\nwall 1\ncell 0.5"
  faded = whole.replace("gyroid 10", "gyroid 10 weight 0 0 1 along z")
  expect is_within_share(solid_volume(faded), solid_volume(whole) / 2.0, 0.001)
}

type Weight = Int where 0 <= it <= 3
type CellTenths = Int where 1 <= it <= 12
type Few = Int where 1 <= it <= 8

// Whether some weight is above 0, at `part` over `whole` of the way along five stops.
fn has_weight(stops: [Int], part: Int, whole: Int) -> Bool {
  0 < part < whole and stops[4 * part / whole] + stops[(4 * part).ceil_div(whole)] > 0
}

// A blend whose weights both follow the stops, so that their ratio is the same wherever it has one.
fn blend_lines(names: (Str, Str), stops: [Int], along: Str) -> Text {
  [(names.0, 7), (names.1, 3)]
    .map(((name, share)) => {
      "surface {name} 9.7 weight {stops.map(stop => "{stop * share}e-1").join(" ")} along {along}\n"
    })
    .join("")
}

test "fading weights take the lattice from just where they're all 0, and change no other cell" (
  weights: [Weight; 5],
  cell: CellTenths,
  count: Few,
  axis: Axis,
) {
  // One blend fades out at this stop, and another fades in. It's at a layer's middle, or within a
  // hair of that. Lengths are in units of 1e-12 mm.
  stop = each(1, 2, 3)
  hair = each(0, 100, -100, 1_000_000, -1_000_000, 30_000_000, -30_000_000)
  layers = (2 * count + 1) * (if stop == 2 { 1 } else { 2 })
  width = cell * 100_000_000_000
  length = layers * width + hair
  sizes = Axis.all.map(side => "{if side == axis { length } else { 4 * width }}e-12").join(" ")
  plan = "shape box {sizes}\ncell {cell}e-1\nwall 0.9\nbase {cell}e-1\n"
  lattices = [
    (("gyroid", "primitive"), List.filled_by(5, at => if at < stop { weights[at] } else { 0 })),
    (("iwp", "diamond"), List.filled_by(5, at => if at > stop { weights[at] } else { 0 })),
  ]

  var expected = Sample(parse(plan + "surface iwp 9 weight 0")).solid(), faded = copy plan
  for (names, stops) in lattices {
    faded += blend_lines(names, stops, axis.name)
    steady = Sample(parse(plan + blend_lines(names, [1, 1], axis.name))).solid()
    for at in all_cells(steady.grid) {
      if has_weight(stops, (2 * at.along(axis) - 1) * width + hair, 2 * length) {
        expected.set(at, steady.at(at))
      }
    }
  }

  solid = Sample(parse(faded)).solid()
  expect all_cells(solid.grid).filter(at => solid.at(at) != expected.at(at)) == []
}

test "weights that fade along the radius take the lattice from just where they're all 0" (
  cell: CellTenths,
  fades_out: Bool,
) {
  // They reach 0 at 5 cells from the axis, where each layer has 12 middles.
  plan = "shape cylinder {15 * cell}e-1 {9 * cell}e-1\ncell {cell}e-1\nwall 2\nbase {cell}e-1\n"
  stops = if fades_out { [1, 1, 0, 0] } else { [0, 0, 0, 1] }
  solid = Sample(parse(plan + blend_lines(("gyroid", "iwp"), stops, "radius"))).solid()
  steady = Sample(parse(plan + blend_lines(("gyroid", "iwp"), [1, 1], "radius"))).solid()
  for at in all_cells(solid.grid).filter(at => at.z > 1) {
    squared = (at.x - 8).pow(2) + (at.y - 8).pow(2)
    expect solid.at(at) == (steady.at(at) and if fades_out { squared < 25 } else { squared > 25 })
  }
}

test "the border is empty and outside, whatever the size of a cell" {
  sample = Sample(
    parse("shape box 5 3 0.2\nsurface gyroid 10\nwall 100\ncell {each(0.4, 0.7, 2.0, 50.0)}")
  )
  expect sample.field.grid.border()
    .all(cell => sample.outside.at(cell) and sample.field.at(cell) >= 0.0)
}

test "a design with nothing solid, or too many cells, is refused" {
  design = parse("shape sphere 10\nsurface gyroid 10 weight 0\nwall 1\ncell 1")
  expect Sample(design) fails DesignError { .. }
  expect Sample(Design { ..design, cell: each(0.005, 0.0001) }) fails too_fine()
}

test "the bands are just the layers that a base and a rim fill, even where a middle is on a face" (
  height: ShapeSize,
  base: ShapeSize,
  rim: ShapeSize,
) {
  plates = each("base {base}\nrim {rim}", "base {base}\nrim 0.001", "base 0.001\nrim {rim}")
  cell = each("2", "2.4", "7")
  sample = Sample(parse("shape box 1 1 {height}\nsurface iwp 9\nwall 0\n{plates}\ncell {cell}"))
  expect sample.bands == Set.of(cells_in(sample.solid()).map(at => at.z))
}

test "a base, a rim and a shell of seven cells and a half have seven layers" {
  (lines, count) = each(
    ("shape box 20 20 20\nwall 2\nbase 3", 49_948),
    ("shape box 20 20 32\nwall 2\nrim 3", 72_924),
    ("shape box 20 20 20\nwall 20\nhollow 3", 60_200),
  )

  solid = Sample(parse("{lines}\nsurface gyroid 20\ncell 0.4")).solid()
  expect solid.count(is_solid => is_solid) == count
}

type SideQuarters = Int where 16 <= it <= 40
type Layer = Int where 2 <= it <= 4

test "a base, a rim and a box's shell hold just the middles that are less deep than is written" (
  hundredths: ThinHundredths,
  quarters: [SideQuarters; 3],
  layer: Layer,
  longest: Axis?,
) {
  // Lengths are in units of 1e-14 mm. A side of 160 cells lets the design use the default cell.
  cell = hundredths * 1_000_000_000_000
  sizes = Axis.all.map(axis => cell / 4 * (if axis == longest { 640 } else { quarters[Int(axis)] }))
  var plan = "shape box {sizes.map(size => "{size}e-14").join(" ")}\nsurface gyroid 9\n"
  if longest is none { plan.add("cell {cell}e-14\n") }

  (lines, across) =
    each(("wall 0\nbase", 2), ("wall 0\nrim", 2), ("wall 9\nhollow", 0), ("wall 9\nhollow", 1))
  grid = Sample(parse(plan + "wall 0\nbase 999")).field.grid
  sides = Axis.all.map(axis => grid.side(axis))
  depth = depth_of_layer(layer, sides[across], sizes[across], cell) + each(0, -1, 1)
  sample = Sample(parse("{plan}{lines} {depth}e-14"))
  solid = sample.solid()
  var bands = Set<Int>()
  for at in all_cells(grid) {
    [x, y, z] = [
      depth_of_layer(at.x, sides[0], sizes[0], cell),
      depth_of_layer(at.y, sides[1], sizes[1], cell),
      depth_of_layer(at.z, sides[2], sizes[2], cell),
    ]

    from_sides = min(min(x, sizes[0] - x), min(y, sizes[1] - y))
    from_face = if across < 2 {
      from_sides
    } else if lines.ends_with("base") {
      z
    } else {
      sizes[2] - z
    }

    expect solid.at(at) == (from_sides > 0 and 0 < z < sizes[2] and from_face < depth)
    if solid.at(at) and across == 2 { bands.add(at.z) }
  }

  expect sample.bands == bands
}

// How far a layer's middle is from the start of a length that the layers are centered on.
fn depth_of_layer(layer: Int, layer_count: Int, length: Int, cell: Int) -> Int {
  (length + (2 * layer + 1 - layer_count) * cell) / 2
}

test "a hollow vase keeps its mouth, however steeply it flares" {
  // The mouths are 30 mm across, so 8 mm of shell leaves 14.
  study = Study(parse("shape vase 30 100 30 40\nsurface gyroid 40\nwall 100\nhollow 8\ncell 2.5"))
  expect study.survey.pockets.is_empty()

  // From a cell next to the axis, the nearest cube of the mouth is 1.5 cells along and 0.5 across.
  expect study.survey.route?.ball == 3 * 3 + 1
}
