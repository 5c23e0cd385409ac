// The report's words, against those that are written out from a slow search of the same cells.
import vectors { Vec3, vec3 }
import ./design { parse }
import ./grid { Cell }
import ./helpers {
  Tenths, WallPercent, cells_in, mean_of, sealed_cells, share_a_corner, share_a_face, split_by,
}

// A box of 8 x 6 x 5 cells. Waves this short leave it full of pockets or of loose pieces.
fn coarse_study(period: F64, wall: F64, axis: Axis) -> Study {
  Study(
    parse(
      "shape box 4 3 2.5\ncell 0.5\nsurface gyroid {period}\nwall {wall}\nbase 0.5\nthrough {axis.name}"
    )
  )
}

// The box stands on the origin, inside a layer of empty cells.
fn millimeters(position: Vec3<F64>) -> List<Text> {
  [position.x / 2.0 - 2.25, position.y / 2.0 - 1.75, position.z / 2.0 - 0.25].map(two_places)
}

fn two_places(value: F64) -> Text { value.round_to(2).to_fixed(2) }
fn place_of(cells: [Cell]) -> Text { "({millimeters(mean_of(cells)).join(", ")})" }
fn width_of(ball: Int) -> Text { two_places(F64((ball * 2500).isqrt()) / 100.0) }

fn volume_of(count: Int) -> Text {
  "{two_places(F64(count) / 8.0)} mm³ in {count.with_noun("cell")}"
}

fn listing(groups: [List<Cell>], noun: Str) -> Text {
  if groups.is_empty() { return "no {noun}s" }
  var words = "{groups.size.with_noun(noun)}, {volume_of(groups.sum(cells => cells.size))}"
  for cells in groups.first_items(3) {
    words.add("\n         - {volume_of(cells.size)}, around {place_of(cells)}")
  }

  if groups.size > 3 { words.add("\n         - and {groups[3..].size} more") }
  words
}

// Checks all that's before the caution, and the CSV. It takes the balls, the route and what limits
// it from the survey.
fn expect_true_report(study: Study) {
  solid = study.cleaned.solid
  filled = cells_in(solid)
  sealed = sealed_cells(solid)
  var expected = """
    Grid     10 x 8 x 7 cells of 0.5 mm
    Solid    {volume_of(filled.size)}
    Open     {10 * 8 * 7 - filled.size - sealed.size} empty cells
    Sealed   {listing(split_by(sealed, share_a_face), "pocket")}
    Loose    {listing(split_by(filled, share_a_corner)[1..], "piece")}

    """
  if study.survey.chamber is some(chamber) {
    expected.add(
      "Chamber  the largest holds a ball of {width_of(chamber.ball)} mm, at {place_of([chamber.center])}\n"
    )
  }

  way = ["from left to right", "from front to back", "from bottom to top"][Int(
    study.design.through
  )]
  var table = "x,y,z,clearance\n"
  if study.survey.route is some(route) {
    doorway = route.cells[route.doorway]
    expected.add(
      "Route    a ball of {width_of(route.ball)} mm passes {way}, by way of {route.cells.size} cells\n"
    )
    expected.add("         the narrowest doorway is at {place_of([doorway])}\n")
    if study.survey.clearance.at(doorway) != route.ball or study.survey.limit == :fence {
      expected.add(
        "         there it's the outer shape that stops a larger ball, and not the walls alone\n"
      )
    } else if study.survey.limit == :edge {
      expected.add(
        "         there it goes around the outside, and the edge of the grid stops a larger ball\n"
      )
    }

    for cell in route.cells {
      table.add(
        "{millimeters(mean_of([cell])).join(",")},{width_of(study.survey.clearance.at(cell))}\n"
      )
    }
  } else {
    expected.add("Route    no ball can pass {way}\n")
    if study.design.through == :z {
      expected.add("         it can't go around a base or a rim, so try `through x`\n")
    }
  }

  expect text(lines(study)).cut_text("Caution").0 == expected
  expect route_table(study) == table
}

test "the report says what a slow search finds" (period: Tenths, wall: WallPercent, axis: Axis) {
  expect_true_report(coarse_study(F64(period) / 10.0, F64(period * wall) / 1000.0, axis))
}

test "the report on many pockets" {
  study = coarse_study(1.3, 0.35, :x)
  expect study.survey.pockets.size > 4
  expect_true_report(study)
}

test "the report on many loose pieces" {
  study = coarse_study(1.3, 0.05, :y)
  expect study.survey.loose_pieces.size > 4
  expect_true_report(study)
}

test "three groups get a line each, and the rest are counted" {
  (count, last) = each(
    (3, "- 1.00 mm³ in 1 cell, around (2.00, 0.00, 0.00)"),
    (4, "- and 1 more"),
    (1003, "- and 1,000 more"),
  )
  specks = List.filled_by(count, x => Group {
    label: u32(x + 1),
    lowest: Cell { x, y: 0, z: 0 },
    cell_count: 1,
    middle: vec3(F64(x), 0.0, 0.0),
  })

  texts = describe_groups(Scale { cell: 1.0, origin: Vec3.zero() }, specks, "piece")
  expect texts.size == 1 + min(count, 4) and texts[texts.size - 1] == last
}

// What the report adds to the route's two lines, on cells of 1 mm.
fn remark_for(design: Str) -> Text {
  study = Study(parse("{design}\ncell 1"))
  expect study.survey.route is not none
  describe_route(study.sample.scale, study.survey, study.design).get(2) else ""
}

test "a ball between a wall and the outer shape isn't said to be stopped by the wall alone" {
  expect remark_for("shape box 19 12 30\nsurface gyroid 4\nwall 100 0 0 along x")
    .contains("the outer shape")
}

test "a ball that squeezes around the outside of a slab isn't said to be stopped by walls" {
  expect remark_for("shape box 12 12 40\nsurface gyroid 12\nwall 1000{" 1".repeat(40)} along z")
    .contains("the edge of the grid")
}

type Breadth = Int where 4 <= it <= 12
type Way = Int where 4 <= it <= 32

fn box_for(axis: Axis, way: Way, breadths: (Breadth, Breadth)) -> Text {
  var sides: List<Int> = [breadths.0, breadths.1]
  sides.insert(Int(axis), way)
  "shape box {sides[0]} {sides[1]} {sides[2]}\nsurface gyroid 4\nthrough {axis.name}"
}

test "a slab along one side never stops a ball by itself" (
  axis: Axis,
  way: Way,
  breadths: (Breadth, Breadth),
) {
  side = Axis.all[(Int(axis) + each(1, 2)) % 3]
  slab = "wall {each("1000 0 0", "0 0 1000")} along {side.name}"
  expect remark_for("{box_for(axis, way, breadths)}\n{slab}") != ""
}

test "a ball that goes around a slab at either end isn't stopped by that alone" (
  way: Way,
  breadths: (Breadth, Breadth),
) {
  // The wall fills the end layer, and has faded to 0 by the next.
  height = max(way, 19)
  gap = " 0".repeat(height)
  slab = "wall {each("1000{gap}", "{gap} 1000")} along z"
  expect remark_for("{box_for(:z, height, breadths)}\n{slab}") != ""
}

test "a tube stops a ball by itself, however thin its wall" (
  way: Way,
  breadths: (Breadth, Breadth),
) {
  expect remark_for("{box_for(:z, way, breadths)}\nwall 1000\nhollow 1") == ""
}

test "`through x` is suggested for any base or rim, and only where the way up is blocked" {
  band = each("", "base 1", "rim 1", "base 0.1", "rim 0.1")
  axis = each(Axis.all)
  study = Study(parse("{box_for(axis, 4, (4, 4))}\nwall 9\ncell 1\n{band}"))
  expect study.survey.route is none
  expect text(lines(study)).contains("so try `through x`") == (axis == :z and band != "")
}

test "every line is printed, in order, with its text in one column" (count: u8) {
  report = List.filled_by(count, at => Line { label: "L{at}", text: "line {at}" })
  printed = text(report).lines()
  expect printed.map(line => Line { label: line[..9].trim(), text: line[9..] }) == report
}
