import math { tau }
import vectors { vec3 }
import ./design { parse }
import ./helpers { ThinHundredths }
import ./lattice { blend_at }
import ./report { lines, text }
import ./study { Study }

// The lines of the caution for a design with cells of 1 mm.
fn caution_for(lattice: Str) -> List<Text> {
  report = lines(Study(parse("shape box 1 1 1\nbase 1\ncell 1\n{lattice}")))
  start = report.find_where(line => line.label == "Caution") else return []
  report[start..].map(line => line.text)
}

test "there's no caution for walls of two cells and waves of eight, nor for no wall" {
  expect caution_for("surface gyroid 8\n{each("wall 2", "wall 2 0 along z")}") == []
}

test "a thin wall or a short wave gets a caution, with a cell that would do" {
  (lattice, cell) = each(
    ("surface gyroid 8\nwall 1.9", "0.95"),
    ("surface gyroid 8\nwall 3 1 along z", "0.50"),
    ("surface gyroid 8\nwall 2\nwall 1 near 0 0 0 within 1", "0.50"),
    ("surface gyroid 8\nsurface gyroid 7.6\nwall 2", "0.95"),
    ("surface gyroid 8\nwall 0.01", "0.0050"),
    ("surface gyroid 8\nwall 0.002", "0.0010"),
  )
  expect caution_for(lattice).get(1) == "try `cell {cell}`"
}

test "a floor that falls between the cells gets a caution" {
  report = lines(
    Study(parse("shape box 8 8 4\ncell 1\nsurface gyroid 8\nwall 9\nhollow 2\nbase 0.4\nthrough z"))
  )
  expect text(report).contains("a ball of 3.00 mm passes from bottom to top")
  expect text(report).contains("try `cell 0.40`")
}

test "a twist that winds the waves too tightly for the cells gets a caution" {
  expect caution_for("surface gyroid 8\nwall 2\ntwist 720") != []
}

test "a float's error doesn't fault a cell that's just small enough" {
  design = parse("shape sphere 9\nsurface diamond 9.072\nwall 9")
  expect not is_coarse(design, 0.81) and is_coarse(design, 0.8101)
}

test "a cell that's too small to ask for isn't suggested" {
  expect caution_for("surface gyroid 8\nwall 0.001").size == 1
}

test "a cell that makes too large a grid isn't suggested" {
  study = Study(parse("shape box 400 400 400\nbase 200\ncell 200\nsurface gyroid 80\nwall 0.2"))
  expect text(lines(study)).ends_with("may show false holes or pieces\n")
}

type Power = Int where -30 <= it <= 40

test "a suggested cell is accepted, and draws no caution" (
  size: Power,
  wall: Power,
  period: Power,
) {
  [width, thickness, length] = [size, wall, period].map(power => 10.0.pow(F64(power) / 10.0) * 1.01)
    else panic("there are three")
  plan = "shape box {width} {width} {width}\nbase {width}\nsurface iwp {length}\nwall {thickness}\n"
  printed = text(lines(Study(parse(plan + "cell {width}"))))
  caution = printed.cut_text("Caution").1 else ""
  match caution.split('`').get(1) {
    some(suggestion) => {
      followed = parse(plan + suggestion)
      cell = followed.cell else panic("it's a cell that's suggested")
      expect grid_for(followed.shape.extent(), cell) is not none
      expect not is_coarse(followed, cell)
    }

    // Only a cell that's tiny, or tiny for the shape, is held back.
    none => {
      sound = largest_sound_cell(parse(plan))
      expect sound >= width or sound < max(0.001, width / 1400.0)
    }
  }
}

test "a sound cell is half of the thinnest wall, among a ramp's and a spot's" {
  design =
    parse("shape box 40 40 40\nsurface gyroid 10\nwall 1 3 along x\nwall 9 near 0 0 30 within 8")
  expect largest_sound_cell(design) == 0.5
}

test "sound cells catch a base, a rim and a shell, however thin" (thin: ThinHundredths, extra: u8) {
  thickness = F64(thin) / 100.0
  size = thickness * (6.0 + F64(extra) / 100.0)
  (lines, pockets, pieces) = each(
    ("shape sphere {size}\nwall 99\nhollow {thickness}", 1, 0),
    ("shape cylinder {size} {size}\nwall 0\nbase {thickness}\nrim {size / 3.0}", 0, 1),
    ("shape cylinder {size} {size}\nwall 0\nrim {thickness}\nbase {size / 3.0}", 0, 1),
  )

  design = parse("{lines}\nsurface gyroid 99")
  survey = Study(Design { ..design, cell: largest_sound_cell(design) }).survey
  expect (survey.pockets.size, survey.loose_pieces.size) == (pockets, pieces)
}

test "a wave changes little from one sound cell to the next, however it's twisted" (
  twist: i16,
  x: i8,
  y: i8,
  z: u8,
) {
  design = parse("shape box 256 256 256\nsurface gyroid 40\nwall 99\ntwist {twist}")
  cell = largest_sound_cell(design)
  point = vec3(F64(x), F64(y), F64(z))

  // This is what a gyroid can rise by in an eighth of its period, where it's steepest.
  most = 3.0.sqrt() / 1.5 * tau / 8.0
  for step in [vec3(cell, 0.0, 0.0), vec3(0.0, cell, 0.0), vec3(0.0, 0.0, cell)] {
    expect (blend_at(design, point + step) - blend_at(design, point)).abs() <= most
  }
}

type WallHundredths = Int where 1 <= it <= 999
type Offset = Int where -1 <= it <= 1

test "the report ends with one caution just if a wall is between a quarter and half a period" (
  quarters: [WallHundredths; 3],
  other: WallHundredths,
  offset: Offset,
) {
  [least, _, most] = quarters.sorted() else panic("there are three")
  wall = each(least, 2 * most, other) + offset
  walls = each(
    "wall {wall}e-2",
    "wall 0 {wall}e-2 {wall}e-2 99 along x",
    "wall 99\nwall {wall}e-2 near 50 0 0 within 1\nwall 0 near 0 0 0 within 1",
  )

  var plan = "shape box 1 1 1\nbase 1\ncell 1\n{walls}\n"
  for weight, quarter in quarters { plan.add("surface iwp {4 * quarter}e-2 weight {weight}\n") }
  (_, after) = text(lines(Study(parse(plan)))).cut_text("Caution  a wall is over ")
  if least < wall < 2 * most {
    expect after
      == "a quarter of the shortest period\n         it may come out much too thick, and seal passages\n"
  } else {
    expect after is none
  }
}
