// Converts from cells to millimeters, and writes those for people to read.
import vectors { Vec3, vec3 }
import ./clearance { BallSize, diameter_in_cells }
import ./grid { Cell }
import ./shape { Point }

// Where the grid is. `cell` is a cell's width, and `origin` is the middle of the first cell.
pub data Scale { cell: F64, origin: Point }

pub fn Scale.point(self, position: Vec3<F64>) -> Point { @origin + position * @cell }

pub fn Scale.middle_of(self, cell: Cell) -> Point {
  @point(vec3(F64(cell.x), F64(cell.y), F64(cell.z)))
}

// Enough decimal places to show a cell's width to two figures.
fn Scale.places(self) -> Int { max(2, 1 - @cell.log10().floor().to_int_clamped(-9, 9)) }

pub fn Scale.length(self, millimeters: F64) -> Text {
  millimeters.round_to(@places()).to_fixed(@places())
}

// The allowance keeps a float's error from turning 1.50 into 1.49.
pub fn Scale.rounded_down(self, millimeters: F64) -> Text {
  unit = 10.0.powi(@places())
  @length((millimeters * unit + 1e-9).floor() / unit)
}

// It's rounded down, so that a ball of that size really does fit.
pub fn Scale.diameter(self, ball: BallSize) -> Text {
  @rounded_down(diameter_in_cells(ball) * @cell)
}

pub fn Scale.coordinates(self, point: Point, separator: Str) -> Text {
  [point.x, point.y, point.z].map(each => @length(each)).join(separator)
}

pub fn Scale.place(self, point: Point) -> Text { "({@coordinates(point, ", ")})" }

pub fn Scale.amount(self, cell_count: Int) -> Text {
  volume = F64(cell_count) * @cell.powi(3)
  shown = if volume >= 1000.0 {
    "{(volume / 1000.0).to_fixed(2)} cm³"
  } else {
    "{@length(volume)} mm³"
  }

  "{shown} in {cell_count.with_noun("cell")}"
}

test "a diameter is never rounded up" {
  scale = Scale { cell: 0.29, origin: vec3(0.0, 0.0, 0.0) }
  expect [1, 25, 99].map(ball => scale.diameter(u32(ball))) == ["0.29", "1.45", "2.88"]
}

test "a volume is in cm³ from 1,000 mm³ up" {
  scale = Scale { cell: 2.0, origin: vec3(0.0, 0.0, 0.0) }
  expect scale.amount(124) == "992.00 mm³ in 124 cells"
  expect scale.amount(125) == "1.00 cm³ in 125 cells"
  expect scale.amount(12_345) == "98.76 cm³ in 12,345 cells"
}

test "smaller cells get more places, and zero has no sign" {
  scale = Scale { cell: 0.004, origin: vec3(-1e-12, 0.0, 1.0) }
  expect scale.place(scale.middle_of(Cell { x: 0, y: 1, z: 2 })) == "(0.0000, 0.0040, 1.0080)"
}
