// A design, and the text that it's read from. Lengths are in millimeters.
import vectors { vec3 }
import ./fraction { Fraction }
import ./grid { Axis }
import ./ramp { Direction, Ramp, Stops }
import ./shape { Point, Shape }
import ./surface { Surface }

// One of the surfaces in a blend.
pub data Wave { surface: Surface, period: F64, weight: Ramp }

// A place where the wall has a thickness of its own, which fades out at `radius`.
pub data Spot { wall: F64, center: Point, radius: F64 }

// Which loose pieces, whiskers or sealed pockets a design asks to be rid of. A volume is in mm³.
pub type Cleanup = all | under(volume: F64)

pub data Design {
  shape: Shape,
  waves: List<Wave>,
  wall: Ramp,
  spots: List<Spot>,
  hollow: F64?,  // how deep the lattice goes, if it doesn't fill the shape
  base: F64?,    // the height of a solid floor
  rim: F64?,     // the height of a solid band around the top
  twist: F64,    // how many degrees the lattice turns, from the bottom to the top
  cell: F64?,
  through: Axis,
  drop: Cleanup?,
  trim: Cleanup?,
  fill: Cleanup?,
}

// The number of cells along the longest side, if the design doesn't give their size.
const default_cell_count = 160

pub fn Design.cell_width(self) -> F64 {
  @cell else @shape.extent().max_abs_component() / F64(default_cell_count)
}

pub fn Design.exact_cell_width(self) -> Fraction {
  if @cell is some(cell) { return Fraction.of(cell) }
  Fraction.of(@shape.extent().max_abs_component()).over(Fraction.of(F64(default_cell_count)))
}

// Every thickness that's in one of the design's `wall` lines.
pub fn Design.written_walls(self) -> List<F64> { @wall.stops + @spots.map(spot => spot.wall) }

pub data DesignError { line_number: Int?, message: Text }

pub DesignError is Shown {
  fn text(self) -> Text {
    if @line_number is some(number) { "line {number}: {@message}" } else { @message }
  }
}

// What's wrong with one line.
type Mistake { message: Text }

type Keyword =
  | shape
  | surface
  | wall
  | hollow
  | base
  | rim
  | twist
  | cell
  | through
  | drop
  | trim
  | fill

// A design that's partly read.
type Draft {
  shape: Shape? = none,
  waves: List<Wave> = [],
  wall: Ramp? = none,
  spots: List<Spot> = [],
  hollow: F64? = none,
  base: F64? = none,
  rim: F64? = none,
  twist: F64? = none,
  cell: F64? = none,
  through: Axis? = none,
  drop: Cleanup? = none,
  trim: Cleanup? = none,
  fill: Cleanup? = none,
}

pub fn parse(text: Str) -> Design {
  var draft = Draft {}
  for index, line in text.trim_prefix("\u{feff}").lines() {
    words = line.cut('#').0.words().list()
    if words.is_empty() { continue }
    draft.add(words[0], words[1..]) catch e {
      fail DesignError { line_number: index + 1, message: e.message }
    }
  }

  shape = draft.shape else fail missing("shape sphere 80")
  if draft.waves.is_empty() { fail missing("surface gyroid 20") }
  wall = draft.wall else fail missing("wall 2")

  // A floor or a lid would block the way from bottom to top.
  usual_axis: Axis = if draft.base is none and draft.rim is none { :z } else { :x }
  Design {
    shape,
    waves: draft.waves,
    wall,
    spots: draft.spots,
    hollow: draft.hollow,
    base: draft.base,
    rim: draft.rim,
    twist: draft.twist else 0.0,
    cell: draft.cell,
    through: draft.through else usual_axis,
    drop: draft.drop,
    trim: draft.trim,
    fill: draft.fill,
  }
}

fn missing(example: Str) -> DesignError {
  DesignError { line_number: none, message: "the design needs a line such as `{example}`" }
}

fn Draft.add(edit self, first: Str, words: [Str]) {
  keyword = Keyword.from_name(first) else fail not_one_of(first, Keyword.all.map(each => each.name))
  match keyword {
    :shape => set_once(edit @shape, keyword, parse_shape(words))
    :surface => @waves.push(parse_wave(words))
    :wall if words.has("near") => @spots.push(parse_spot(words))
    :wall => set_once(edit @wall, keyword, parse_ramp(words))
    :hollow => set_once(edit @hollow, keyword, length(only(words)))
    :base => set_once(edit @base, keyword, length(only(words)))
    :rim => set_once(edit @rim, keyword, length(only(words)))
    :twist => set_once(edit @twist, keyword, signed(only(words)))
    :cell => set_once(edit @cell, keyword, length(only(words)))
    :through => {
      axis =
        Axis.from_name(only(words)) else fail not_one_of(words[0], Axis.all.map(each => each.name))
      set_once(edit @through, keyword, axis)
    }
    :drop => set_once(edit @drop, keyword, parse_cleanup(keyword, "loose", words))
    :trim => set_once(edit @trim, keyword, parse_cleanup(keyword, "whiskers", words))
    :fill => set_once(edit @fill, keyword, parse_cleanup(keyword, "sealed", words))
  }
}

fn set_once<T>(edit setting: T?, keyword: Keyword, take value: T) {
  if setting is not none { fail Mistake { message: "`{keyword.name}` is already set" } }
  setting = value
}

fn parse_shape(words: [Str]) -> Shape {
  match words {
    ["box", width, depth, height] => :box(length(width), length(depth), length(height))
    ["sphere", diameter] => :sphere(length(diameter))
    ["dome", diameter, height] => :dome(length(diameter), length(height))
    ["cylinder", diameter, height] => :vase([length(diameter)], length(height))
    ["vase", _, _, _, ..] => {
      last = words.size - 1
      :vase(words[1..last].map(length), length(words[last]))
    }
    else => fail expected(
      "box WIDTH DEPTH HEIGHT, sphere DIAMETER, dome DIAMETER HEIGHT, cylinder DIAMETER HEIGHT "
        + "or vase DIAMETER DIAMETER... HEIGHT"
    )
  }
}

fn parse_wave(words: [Str]) -> Wave {
  weight = match words {
    [_, _] => Ramp { stops: [1.0] }
    [_, _, "weight", ..] => parse_ramp(words[3..])
    else => fail expected("surface NAME PERIOD, and perhaps `weight` and its values")
  }

  surface =
    Surface.from_name(words[0]) else fail not_one_of(words[0], Surface.all.map(each => each.name))

  Wave { surface, period: length(words[1]), weight }
}

fn parse_ramp(words: [Str]) -> Ramp {
  if words is [value] { return Ramp { stops: [amount(value)] } }
  count = words.size - 2
  if count < 2 or words[count] != "along" {
    fail expected("one number, or several and a direction, as in `3 1.5 along z`")
  }

  along = Direction.from_name(words[count + 1])
    else fail not_one_of(words[count + 1], Direction.all.map(each => each.name))

  Ramp { stops: words[..count].map(amount), along }
}

fn parse_spot(words: [Str]) -> Spot {
  [wall, "near", x, y, z, "within", radius] =
    words else fail expected("wall THICKNESS near X Y Z within RADIUS")

  Spot { wall: amount(wall), center: vec3(signed(x), signed(y), signed(z)), radius: length(radius) }
}

fn parse_cleanup(keyword: Keyword, flaw: Str, words: [Str]) -> Cleanup {
  match words {
    [word] if word == flaw => :all
    [word, "under", volume] if word == flaw => :under(number(volume, 0.001))
    else => fail expected("`{keyword.name} {flaw}`, and perhaps `under` and a volume")
  }
}

fn only(words: [Str]) -> Str {
  [word] = words else fail expected("one value")
  word
}

// From a micron to a kilometer, so that no formula overflows or divides by zero.
pub const least_length = 0.001

fn length(word: Str) -> F64 { number(word, least_length) }
fn amount(word: Str) -> F64 { number(word, 0.0) }
fn signed(word: Str) -> F64 { number(word, -1e6) }

fn number(word: Str, least: F64) -> F64 {
  if word.to_float() is some(value) and least <= value <= 1e6 { return value }
  fail expected("a number from {least} to 1000000, but found `{word}`")
}

fn expected(what: Str) -> Mistake { Mistake { message: "expected {what}" } }

fn not_one_of(word: Str, names: [Str]) -> Mistake {
  expected("one of {names.join(", ")}, but found `{word}`")
}
