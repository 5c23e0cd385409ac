const least = "shape sphere 80\nsurface gyroid 20\nwall 2\n"

fn complaint(text: Str) -> Text {
  _ = parse(text) catch e { return e.text() }
  "none"
}

test "every kind of line is read" {
  text = """
    # A lamp
    shape vase 40 60 50 120  # three diameters
    surface gyroid 20
    surface diamond 25 weight 0 1 along radius

    wall 3 1.5 along z
    wall 0 near -5 0 60 within 12
    hollow 10
    base 4
    rim 3
    twist -45
    cell 0.5
    through x
    drop loose
    trim whiskers under 2
    fill sealed under 2.5
    """
  expect parse(text) == Design {
    shape: :vase([40.0, 60.0, 50.0], 120.0),
    waves: [
      Wave { surface: :gyroid, period: 20.0, weight: Ramp { stops: [1.0] } },
      Wave { surface: :diamond, period: 25.0, weight: Ramp { stops: [0.0, 1.0], along: :radius } },
    ],
    wall: Ramp { stops: [3.0, 1.5], along: :z },
    spots: [Spot { wall: 0.0, center: vec3(-5.0, 0.0, 60.0), radius: 12.0 }],
    hollow: 10.0,
    base: 4.0,
    rim: 3.0,
    twist: -45.0,
    cell: 0.5,
    through: :x,
    drop: :all,
    trim: :under(2.0),
    fill: :under(2.5),
  }
}

expect parse("\u{feff}" + least.replace("\n", "\r\n")) == parse(least)
expect parse(least).through == :z
expect parse(least + each("base 1", "rim 1", "base 0.001\nrim 1")).through == :x
expect Axis.all.all(axis => parse("through {axis.name}\n{least}base 1\nrim 1").through == axis)
expect parse_shape(["cylinder", "3", "4"]) == :vase([3.0], 4.0)
expect parse_shape(["box", "1", "2", "3"]) == :box(1.0, 2.0, 3.0)
expect parse_shape(["dome", "3", "4"]) == :dome(3.0, 4.0)

test "a mistake is reported with its line" {
  expect complaint("") == "the design needs a line such as `shape sphere 80`"
  expect complaint("shape sphere 9\nwall 1").contains("`surface gyroid 20`")
  expect complaint("shape sphere 9\nsurface iwp 1").contains("`wall 2`")
  expect complaint(least + "wall 3") == "line 4: `wall` is already set"
  expect complaint("\ncell 0") == "line 2: expected a number from 0.001 to 1000000, but found `0`"
  expect complaint("wall -1") == "line 1: expected a number from 0 to 1000000, but found `-1`"
  expect complaint("twist nan").contains("`nan`") and complaint("rim 1e300").contains("`1e300`")
  expect complaint("through up") == "line 1: expected one of x, y, z, but found `up`"
  expect complaint("wall 1 2").contains("along z") and complaint("base 1 2").contains("one value")
  expect complaint("surface sponge 3").contains("gyroid") and complaint("size 3").contains("shape")
}

test "a length is from 0.001 to 1,000,000 mm" {
  expect [0.001, 1e6] == ["0.001", "1000000"].map(length)
  expect length(each("0.00099", "1000000.1")) fails Mistake { .. }
}

test "a limit is from 0.001 to 1,000,000 mm³, and a line that cleans has no other form" {
  (keyword, flaw, other) =
    each(("drop", "loose", "sealed"), ("trim", "whiskers", "loose"), ("fill", "sealed", "loose"))
  line = "{keyword} {flaw}"
  for limit in ["0.001", "1000000"] { expect complaint("{line} under {limit}\n{least}") == "none" }
  for limit in ["0.00099", "1000000.1", "0", "-1", "nan", "5mm"] {
    expect complaint("{line} under {limit}")
      == "line 1: expected a number from 0.001 to 1000000, but found `{limit}`"
  }

  for rest in [
    "",
    other,
    "{other} under 5",
    "under 5",
    "{flaw} 5",
    "{flaw} under",
    "{flaw} over 5",
    "{flaw} under 5 6",
  ] {
    expect complaint("{keyword} {rest}")
      == "line 1: expected `{line}`, and perhaps `under` and a volume"
  }

  expect complaint("{line}\n{line} under 5") == "line 2: `{keyword}` is already set"
}

const vocabulary: List<Text> = [
  "0", "2", "-1", "x", "along", "near", "within", "weight", "vase", "iwp",
]

test "no line makes it panic" (keyword: Keyword, picks: List<u8>) {
  words = picks.map(pick => vocabulary[Int(pick) % vocabulary.size])
  expect complaint("{keyword.name} {words.join(" ")}") != "none"
}
