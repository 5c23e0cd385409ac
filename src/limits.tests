import ./design { parse }

test "each line gives its own limit, in cells" {
  lines = "fill sealed under 3\ntrim whiskers under 2\ndrop loose under 1"
  expect Limits(parse("shape sphere 9\nsurface gyroid 9\nwall 1\ncell 0.5\n{lines}"))
    == Limits { piece: 8, whisker: 16, pocket: 24 }
}

type Thousandths = Int where 1 <= it <= 4000
type Count = Int where 1 <= it <= 1000

test "cells that are exactly at a limit reach it, and don't reach one that's a hair higher" (
  width: Thousandths,
  count: Count,
) {
  size = each("sphere 1\ncell {width}e-3", "box 0.1 {160 * width}e-3 0.1")
  design = parse("shape {size}\nsurface gyroid 9\nwall 1")
  (hair, expected) = each((-1, count), (0, count), (1, count + 1))
  volume = "{count * width.pow(3) * 10 + hair}e-10".to_float() else panic("it's a number")
  expect cells_to_reach(design, volume) == expected
}
