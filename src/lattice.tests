import ./design { parse }

// The blend of a design's formulas at a point, by the weights that they have there.
pub fn blend_at(design: Design, point: Point) -> F64 { blend(design, point, weights_at: point) }

test "the wall follows its ramp and its spots" {
  design =
    parse("shape box 40 40 40\nsurface gyroid 10\nwall 1 3 along x\nwall 9 near 0 0 30 within 8")
  expect thickness(design, vec3(-20.0, 0.0, 0.0)) == 1.0
    and thickness(design, vec3(10.0, 0.0, 0.0)) == 2.5
  expect [33.0, 36.0, 38.0].map(z => thickness(design, vec3(0.0, 0.0, z))) == [9.0, 5.5, 2.0]
}

test "a later spot goes over an earlier one" {
  design = parse(
    "shape box 9 9 9\nsurface iwp 5\nwall 1\nwall 4 near 0 0 0 within 8\nwall 2 near 0 0 0 within 2"
  )
  expect [0.0, 3.0].map(z => thickness(design, vec3(0.0, 0.0, z))) == [2.0, 4.0]
}

test "each end of a blend is one of its surfaces" {
  design = parse(
    "shape box 9 9 9\nsurface gyroid 7 weight 1 0 along z\nsurface iwp 5 weight 0 1 along z\nwall 1"
  )
  bottom = vec3(1.0, 2.0, 0.0)
  top = vec3(1.0, 2.0, 9.0)
  expect blend_at(design, bottom) == design.waves[0].surface.wave(bottom * (tau / 7.0))
  expect blend_at(design, top) == design.waves[1].surface.wave(top * (tau / 5.0))
}

test "a twist turns the lattice counterclockwise as it rises" (x: i8, y: i8) {
  straight = "shape box 300 300 20\nsurface gyroid 13\nwall 2\n"
  turned = blend_at(parse(straight + "twist 180"), vec3(-F64(y), F64(x), 10.0))
  expect (turned - blend_at(parse(straight), vec3(F64(x), F64(y), 10.0))).abs() < 1e-9
}

test "there's no wall at a ramp's 0, though rounding leaves a little weight there" {
  design = parse("shape box 1 1 0.6\nsurface gyroid 9 weight 1 0 1 along z\nwall 2")
  point = vec3(0.0, 0.0, 0.1 + 0.2)
  expect weight_at(design, design.waves[0].weight, point) > 0.0
  expect wall_distance(design, point) == no_wall
}

test "there's no wall where a weight is too small for floats, though it isn't 0" {
  design = parse("shape box 1 1 1\nsurface gyroid 99 weight 5e-324\nwall 2")
  expect design.waves[0].weight.stops[0] > 0.0
  expect wall_distance(design, vec3(0.0, 0.0, 0.5)) == no_wall
}
