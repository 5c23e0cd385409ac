import ./design { parse }
import ./helpers { Noise, all_cells }

// A field that shows these cells as plain cubes, for the tests of pictures that have no design.
pub fn field_of_cubes(solid: Volume<Bool>) -> DrawnField {
  distances = Volume.filled_by(solid.grid, cell => F32(if solid.at(cell) { -0.5 } else { 0.5 }))
  DrawnField { distances }
}

type FeatureSize = Int where 2 <= it <= 16

test "where a lattice gives out, the light meets only the print's own cells" (
  period: FeatureSize,
  reach: FeatureSize,
) {
  lack = each(
    "\nwall 2\nwall 0 near 0 -4 0 within {reach}",
    "\nwall 0\nwall 2 near 0 -4 0 within {reach}",
    "\nwall 2 0 0 along x\ndrop loose",
    "weight 1 0 0 along z\nwall 2",
  )

  study = Study(parse("shape box 9 8 10\ncell 1\nbase 1\nsurface gyroid {period} {lack}"))
  field = DrawnField.of(study).distances
  for cell in all_cells(field.grid) {
    to_print = F32(study.survey.clearance.at(cell)).sqrt() / 2.0
    expect if to_print == 0.0 {
      field.at(cell) < 0.0
    } else {
      max(to_print - 1.01, 0.0) <= field.at(cell) <= to_print + 1.01
    }
  }
}

test "a sample that's reshaped has just the new cells solid" (noise: Noise) {
  solid = noise.solid()
  sample = Sample {
    ..Sample(parse("shape box 1 1 1\nsurface gyroid 9\nwall 9\ncell 1")),
    field: Volume.filled_by(solid.grid, cell => F32(cell.x + cell.y - 4) / 3.0),
    outside: Volume.filled(solid.grid, false),
  }

  field = reshaped(sample, solid, clearance.measure(solid))
  expect Sample { ..sample, field }.solid() == solid
}
