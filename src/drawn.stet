// The field that the pictures are drawn from: the sample's, with all of its corrections.
import ./clearance { BallSize, diameter_in_cells }
import ./grid { Cell, Volume }
import ./lattice { may_give_out }
import ./sample { Sample, is_field_of }
import ./study { Study }

// The distances that a picture's rays and its soft light go by, in cells. They're negative inside
// the print. Only this module can make one, so a field can't be drawn without its corrections.
pub type DrawnField { pub readonly distances: Volume<F32> }

pub fn DrawnField.of(study: Study) -> DrawnField {
  claim is_field_of(result.distances, study.cleaned.solid)

  field = if study.cleaned.is_unchanged() {
    study.sample.field
  } else {
    reshaped(study.sample, study.cleaned.solid, study.survey.clearance)
  }

  if not may_give_out(study.design) { return DrawnField { distances: field } }
  distances = Volume.filled_by(field.grid, cell => {
    held_to_clearance(field.at(cell), study.survey.clearance.at(cell))
  })

  DrawnField { distances }
}

// A sample's field, with just these cells solid. It forgets the surfaces that are gone, or they
// would still cast shadows and leave marks on a cut. `in_air` is the clearance around `solid`.
fn reshaped(sample: Sample, solid: Volume<Bool>, in_air: Volume<BallSize>) -> Volume<F32> {
  require solid.grid == sample.field.grid, in_air.grid == solid.grid
  claim is_field_of(result, solid)

  before = across_surface(sample.solid())
  in_solid = measure_inside(solid)
  Volume.filled_by(solid.grid, cell => {
    sampled = sample.field.at(cell)
    after = max(in_air.at(cell), in_solid.at(cell))
    if solid.at(cell) == (sampled < 0.0) and after <= before.at(cell) { return sampled }
    deepened(sampled, solid.at(cell), after)
  })
}

// A cell's field, moved at least a ball's radius into the solid or into the air.
fn deepened(sampled: F32, is_solid: Bool, ball: BallSize) -> F32 {
  require ball >= 1
  claim (result < 0.0) == is_solid

  radius = F32(diameter_in_cells(ball) / 2.0)
  if is_solid { sampled.min_ignoring_nan(-radius) } else { sampled.max_ignoring_nan(radius) }
}

// The largest ball at each cell that's all in the air, or all in the solid.
fn across_surface(solid: Volume<Bool>) -> Volume<BallSize> {
  claim result.grid == solid.grid and every cell: Cell {
    if solid.grid.has(cell) { result.at(cell) >= 1 }
  }

  in_solid = measure_inside(solid)
  in_air = clearance.measure(solid)
  Volume.filled_by(solid.grid, cell => max(in_air.at(cell), in_solid.at(cell)))
}

fn measure_inside(solid: Volume<Bool>) -> Volume<BallSize> {
  clearance.measure(Volume.filled_by(solid.grid, cell => not solid.at(cell)))
}

// If the lattice gives out, the formulas can't say how far the print is. So the air's distances are
// held to the clearance, give or take the one cell by which the surface can differ from the cubes.
fn held_to_clearance(distance: F32, ball: BallSize) -> F32 {
  claim (result < 0.0) == (distance < 0.0)

  to_cubes = F32(diameter_in_cells(ball) / 2.0)
  if distance < 0.0 { distance } else { distance.clamp(to_cubes - 1.0, to_cubes + 1.0) }
}
