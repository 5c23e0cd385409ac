// The field that the pictures are drawn from.
import ./clearance { BallSize, diameter_in_cells }
import ./grid { Volume }
import ./lattice { may_give_out }
import ./study { Study }

// The distances that a picture's rays and its soft light go by, in cells. They're negative inside
// the print. Only this module can make one, so a field can't be drawn without its corrections.
pub type DrawnField { pub readonly distances: Volume<F32> }

pub fn DrawnField.of(study: Study) -> DrawnField {
  field = study.sample.field
  if not may_give_out(study.design) { return DrawnField { distances: field } }
  DrawnField { distances: held_to_clearance(field, study.survey.clearance) }
}

// If the lattice gives out, the formulas can't say how far the print is. So the air's distances are
// held to the clearance, give or take the one cell by which the surface can differ from the cubes.
fn held_to_clearance(field: Volume<F32>, balls: Volume<BallSize>) -> Volume<F32> {
  Volume.filled_by(field.grid, cell => {
    distance = field.at(cell)
    to_cubes = F32(diameter_in_cells(balls.at(cell)) / 2.0)
    if distance < 0.0 { distance } else { distance.clamp(to_cubes - 1.0, to_cubes + 1.0) }
  })
}
