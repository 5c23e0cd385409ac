// A design, with all that's measured of it. The report and the pictures only read one of these.
import ./design { Design }
import ./grid { Cell, Volume }
import ./groups { is_among }
import ./sample { Sample }
import ./survey { Survey }

pub type Study {
  pub readonly design: Design,
  pub readonly sample: Sample,
  pub readonly survey: Survey,
}

// Whether all of a layer that's inside the outer shape is solid.
spec fn is_closed(solid: Volume<Bool>, outside: Volume<Bool>, z: Int) -> Bool {
  every cell: Cell {
    if solid.grid.has(cell) and cell.z == z { is_among(solid, cell) or is_among(outside, cell) }
  }
}

pub fn Study.new(design: Design) -> Study {
  claim if succeeds {
    identical(result.design, design)
      and identical(result.sample, Sample(design))
      and identical(
        result.survey,
        Survey(result.sample.solid(), result.sample.outside, design.through),
      )
  }

  // No route from bottom to top goes around a base or a rim.
  claim if succeeds and design.through == :z and result.survey.route is some(route) {
    every cell in route.cells {
      if result.sample.bands.has(cell.z) { not result.sample.outside.at(cell) }
    }
  }

  // So nothing passes where one of them fills the outer shape, as a floor or a lid does.
  claim if succeeds and design.through == :z {
    every z in 0..result.sample.outside.grid.height {
      if result.sample.bands.has(z) and is_closed(result.sample.solid(), result.sample.outside, z) {
        result.survey.route is none
      }
    }
  }

  sample = Sample(design)
  survey = Survey(sample.solid(), sample.outside, design.through)
  Study { design, sample, survey }
}
