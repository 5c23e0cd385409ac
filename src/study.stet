// A design, with all that's measured of it. The report and the pictures only read one of these.
import ./clean { Cleaned, clean, is_cleaning, least_kept }
import ./design { Design }
import ./groups { Group }
import ./sample { Sample }
import ./survey { Survey, heeds_bands }

pub type Study {
  pub readonly design: Design,
  pub readonly sample: Sample,  // of the cleaned print
  pub readonly dropped: List<Group>,
  pub readonly filled: List<Group>,
  pub readonly survey: Survey,
}

pub fn Study.new(design: Design) -> Study {
  claim if succeeds {
    identical(result.design, design)
      and identical(
        result.survey,
        Survey(result.sample.solid(), result.sample.outside, design.through, result.sample.bands),
      )
  }

  // Cleaning changes just the cells of the pieces and the pockets that it lists.
  claim if succeeds {
    identical(result.sample, Sample { ..Sample(design), field: result.sample.field })
      and is_cleaning(
        Sample(design).solid(),
        least_kept(design, design.drop),
        least_kept(design, design.fill),
        Cleaned { solid: result.sample.solid(), dropped: result.dropped, filled: result.filled },
      )
  }

  claim if succeeds and design.drop is none and design.fill is none {
    identical(result.sample, Sample(design))
  }

  claim if succeeds and design.through == :z {
    heeds_bands(
      result.sample.solid(),
      result.sample.outside,
      result.sample.bands,
      result.survey.route,
    )
  }

  var sample = Sample(design)
  Cleaned { solid, dropped, filled } = clean(sample.solid(), design)
  if not (dropped.is_empty() and filled.is_empty()) { sample.reshape(solid) }
  survey = Survey(sample.solid(), sample.outside, design.through, sample.bands)
  Study { design, sample, dropped, filled, survey }
}
