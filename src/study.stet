// A design, with all that's measured of it. The report and the pictures only read one of these.
import ./design { Design }
import ./sample { Sample }
import ./survey { Survey, heeds_bands }

pub type Study {
  pub readonly design: Design,
  pub readonly sample: Sample,
  pub readonly survey: Survey,
}

pub fn Study.new(design: Design) -> Study {
  claim if succeeds {
    identical(result.design, design)
      and identical(result.sample, Sample(design))
      and identical(
        result.survey,
        Survey(result.sample.solid(), result.sample.outside, design.through, result.sample.bands),
      )
  }

  claim if succeeds and design.through == :z {
    heeds_bands(
      result.sample.solid(),
      result.sample.outside,
      result.sample.bands,
      result.survey.route,
    )
  }

  sample = Sample(design)
  survey = Survey(sample.solid(), sample.outside, design.through, sample.bands)
  Study { design, sample, survey }
}
