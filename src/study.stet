// A design, with all that's measured of it. The report and the pictures only read one of these.
import ./design { Design }
import ./sample { Sample }
import ./survey { Survey }

pub type Study {
  pub readonly design: Design,
  pub readonly sample: Sample,
  pub readonly survey: Survey,
}

pub fn Study.new(design: Design) -> Study {
  claim if succeeds {
    identical(result.design, design)
      and identical(result.sample, Sample(design))
      and identical(
        result.survey,
        Survey(result.sample.solid(), result.sample.outside, design.through),
      )
  }

  sample = Sample(design)
  survey = Survey(sample.solid(), sample.outside, design.through)
  Study { design, sample, survey }
}
