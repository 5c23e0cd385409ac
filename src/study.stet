// A design, with all that's measured of it. The report and the pictures only read one of these.
import ./clean {
  Cleaned, clean, has_no_whiskers, is_cleaning, lists_no_small_pockets, lists_no_small_pieces,
}
import ./design { Design }
import ./grid { Cell, is_same_volume }
import ./groups { Group, are_joined }
import ./limits { Limits }
import ./sample { Sample }
import ./survey { Survey, heeds_bands }

pub type Study {
  pub readonly design: Design,
  pub readonly sample: Sample,  // of the cleaned print
  pub readonly dropped: List<Group>,
  pub readonly trimmed: List<Group>,
  pub readonly filled: List<Group>,
  pub readonly survey: Survey,
}

pub fn Study.new(design: Design) -> Study {
  claim if succeeds {
    identical(result.design, design)
      and identical(
        result.survey,
        Survey(result.sample.solid(), result.sample.outside, design.through, result.sample.bands),
      )
  }

  // Cleaning changes just the cells of the pieces, the whiskers and the pockets that it lists.
  claim if succeeds {
    identical(result.sample, Sample { ..Sample(design), field: result.sample.field })
      and is_cleaning(Sample(design).solid(), Limits(design), Cleaned {
        solid: result.sample.solid(),
        dropped: result.dropped,
        trimmed: result.trimmed,
        filled: result.filled,
      })
  }

  // Nothing is left that the design asks to be rid of.
  claim if succeeds {
    (every piece in result.survey.loose_pieces { piece.cell_count >= Limits(design).piece })
      and every pocket in result.survey.pockets { pocket.cell_count >= Limits(design).pocket }
  }

  claim if succeeds {
    has_no_whiskers(result.sample.solid(), Limits(design).whisker)
  }

  // With no limit on the whiskers, nothing hangs by an edge or a corner.
  claim if succeeds and design.trim is some(:all) {
    every a: Cell {
      every b: Cell {
        if are_joined(result.sample.solid(), :corner, a, b) {
          are_joined(result.sample.solid(), :face, a, b)
        }
      }
    }
  }

  claim if succeeds and design.drop is some(:all) { result.survey.loose_pieces.is_empty() }
  claim if succeeds and design.fill is some(:all) { result.survey.pockets.is_empty() }

  claim if succeeds and design.drop is none and design.trim is none and design.fill is none {
    identical(result.sample, Sample(design))
  }

  claim if succeeds and design.through == :z {
    heeds_bands(
      result.sample.solid(),
      result.sample.outside,
      result.sample.bands,
      result.survey.route,
    )
  }

  var sample = Sample(design)
  (dropped, trimmed, filled) = clean_sample(edit sample, design)
  solid = sample.solid()
  survey = Survey(solid, sample.outside, design.through, sample.bands)
  proof lists_no_small_pieces(solid, Limits(design).piece, survey)
  proof lists_no_small_pockets(solid, Limits(design).pocket, survey)
  Study { design, sample, dropped, trimmed, filled, survey }
}

// Returns what was dropped, what was trimmed and what was filled.
fn clean_sample(edit sample: Sample, design: Design) -> (List<Group>, List<Group>, List<Group>) {
  claim identical(sample, Sample { ..old sample, field: sample.field })
  claim if design.drop is none and design.trim is none and design.fill is none {
    identical(sample, old sample)
  }

  claim identical(
    Cleaned { solid: sample.solid(), dropped: result.0, trimmed: result.1, filled: result.2 },
    clean((old sample).solid(), Limits(design)),
  )

  spec sampled = sample.solid()
  Cleaned { solid, dropped, trimmed, filled } = clean(sample.solid(), Limits(design))
  if dropped.is_empty() and trimmed.is_empty() and filled.is_empty() {
    proof is_same_volume(sampled, solid)
  } else {
    sample.reshape(solid)
  }

  (dropped, trimmed, filled)
}
