// A design, with all that's measured of it. The report and the pictures only read one of these.
import ./clean {
  Cleaned, clean, has_no_whiskers, is_cleaning, lists_no_small_pieces, lists_no_small_pockets,
}
import ./design { Design }
import ./grid { Cell }
import ./groups { are_joined }
import ./limits { Limits }
import ./sample { Sample, is_field_of }
import ./survey { Survey, heeds_bands }

pub type Study {
  pub readonly design: Design,
  pub readonly sample: Sample,    // before cleaning
  pub readonly cleaned: Cleaned,  // the print
  pub readonly survey: Survey,    // of the print
}
  claim if @cleaned.is_unchanged() { is_field_of(@sample.field, @cleaned.solid) }

pub fn Study.new(design: Design) -> Study {
  claim if succeeds {
    identical(result.design, design)
      and identical(
        result.survey,
        Survey(result.cleaned.solid, result.sample.outside, design.through, result.sample.bands),
      )
  }

  // Cleaning changes just the cells of the pieces, the whiskers and the pockets that it lists.
  claim if succeeds {
    identical(result.sample, Sample(design))
      and is_cleaning(Sample(design).solid(), Limits(design), result.cleaned)
  }

  // Nothing is left that the design asks to be rid of.
  claim if succeeds {
    (every piece in result.survey.loose_pieces { piece.cell_count >= Limits(design).piece })
      and every pocket in result.survey.pockets { pocket.cell_count >= Limits(design).pocket }
  }

  claim if succeeds {
    has_no_whiskers(result.cleaned.solid, Limits(design).whisker)
  }

  // With no limit on the whiskers, nothing hangs by an edge or a corner.
  claim if succeeds and design.trim is some(:all) {
    every a: Cell {
      every b: Cell {
        if are_joined(result.cleaned.solid, :corner, a, b) {
          are_joined(result.cleaned.solid, :face, a, b)
        }
      }
    }
  }

  claim if succeeds and design.drop is some(:all) { result.survey.loose_pieces.is_empty() }
  claim if succeeds and design.fill is some(:all) { result.survey.pockets.is_empty() }

  claim if succeeds and design.drop is none and design.trim is none and design.fill is none {
    result.cleaned.is_unchanged() and identical(result.cleaned.solid, Sample(design).solid())
  }

  claim if succeeds and design.through == :z {
    heeds_bands(
      result.cleaned.solid, result.sample.outside, result.sample.bands, result.survey.route,
    )
  }

  sample = Sample(design)
  limits = Limits(design)
  cleaned = clean(sample.solid(), limits)
  survey = Survey(cleaned.solid, sample.outside, design.through, sample.bands)
  proof lists_no_small_pieces(cleaned.solid, limits.piece, survey)
  proof lists_no_small_pockets(cleaned.solid, limits.pocket, survey)
  Study { design, sample, cleaned, survey }
}
