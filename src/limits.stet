// The limits of a design's `drop`, `trim` and `fill` lines, in cells.
import ./design { Cleanup, Design }
import ./fraction { Fraction }

// The fewest cells that a loose piece, a whisker and a pocket each need in order to stay.
pub data Limits { piece: Int, whisker: Int, pocket: Int }

pub fn Limits.new(design: Design) -> Limits {
  // The claims about cleaning all go by these, so they wouldn't notice if two were swapped.
  claim result.piece == least_kept(design, design.drop)
  claim result.whisker == least_kept(design, design.trim)
  claim result.pocket == least_kept(design, design.fill)

  Limits {
    piece: least_kept(design, design.drop),
    whisker: least_kept(design, design.trim),
    pocket: least_kept(design, design.fill),
  }
}

fn least_kept(design: Design, cleanup: Cleanup?) -> Int {
  match cleanup {
    none => 0
    some(:all) => more_than_any
    some(:under(volume)) => cells_to_reach(design, volume) else more_than_any
  }
}

const more_than_any = Int.max_value()

// The fewest cells that add up to at least this many mm³, or none if an Int can't count them. It's
// worked out exactly, since floats would put 2 cells of 0.3 mm just under 0.054.
fn cells_to_reach(design: Design, volume: F64) -> Int? {
  Fraction.of(volume).over(design.exact_cell_width().cubed()).ceil()
}
