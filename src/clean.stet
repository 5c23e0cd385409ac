// Rids a sampled solid of its loose pieces and sealed pockets, as its design asks.
import ./air
import ./design { Cleanup, Design }
import ./grid { Volume }
import ./groups { Group }
import ./sample { cells_to_reach }

// The cells that are solid after cleaning, and what was dropped and filled, largest first.
pub data Cleaned { solid: Volume<Bool>, dropped: List<Group>, filled: List<Group> }

// The fewest cells that a piece or a pocket needs in order to stay. With no line, that's 0.
pub fn least_kept(design: Design, cleanup: Cleanup?) -> Int {
  match cleanup {
    none => 0
    some(:all) => more_than_any
    some(:under(volume)) => cells_to_reach(design, volume) else more_than_any
  }
}

const more_than_any = Int.max_value()

// Dropping comes first, so filling sees the pockets as they are without those pieces.
pub fn clean(solid: Volume<Bool>, design: Design) -> Cleaned {
  (kept, dropped) = drop_loose(solid, least_kept(design, design.drop))
  (whole, filled) = fill_sealed(kept, least_kept(design, design.fill))
  Cleaned { solid: whole, dropped, filled }
}

// Returns what's left of the solid, and the pieces that were dropped.
fn drop_loose(solid: Volume<Bool>, least: Int) -> (Volume<Bool>, List<Group>) {
  if least <= 1 { return (solid, []) }
  pieces = groups.find(solid, :corner)
  if pieces.largest_first.is_empty() { return (solid, []) }
  dropped = pieces.largest_first[1..].filter(piece => piece.cell_count < least)
  is_dropped = pieces.cells_of(dropped)
  (Volume.filled_by(solid.grid, cell => solid.at(cell) and not is_dropped.at(cell)), dropped)
}

// Returns what's solid afterward, and the pockets that were filled.
fn fill_sealed(solid: Volume<Bool>, least: Int) -> (Volume<Bool>, List<Group>) {
  if least <= 1 { return (solid, []) }
  kinds = air.classify(solid)
  pockets = groups.find(Volume.filled_by(solid.grid, cell => kinds.at(cell) == :sealed), :face)
  filled = pockets.largest_first.filter(pocket => pocket.cell_count < least)
  is_filled = pockets.cells_of(filled)
  (Volume.filled_by(solid.grid, cell => solid.at(cell) or is_filled.at(cell)), filled)
}
