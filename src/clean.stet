// Rids a sampled solid of its loose pieces and sealed pockets, as its design asks.
import ./air
import ./design { Cleanup, Design }
import ./grid { Volume }
import ./groups { Group }

// The cells that are solid after cleaning, and what was dropped and filled, largest first.
pub data Cleaned { solid: Volume<Bool>, dropped: List<Group>, filled: List<Group> }

// Dropping comes first, so filling sees the pockets as they are without those pieces.
pub fn clean(solid: Volume<Bool>, design: Design) -> Cleaned {
  (kept, dropped) = drop_loose(solid, design.drop)
  (whole, filled) = fill_sealed(kept, design.fill)
  Cleaned { solid: whole, dropped, filled }
}

// Returns what's left of the solid, and the pieces that were dropped.
fn drop_loose(solid: Volume<Bool>, cleanup: Cleanup?) -> (Volume<Bool>, List<Group>) {
  if cleanup is none { return (solid, []) }
  pieces = groups.find(solid, :corner)
  if pieces.largest_first.is_empty() { return (solid, []) }
  dropped = copy pieces.largest_first[1..]
  is_dropped = pieces.cells_of(dropped)
  (Volume.filled_by(solid.grid, cell => solid.at(cell) and not is_dropped.at(cell)), dropped)
}

// Returns what's solid afterward, and the pockets that were filled.
fn fill_sealed(solid: Volume<Bool>, cleanup: Cleanup?) -> (Volume<Bool>, List<Group>) {
  if cleanup is none { return (solid, []) }
  kinds = air.classify(solid)
  pockets = groups.find(Volume.filled_by(solid.grid, cell => kinds.at(cell) == :sealed), :face)
  filled = pockets.largest_first
  is_filled = pockets.cells_of(filled)
  (Volume.filled_by(solid.grid, cell => solid.at(cell) or is_filled.at(cell)), filled)
}
