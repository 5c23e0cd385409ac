// Rids a sampled solid of its loose pieces, as its design asks.
import ./design { Design }
import ./grid { Volume }
import ./groups { Group }

// The cells that are solid after cleaning, and what was dropped, largest first.
pub data Cleaned { solid: Volume<Bool>, dropped: List<Group> }

pub fn clean(solid: Volume<Bool>, design: Design) -> Cleaned {
  if design.drop is none { return Cleaned { solid, dropped: [] } }
  (kept, dropped) = drop_loose(solid)
  Cleaned { solid: kept, dropped }
}

// Returns what's left of the solid, and the pieces that were dropped.
fn drop_loose(solid: Volume<Bool>) -> (Volume<Bool>, List<Group>) {
  pieces = groups.find(solid, :corner)
  if pieces.largest_first.is_empty() { return (solid, []) }
  dropped = copy pieces.largest_first[1..]
  is_dropped = pieces.cells_of(dropped)
  (Volume.filled_by(solid.grid, cell => solid.at(cell) and not is_dropped.at(cell)), dropped)
}
