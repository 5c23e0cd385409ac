// Rids a sampled solid of its loose pieces and sealed pockets, as its design asks.
part proofs/clean

import ./air { are_sealed, is_airway, is_right_kind }
import ./design { Cleanup, Design }
import ./flood { Trail }
import ./grid { Cell, Volume }
import ./groups {
  Contact, Group, are_at_least, are_joined, is_among, is_census, is_in_any, size_at,
}
import ./sample { cells_to_reach }
import ./survey { Survey, are_loose, are_pockets, is_one_piece }

// The cells that are solid after cleaning, and what was dropped and filled, largest first.
pub data Cleaned { solid: Volume<Bool>, dropped: List<Group>, filled: List<Group> }

// A list of groups of any length at all.
pub spec data Census { groups: List<Group> }

// Whether `dropped` lists the loose pieces of fewer than `least` cells, and `kept` lacks just them.
// The body heads the census.
pub spec fn is_dropping(
  solid: Volume<Bool>,
  least: Int,
  dropped: [Group],
  kept: Volume<Bool>,
) -> Bool {
  kept.grid == solid.grid
    and (every cell: Cell {
      is_among(kept, cell)
        == (is_among(solid, cell) and not is_in_any(solid, :corner, dropped, cell))
    })
    and if least <= 0 {
      dropped.is_empty()
    } else {
      any pieces: Census {
        is_census(solid, :corner, pieces.groups)
          and identical(
            dropped,
            pieces.groups[min(1, pieces.groups.size)..].filter(
              piece => piece.cell_count < least
            )[..],
          )
      }
    }
}

// Whether `filled` lists the pockets of fewer than `least` cells, and `whole` gains just them.
pub spec fn is_filling(
  solid: Volume<Bool>,
  least: Int,
  filled: [Group],
  whole: Volume<Bool>,
) -> Bool {
  if least <= 0 {
    filled.is_empty() and identical(whole, solid)
  } else {
    any sealed: Volume<Bool> {
      are_sealed(solid, sealed)
        and whole.grid == solid.grid
        and (every cell: Cell {
          is_among(whole, cell) == (is_among(solid, cell) or is_in_any(sealed, :face, filled, cell))
        })
        and any pockets: Census {
          is_census(sealed, :face, pockets.groups)
            and identical(filled, pockets.groups.filter(pocket => pocket.cell_count < least)[..])
        }
    }
  }
}

// Whether `cleaned` comes of dropping what the design asks to, and then filling.
pub spec fn is_cleaning(
  solid: Volume<Bool>,
  least_piece: Int,
  least_pocket: Int,
  cleaned: Cleaned,
) -> Bool {
  any kept: Volume<Bool> {
    is_dropping(solid, least_piece, cleaned.dropped, kept)
      and is_filling(kept, least_pocket, cleaned.filled, cleaned.solid)
  }
}

// Whether nothing is loose, or else no piece has fewer than `least` cells.
pub spec fn has_no_crumbs(solid: Volume<Bool>, least: Int) -> Bool {
  is_one_piece(solid) or are_at_least(solid, :corner, least)
}

// Whether no pocket has fewer than `least` cells.
pub spec fn has_no_bubbles(solid: Volume<Bool>, least: Int) -> Bool {
  every sealed: Volume<Bool> {
    if are_sealed(solid, sealed) { are_at_least(sealed, :face, least) }
  }
}

// The fewest cells that a piece or a pocket needs in order to stay. With no line, that's 0.
pub fn least_kept(design: Design, cleanup: Cleanup?) -> Int {
  match cleanup {
    none => 0
    some(:all) => more_than_any
    some(:under(volume)) => cells_to_reach(design, volume) else more_than_any
  }
}

const more_than_any = Int.max_value()

// Dropping comes first, so filling sees the pockets as they are without those pieces.
pub fn clean(solid: Volume<Bool>, design: Design) -> Cleaned {
  claim is_cleaning(solid, least_kept(design, design.drop), least_kept(design, design.fill), result)
  claim has_no_crumbs(result.solid, least_kept(design, design.drop))
  claim has_no_bubbles(result.solid, least_kept(design, design.fill))

  (kept, dropped) = drop_loose(solid, least_kept(design, design.drop))
  (whole, filled) = fill_sealed(kept, least_kept(design, design.fill))
  Cleaned { solid: whole, dropped, filled }
}

// Returns what's left of the solid, and the pieces that were dropped.
fn drop_loose(solid: Volume<Bool>, least: Int) -> (Volume<Bool>, List<Group>) {
  claim is_dropping(solid, least, result.1, result.0) and has_no_crumbs(result.0, least)

  if least <= 0 { return (solid, []) }
  pieces = groups.find(solid, :corner)
  loose = pieces.largest_first[min(1, pieces.largest_first.size)..]
  dropped = loose.filter(piece => piece.cell_count < least)
  prove is_census(solid, :corner, Census { groups: pieces.largest_first }.groups)
  is_dropped = pieces.cells_of(dropped)
  kept = Volume.filled_by(solid.grid, cell => solid.at(cell) and not is_dropped.at(cell))
  proof dropping_leaves_no_crumbs(solid, least, pieces.largest_first, dropped, kept)
  (kept, dropped)
}

// Returns what's solid afterward, and the pockets that were filled.
fn fill_sealed(solid: Volume<Bool>, least: Int) -> (Volume<Bool>, List<Group>) {
  claim is_filling(solid, least, result.1, result.0) and has_no_bubbles(result.0, least)
  claim every size: Int {
    if has_no_crumbs(solid, size) { has_no_crumbs(result.0, size) }
  }

  if least <= 0 { return (solid, []) }
  kinds = air.classify(solid)
  sealed = Volume.filled_by(solid.grid, cell => kinds.at(cell) == :sealed)
  pockets = groups.find(sealed, :face)
  prove are_sealed(solid, sealed)
  prove is_census(sealed, :face, Census { groups: pockets.largest_first }.groups)
  filled = pockets.largest_first.filter(pocket => pocket.cell_count < least)
  is_filled = pockets.cells_of(filled)
  whole = Volume.filled_by(solid.grid, cell => solid.at(cell) or is_filled.at(cell))
  proof filling_leaves_no_bubbles(solid, sealed, least, pockets.largest_first, filled, whole)
  proof filling_makes_no_crumbs(solid, sealed, filled, whole)
  (whole, filled)
}
