// Rids a sampled solid of its loose pieces, whiskers and sealed pockets, as its design asks.
part proofs/clean, proofs/whiskers

import ./air { are_sealed, is_airway, is_right_kind }
import ./flood { Trail }
import ./grid { Cell, Volume, is_beside, is_same_volume, touches }
import ./groups {
  Contact, Group, are_at_least, are_joined, is_among, is_census, is_in_any, may_come_before,
  size_at,
}
import ./limits { Limits }
import ./survey { Survey, are_loose, are_pockets, is_one_piece }

// The cells that are solid after cleaning, and what was dropped, trimmed and filled, largest first.
pub data Cleaned {
  solid: Volume<Bool>,
  dropped: List<Group>,
  trimmed: List<Group>,
  filled: List<Group>,
}

pub fn Cleaned.is_unchanged(self) -> Bool {
  @dropped.is_empty() and @trimmed.is_empty() and @filled.is_empty()
}

// The cells that are solid after one pass of dropping, trimming or filling, and the groups of cells
// that it changed.
data Pass { solid: Volume<Bool>, changed: List<Group> }

// The cells that are solid after dropping and trimming, and what those took.
data Pared { solid: Volume<Bool>, dropped: List<Group>, trimmed: List<Group> }

// A list of groups of any length at all.
pub spec data Census { groups: List<Group> }

// Whether `dropped` lists the loose pieces of fewer than `least` cells, and `kept` lacks just them.
// The body heads the census.
pub spec fn is_dropping(
  solid: Volume<Bool>,
  least: Int,
  dropped: [Group],
  kept: Volume<Bool>,
) -> Bool {
  kept.grid == solid.grid
    and (every cell: Cell {
      is_among(kept, cell)
        == (is_among(solid, cell) and not is_in_any(solid, :corner, dropped, cell))
    })
    and if least <= 0 {
      dropped.is_empty()
    } else {
      any pieces: Census {
        is_census(solid, :corner, pieces.groups)
          and identical(
            dropped,
            pieces.groups[min(1, pieces.groups.size)..].filter(
              piece => piece.cell_count < least
            )[..],
          )
      }
    }
}

// A part is joined face to face. In a census of them, a piece's largest comes before its whiskers.
pub spec fn is_whisker(solid: Volume<Bool>, parts: [Group], at: Int) -> Bool {
  0 <= at < parts.size and any i in 0..at {
    are_joined(solid, :corner, parts[i].lowest, parts[at].lowest)
  }
}

// The whiskers of fewer than `least` cells, among the first `count` parts.
pub spec fn whiskers_under(solid: Volume<Bool>, least: Int, parts: [Group], count: Int) -> [Group] {
  claim every whisker in result {
    any at in 0..count {
      is_whisker(solid, parts, at) and identical(parts[at], whisker) and whisker.cell_count < least
    }
  }

  claim every at in 0..count {
    if is_whisker(solid, parts, at) and parts[at].cell_count < least {
      any whisker in result { whisker.lowest == parts[at].lowest }
    }
  }

  if count <= 0 { return [] }
  earlier = whiskers_under(solid, least, parts, count - 1)
  is_trimmed = is_whisker(solid, parts, count - 1) and parts[count - 1].cell_count < least
  if is_trimmed { earlier + [parts[count - 1]] } else { earlier }
}

// Whether `trimmed` lists the whiskers of fewer than `least` cells, and `kept` lacks just them.
pub spec fn is_trimming(
  solid: Volume<Bool>,
  least: Int,
  trimmed: [Group],
  kept: Volume<Bool>,
) -> Bool {
  kept.grid == solid.grid
    and (every cell: Cell {
      is_among(kept, cell) == (is_among(solid, cell) and not is_in_any(solid, :face, trimmed, cell))
    })
    and if least <= 0 {
      trimmed.is_empty()
    } else {
      any parts: Census {
        is_census(solid, :face, parts.groups)
          and identical(trimmed, whiskers_under(solid, least, parts.groups, parts.groups.size))
      }
    }
}

// Whether `filled` lists the pockets of fewer than `least` cells, and `whole` gains just them.
pub spec fn is_filling(
  solid: Volume<Bool>,
  least: Int,
  filled: [Group],
  whole: Volume<Bool>,
) -> Bool {
  if least <= 0 {
    filled.is_empty() and identical(whole, solid)
  } else {
    any sealed: Volume<Bool> {
      are_sealed(solid, sealed)
        and whole.grid == solid.grid
        and (every cell: Cell {
          is_among(whole, cell) == (is_among(solid, cell) or is_in_any(sealed, :face, filled, cell))
        })
        and any pockets: Census {
          is_census(sealed, :face, pockets.groups)
            and identical(filled, pockets.groups.filter(pocket => pocket.cell_count < least)[..])
        }
    }
  }
}

// Whether `kept` comes of dropping again, and `dropped` lists those pieces among the `earlier`
// ones.
pub spec fn is_dropping_again(
  solid: Volume<Bool>,
  least: Int,
  earlier: [Group],
  dropped: [Group],
  kept: Volume<Bool>,
) -> Bool {
  (any later: Census {
    is_dropping(solid, least, later.groups, kept)
      and is_permutation(dropped, earlier + later.groups)
  })
    and every j in 0..dropped.size {
      every i in 0..j { may_come_before(dropped[i], dropped[j]) }
    }
}

// Whether `pared` comes of dropping, then trimming, and then dropping again if any was trimmed.
pub spec fn is_paring(
  solid: Volume<Bool>,
  limits: Limits,
  dropped: [Group],
  trimmed: [Group],
  pared: Volume<Bool>,
) -> Bool {
  if trimmed.is_empty() {
    is_dropping(solid, limits.piece, dropped, pared)
      and is_trimming(pared, limits.whisker, trimmed, pared)
  } else {
    any first: Census {
      any kept: Volume<Bool> {
        is_dropping(solid, limits.piece, first.groups, kept) and any shorn: Volume<Bool> {
          is_trimming(kept, limits.whisker, trimmed, shorn)
            and is_dropping_again(shorn, limits.piece, first.groups, dropped, pared)
        }
      }
    }
  }
}

// Whether `cleaned` comes of dropping and trimming what's under the limits, and then filling.
pub spec fn is_cleaning(solid: Volume<Bool>, limits: Limits, cleaned: Cleaned) -> Bool {
  any pared: Volume<Bool> {
    is_paring(solid, limits, cleaned.dropped, cleaned.trimmed, pared)
      and is_filling(pared, limits.pocket, cleaned.filled, cleaned.solid)
  }
}

// Whether nothing is loose, or else no piece has fewer than `least` cells.
pub spec fn has_no_small_pieces(solid: Volume<Bool>, least: Int) -> Bool {
  is_one_piece(solid) or are_at_least(solid, :corner, least)
}

// Whether every part of fewer than `least` cells is a whole piece, so that none is a whisker.
pub spec fn has_no_whiskers(solid: Volume<Bool>, least: Int) -> Bool {
  every a: Cell {
    every b: Cell {
      if are_joined(solid, :corner, a, b) {
        are_joined(solid, :face, a, b) or size_at(solid, :face, a) >= least
      }
    }
  }
}

// Whether, for each solid cell, its piece still has a part that's as large as that cell's.
spec fn keeps_largest_parts(solid: Volume<Bool>, kept: Volume<Bool>) -> Bool {
  every cell: Cell {
    if is_among(solid, cell) {
      any other: Cell {
        is_among(kept, other)
          and are_joined(solid, :corner, other, cell)
          and size_at(kept, :face, other) >= size_at(solid, :face, cell)
      }
    }
  }
}

// Whether no pocket has fewer than `least` cells.
pub spec fn has_no_small_pockets(solid: Volume<Bool>, least: Int) -> Bool {
  every sealed: Volume<Bool> {
    if are_sealed(solid, sealed) { are_at_least(sealed, :face, least) }
  }
}

// Filling comes last, so it sees the pockets as they are without what's dropped or trimmed.
pub fn clean(solid: Volume<Bool>, limits: Limits) -> Cleaned {
  claim is_cleaning(solid, limits, result)
  claim if result.is_unchanged() { identical(result.solid, solid) } by {
    is_same_volume(result.solid, solid)
  }

  claim has_no_small_pieces(result.solid, limits.piece)
  claim has_no_whiskers(result.solid, limits.whisker)
  claim has_no_small_pockets(result.solid, limits.pocket)

  pared = pare(solid, limits)
  filling = fill_sealed(pared.solid, limits.pocket)
  proof firm_has_no_whiskers(filling.solid, limits.whisker)
  Cleaned {
    solid: filling.solid,
    dropped: pared.dropped,
    trimmed: pared.trimmed,
    filled: filling.changed,
  }
}

// Dropping comes before trimming, so a piece's whiskers go with it.
fn pare(solid: Volume<Bool>, limits: Limits) -> Pared {
  claim is_paring(solid, limits, result.dropped, result.trimmed, result.solid)
  claim has_no_small_pieces(result.solid, limits.piece) and is_firm(result.solid, limits.whisker)

  dropping = drop_loose(solid, limits.piece)
  trimming = trim_whiskers(dropping.solid, limits.whisker)
  if trimming.changed.is_empty() {
    proof is_same_volume(dropping.solid, trimming.solid)
    return Pared { solid: dropping.solid, dropped: dropping.changed, trimmed: trimming.changed }
  }

  // Trimming can cut a larger whisker loose, or shrink a piece to under its limit.
  again = drop_loose(trimming.solid, limits.piece)
  proof dropping_keeps_firm(trimming.solid, limits.whisker, again.changed, again.solid)
  dropped = (dropping.changed + again.changed).sorted_by(piece => {
    (-piece.cell_count, piece.lowest.z, piece.lowest.y, piece.lowest.x)
  })

  Pared { solid: again.solid, dropped, trimmed: trimming.changed }
}

fn drop_loose(solid: Volume<Bool>, least: Int) -> Pass {
  claim is_dropping(solid, least, result.changed, result.solid)
    and has_no_small_pieces(result.solid, least)

  if least <= 0 { return Pass { solid, changed: [] } }
  pieces = groups.find(solid, :corner)
  loose = pieces.largest_first[min(1, pieces.largest_first.size)..]
  dropped = loose.filter(piece => piece.cell_count < least)
  prove is_census(solid, :corner, Census { groups: pieces.largest_first }.groups)
  is_dropped = pieces.cells_of(dropped)
  kept = Volume.filled_by(solid.grid, cell => solid.at(cell) and not is_dropped.at(cell))
  proof dropping_leaves_no_small_pieces(solid, least, pieces.largest_first, dropped, kept)
  Pass { solid: kept, changed: dropped }
}

fn trim_whiskers(solid: Volume<Bool>, least: Int) -> Pass {
  claim is_trimming(solid, least, result.changed, result.solid) and is_firm(result.solid, least)

  // No piece is trimmed away, and none keeps only parts that are smaller than one that it lost.
  claim keeps_largest_parts(solid, result.solid)

  if least <= 0 { return Pass { solid, changed: [] } }
  parts = groups.find(solid, :face)
  trimmed = find_whiskers(solid, least, parts.largest_first)
  is_trimmed = parts.cells_of(trimmed)
  kept = Volume.filled_by(solid.grid, cell => solid.at(cell) and not is_trimmed.at(cell))
  proof trimming_leaves_firm(solid, least, parts.largest_first, trimmed, kept)
  proof trimming_keeps_largest(solid, least, parts.largest_first, trimmed, kept)
  Pass { solid: kept, changed: trimmed }
}

// The parts come largest first, so a whisker is one whose piece has been seen before.
fn find_whiskers(solid: Volume<Bool>, least: Int, parts: [Group]) -> List<Group> {
  proved require every part in parts { is_among(solid, part.lowest) }
  claim identical(result[..], whiskers_under(solid, least, parts, parts.size))

  pieces = groups.find(solid, :corner)
  var seen = Set<u32>(), whiskers = List<Group>()
  for at, part in parts {
    invariant identical(whiskers[..], whiskers_under(solid, least, parts, at))
    invariant every label: u32 {
      seen.has(label) == any i in 0..at { pieces.labels.at(parts[i].lowest) == label }
    }

    prove every i in 0..at {
      (pieces.labels.at(parts[i].lowest) == pieces.labels.at(part.lowest))
        == are_joined(solid, :corner, parts[i].lowest, part.lowest)
    } by {
      groups.share_a_label(solid, :corner, pieces, parts[i].lowest, part.lowest)
    }

    is_largest = seen.add(pieces.labels.at(part.lowest))
    if not is_largest and part.cell_count < least { whiskers.push(part) }
  }

  whiskers
}

fn fill_sealed(solid: Volume<Bool>, least: Int) -> Pass {
  claim is_filling(solid, least, result.changed, result.solid)
    and has_no_small_pockets(result.solid, least)
  claim every size: Int {
    if has_no_small_pieces(solid, size) { has_no_small_pieces(result.solid, size) }
  }

  claim every size: Int {
    if is_firm(solid, size) { is_firm(result.solid, size) }
  }

  if least <= 0 { return Pass { solid, changed: [] } }
  kinds = air.classify(solid)
  sealed = Volume.filled_by(solid.grid, cell => kinds.at(cell) == :sealed)
  pockets = groups.find(sealed, :face)
  prove are_sealed(solid, sealed)
  prove is_census(sealed, :face, Census { groups: pockets.largest_first }.groups)
  filled = pockets.largest_first.filter(pocket => pocket.cell_count < least)
  is_filled = pockets.cells_of(filled)
  whole = Volume.filled_by(solid.grid, cell => solid.at(cell) or is_filled.at(cell))
  proof filling_leaves_no_small_pockets(solid, sealed, least, pockets.largest_first, filled, whole)
  proof filling_makes_no_small_pieces(solid, sealed, filled, whole)
  proof filling_keeps_firm(solid, sealed, filled, whole)
  Pass { solid: whole, changed: filled }
}
