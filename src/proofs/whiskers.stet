// Why trimming leaves no whisker under its limit, and neither dropping nor filling makes one.
part of clean

// Whether `a` is in the same part as `b`, or in one of at least `least` cells.
spec fn is_firm_at(solid: Volume<Bool>, least: Int, a: Cell, b: Cell) -> Bool {
  are_joined(solid, :face, a, b) or size_at(solid, :face, a) >= least
}

// Whether no part of fewer than `least` cells shares a corner with another.
spec fn is_firm(solid: Volume<Bool>, least: Int) -> Bool {
  every a: Cell {
    every b: Cell {
      if is_among(solid, a) and is_among(solid, b) and is_beside(a, b) {
        is_firm_at(solid, least, a, b)
      }
    }
  }
}

proof fn firm_has_no_whiskers(solid: Volume<Bool>, least: Int) {
  require is_firm(solid, least)
  claim every a: Cell {
    every b: Cell {
      if are_joined(solid, :corner, a, b) { is_firm_at(solid, least, a, b) }
    }
  } by {
    if size_at(solid, :face, a) < least {
      prove every cell: Cell {
        every next: Cell {
          if are_joined(solid, :face, a, cell) and is_among(solid, next) and is_beside(cell, next) {
            are_joined(solid, :face, a, next)
          }
        }
      } by {
        groups.share_a_group(solid, :face, a, cell)
      }

      groups.corners_add_nothing(solid, a, b)
    }
  }
}

// Whether `trimmed` and `kept` come of trimming a solid whose parts are these.
spec fn is_trimmed_by(
  solid: Volume<Bool>,
  least: Int,
  parts: [Group],
  trimmed: [Group],
  kept: Volume<Bool>,
) -> Bool {
  is_census(solid, :face, parts)
    and identical(trimmed, whiskers_under(solid, least, parts, parts.size))
    and kept.grid == solid.grid
    and every cell: Cell {
      is_among(kept, cell) == (is_among(solid, cell) and not is_in_any(solid, :face, trimmed, cell))
    }
}

// Of two parts that meet and are both kept, the later is a whisker. So it isn't under the limit,
// and the earlier is no smaller.
proof fn trimming_leaves_firm(
  solid: Volume<Bool>,
  least: Int,
  parts: [Group],
  trimmed: [Group],
  kept: Volume<Bool>,
) {
  require is_trimmed_by(solid, least, parts, trimmed, kept)
  claim every a: Cell {
    every b: Cell {
      if is_among(kept, a) and is_among(kept, b) and is_beside(a, b) {
        is_firm_at(kept, least, a, b)
      }
    }
  } by {
    if parts.find_where(part => are_joined(solid, :face, part.lowest, a)) is some(i)
        and parts.find_where(part => are_joined(solid, :face, part.lowest, b)) is some(j) {
      keeps_others(solid, :face, parts, trimmed, kept, i)
      if i == j {
        groups.share_a_group(kept, :face, parts[i].lowest, a)
      } else {
        groups.faces_join_corners(solid, parts[i].lowest, a)
        groups.faces_join_corners(solid, parts[j].lowest, b)
        groups.joins_one_more(solid, :corner, parts[i].lowest, a, b)
        groups.are_joined_through(solid, :corner, parts[i].lowest, b, parts[j].lowest)
        groups.are_joined_through(solid, :corner, parts[j].lowest, b, parts[i].lowest)
        prove is_whisker(solid, parts, max(i, j))
        prove parts[max(i, j)].cell_count >= least
        prove parts[i].cell_count >= least
      }
    }
  }
}

// The first part of a piece is no whisker, and none of the others is larger.
proof fn trimming_keeps_largest(
  solid: Volume<Bool>,
  least: Int,
  parts: [Group],
  trimmed: [Group],
  kept: Volume<Bool>,
) {
  require is_trimmed_by(solid, least, parts, trimmed, kept)
  claim keeps_largest_parts(solid, kept)

  prove every cell: Cell {
    if is_among(solid, cell) {
      any other: Cell {
        is_among(kept, other)
          and are_joined(solid, :corner, other, cell)
          and size_at(kept, :face, other) >= size_at(solid, :face, cell)
      }
    }
  } by {
    if parts.find_where(part => are_joined(solid, :face, part.lowest, cell)) is some(own) {
      groups.faces_join_corners(solid, parts[own].lowest, cell)
      groups.share_a_group(solid, :face, parts[own].lowest, cell)
      if parts.find_where(part => are_joined(solid, :corner, part.lowest, cell)) is some(first) {
        prove every i in 0..first {
          not are_joined(solid, :corner, parts[i].lowest, parts[first].lowest)
        } by {
          if are_joined(solid, :corner, parts[i].lowest, parts[first].lowest) {
            groups.share_a_group(solid, :corner, parts[i].lowest, parts[first].lowest)
          }
        }

        keeps_others(solid, :face, parts, trimmed, kept, first)
        groups.is_joined_to_itself(solid, :face, parts[first].lowest)
        prove size_at(kept, :face, parts[first].lowest) >= size_at(solid, :face, cell)
      }
    }
  }
}

// A piece that isn't dropped keeps all of its parts.
proof fn dropping_keeps_firm(
  solid: Volume<Bool>,
  least: Int,
  dropped: [Group],
  kept: Volume<Bool>,
) {
  require is_firm(solid, least), kept.grid == solid.grid
  require every cell: Cell {
    is_among(kept, cell) == (is_among(solid, cell) and not is_in_any(solid, :corner, dropped, cell))
  }

  claim every a: Cell {
    every b: Cell {
      if is_among(kept, a) and is_among(kept, b) and is_beside(a, b) {
        is_firm_at(kept, least, a, b)
      }
    }
  } by {
    prove every cell: Cell {
      if are_joined(solid, :face, a, cell) { is_among(kept, cell) }
    } by {
      groups.faces_join_corners(solid, a, cell)
      if dropped.first_where(piece => are_joined(solid, :corner, piece.lowest, cell))
          is some(piece) {
        groups.are_joined_through(solid, :corner, piece.lowest, cell, a)
      }
    }

    groups.stays_joined(solid, kept, :face, a)
  }
}

// Whether `whole` is the solid with some of its pockets filled.
spec fn is_filled_by(
  solid: Volume<Bool>,
  sealed: Volume<Bool>,
  filled: [Group],
  whole: Volume<Bool>,
) -> Bool {
  are_sealed(solid, sealed) and whole.grid == solid.grid and every cell: Cell {
    is_among(whole, cell) == (is_among(solid, cell) or is_in_any(sealed, :face, filled, cell))
  }
}

proof fn filling_keeps_firm(
  solid: Volume<Bool>,
  sealed: Volume<Bool>,
  filled: [Group],
  whole: Volume<Bool>,
) {
  require is_filled_by(solid, sealed, filled, whole)
  claim every least: Int {
    if is_firm(solid, least) { is_firm(whole, least) }
  } by {
    prove every a: Cell {
      every b: Cell {
        if is_among(whole, a) and is_among(whole, b) and is_beside(a, b) {
          is_firm_at(whole, least, a, b)
        }
      }
    } by {
      fills_firmly(solid, sealed, filled, whole, least, a, b)
    }
  }
}

// A filled cell is solid on every face, so it can step toward the other cell and stay in its part.
// In the end the two meet, or both were solid before.
proof fn fills_firmly(
  solid: Volume<Bool>,
  sealed: Volume<Bool>,
  filled: [Group],
  whole: Volume<Bool>,
  least: Int,
  a: Cell,
  b: Cell,
) {
  require is_filled_by(solid, sealed, filled, whole), is_firm(solid, least)
  require is_among(whole, a), is_among(whole, b), is_beside(a, b)
  claim is_firm_at(whole, least, a, b)
  decreases (a.x - b.x).abs() + (a.y - b.y).abs() + (a.z - b.z).abs()

  groups.is_joined_to_itself(whole, :face, a)
  if a == b { return }
  if not is_among(solid, a) {
    spec next = step_toward(a, b)
    is_surrounded(solid, sealed, filled, whole, a, next)
    fills_firmly(solid, sealed, filled, whole, least, next, b)
    groups.joins_one_more(whole, :face, a, a, next)
    groups.share_a_group(whole, :face, a, next)
  } else if not is_among(solid, b) {
    spec next = step_toward(b, a)
    is_surrounded(solid, sealed, filled, whole, b, next)
    fills_firmly(solid, sealed, filled, whole, least, a, next)
    if are_joined(whole, :face, a, next) { groups.joins_one_more(whole, :face, a, next, b) }
  } else {
    groups.stays_joined(solid, whole, :face, a)
  }
}

// For a cell that's beside `to`, this is a step across one face.
spec fn step_toward(from: Cell, to: Cell) -> Cell {
  if from.x != to.x {
    Cell { ..from, x: to.x }
  } else if from.y != to.y {
    Cell { ..from, y: to.y }
  } else {
    to
  }
}

proof fn is_surrounded(
  solid: Volume<Bool>,
  sealed: Volume<Bool>,
  filled: [Group],
  whole: Volume<Bool>,
  cell: Cell,
  next: Cell,
) {
  require is_filled_by(solid, sealed, filled, whole)
  require is_in_any(sealed, :face, filled, cell), touches(cell, next)
  claim is_among(whole, next)

  is_walled_in(solid, sealed, cell, next)
  if is_among(sealed, next)
      and filled.first_where(pocket => are_joined(sealed, :face, pocket.lowest, cell))
        is some(pocket) {
    groups.joins_one_more(sealed, :face, pocket.lowest, cell, next)
  }
}
