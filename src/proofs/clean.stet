// Why cleaning leaves nothing that it was asked to be rid of.
part of clean

// The groups that are `gone` hold no cell of another, so the one `at` this place stays whole.
proof fn keeps_others(
  members: Volume<Bool>,
  contact: Contact,
  census: [Group],
  gone: [Group],
  later: Volume<Bool>,
  at: Int,
) {
  require is_census(members, contact, census), 0 <= at < census.size, later.grid == members.grid
  require every group in gone {
    any i in 0..census.size { i != at and census[i].lowest == group.lowest }
  }

  require every cell: Cell {
    is_among(later, cell)
      == (is_among(members, cell) and not is_in_any(members, contact, gone, cell))
  }

  claim every cell: Cell {
    if are_joined(members, contact, census[at].lowest, cell) {
      are_joined(later, contact, census[at].lowest, cell)
        and size_at(later, contact, cell) >= census[at].cell_count
    }
  }

  spec start = census[at].lowest
  prove every cell: Cell {
    if are_joined(members, contact, start, cell) { is_among(later, cell) }
  } by {
    prove every i in 0..census.size {
      if i != at { not are_joined(members, contact, census[i].lowest, cell) }
    } by {
      if are_joined(members, contact, census[i].lowest, cell) {
        groups.are_joined_through(members, contact, start, cell, census[i].lowest)
      }
    }
  }

  groups.stays_joined(members, later, contact, start)
}

proof fn dropping_leaves_no_small_pieces(
  solid: Volume<Bool>,
  least: Int,
  census: [Group],
  dropped: [Group],
  kept: Volume<Bool>,
) {
  require is_census(solid, :corner, census), kept.grid == solid.grid
  require identical(
    dropped,
    census[min(1, census.size)..].filter(piece => piece.cell_count < least)[..],
  )
  require every cell: Cell {
    is_among(kept, cell) == (is_among(solid, cell) and not is_in_any(solid, :corner, dropped, cell))
  }

  claim has_no_small_pieces(kept, least)

  prove every cell: Cell {
    if is_among(kept, cell) {
      any i in 0..census.size {
        (i == 0 or census[i].cell_count >= least)
          and are_joined(kept, :corner, census[i].lowest, cell)
          and size_at(kept, :corner, cell) >= census[i].cell_count
      }
    }
  } by {
    if census.find_where(piece => are_joined(solid, :corner, piece.lowest, cell)) is some(at) {
      keeps_others(solid, :corner, census, dropped, kept, at)
    }
  }

  // If the body is itself under the limit, so was every other piece.
  if census.size > 0 and census[0].cell_count < least {
    prove every cell: Cell {
      if is_among(kept, cell) { are_joined(kept, :corner, census[0].lowest, cell) }
    }

    groups.all_join(kept, :corner, census[0].lowest)
  }
}

// Air that reaches a cell has reached every cell on its way, so filling blocks no airway.
proof fn keeps_airways(solid: Volume<Bool>, whole: Volume<Bool>, goal: Cell) {
  require whole.grid == solid.grid, solid.grid.has(goal)
  require every cell: Cell {
    if solid.grid.has(cell) and whole.at(cell) != solid.at(cell) {
      is_right_kind(solid, cell, :sealed)
    }
  }

  claim is_right_kind(whole, goal, :sealed)
    == (is_right_kind(solid, goal, :sealed) and not whole.at(goal))

  prove every trail: Trail {
    if is_airway(solid, trail.cells, goal) { is_airway(whole, trail.cells, goal) }
  } by {
    prove every i in 0..trail.cells.size { not whole.at(trail.cells[i]) } by {
      is_open_by(solid, Trail { cells: trail.cells[..i + 1] }, trail.cells[i])
    }
  }
}

proof fn is_open_by(solid: Volume<Bool>, trail: Trail, goal: Cell) {
  require is_airway(solid, trail.cells, goal)
  claim solid.grid.has(goal) and not is_right_kind(solid, goal, :sealed)
}

proof fn filling_leaves_no_small_pockets(
  solid: Volume<Bool>,
  sealed: Volume<Bool>,
  least: Int,
  census: [Group],
  filled: [Group],
  whole: Volume<Bool>,
) {
  require are_sealed(solid, sealed), is_census(sealed, :face, census), whole.grid == solid.grid
  require identical(filled, census.filter(pocket => pocket.cell_count < least)[..])
  require every cell: Cell {
    is_among(whole, cell) == (is_among(solid, cell) or is_in_any(sealed, :face, filled, cell))
  }

  claim every later: Volume<Bool> {
    if are_sealed(whole, later) { are_at_least(later, :face, least) }
  } by {
    prove every cell: Cell {
      is_among(later, cell)
        == (is_among(sealed, cell) and not is_in_any(sealed, :face, filled, cell))
    } by {
      if solid.grid.has(cell) { keeps_airways(solid, whole, cell) }
    }

    prove every cell: Cell {
      if is_among(later, cell) { size_at(later, :face, cell) >= least }
    } by {
      if census.find_where(pocket => are_joined(sealed, :face, pocket.lowest, cell)) is some(at) {
        prove census[at].cell_count >= least
        keeps_others(sealed, :face, census, filled, later, at)
      }
    }
  }
}

// Next to a sealed cell is a wall, or more of the same pocket.
proof fn is_walled_in(solid: Volume<Bool>, sealed: Volume<Bool>, cell: Cell, next: Cell) {
  require are_sealed(solid, sealed), is_among(sealed, cell), touches(cell, next)
  claim is_among(solid, next) or is_among(sealed, next)

  if solid.grid.is_on_border(cell) { is_open_by(solid, Trail { cells: [cell] }, cell) }
  prove every trail: Trail { not is_airway(solid, trail.cells, next) } by {
    if is_airway(solid, trail.cells, next) {
      is_open_by(solid, Trail { cells: trail.cells + [cell] }, cell)
    }
  }
}

// So going left from a filled cell leads to one that was solid before.
proof fn joins_a_wall(
  solid: Volume<Bool>,
  sealed: Volume<Bool>,
  filled: [Group],
  whole: Volume<Bool>,
  cell: Cell,
) {
  require are_sealed(solid, sealed), is_among(whole, cell)
  require every other: Cell {
    is_among(whole, other) == (is_among(solid, other) or is_in_any(sealed, :face, filled, other))
  }

  claim any wall: Cell {
    is_among(solid, wall) and are_joined(whole, :corner, wall, cell)
  }

  decreases cell.x

  if is_among(solid, cell) {
    groups.is_joined_to_itself(whole, :corner, cell)
    return
  }

  spec left = Cell { ..cell, x: cell.x - 1 }
  is_walled_in(solid, sealed, cell, left)
  if is_among(sealed, left)
      and filled.first_where(pocket => are_joined(sealed, :face, pocket.lowest, cell))
        is some(pocket) {
    groups.joins_one_more(sealed, :face, pocket.lowest, cell, left)
  }

  joins_a_wall(solid, sealed, filled, whole, left)

  // The wall that's joined to the cell on the left is joined to this one too.
  prove every wall: Cell {
    if are_joined(whole, :corner, wall, left) { are_joined(whole, :corner, wall, cell) }
  } by {
    groups.joins_one_more(whole, :corner, wall, left, cell)
  }
}

// Filling only adds to the pieces that there are.
proof fn filling_makes_no_small_pieces(
  solid: Volume<Bool>,
  sealed: Volume<Bool>,
  filled: [Group],
  whole: Volume<Bool>,
) {
  require are_sealed(solid, sealed), whole.grid == solid.grid
  require every cell: Cell {
    is_among(whole, cell) == (is_among(solid, cell) or is_in_any(sealed, :face, filled, cell))
  }

  claim every least: Int {
    if has_no_small_pieces(solid, least) { has_no_small_pieces(whole, least) }
  } by {
    if is_one_piece(solid) {
      prove every wall: Cell {
        if is_among(solid, wall) { is_one_piece(whole) }
      } by {
        groups.stays_joined(solid, whole, :corner, wall)
        prove every cell: Cell {
          if is_among(whole, cell) { are_joined(whole, :corner, wall, cell) }
        } by {
          joins_a_wall(solid, sealed, filled, whole, cell)
          prove every other: Cell {
            if is_among(solid, other) and are_joined(whole, :corner, other, cell) {
              are_joined(whole, :corner, wall, cell)
            }
          } by {
            groups.share_a_group(whole, :corner, wall, other)
          }
        }

        groups.all_join(whole, :corner, wall)
      }

      prove every cell: Cell {
        if is_among(whole, cell) { is_one_piece(whole) }
      } by {
        joins_a_wall(solid, sealed, filled, whole, cell)
      }
    } else {
      prove every cell: Cell {
        if is_among(whole, cell) { size_at(whole, :corner, cell) >= least }
      } by {
        joins_a_wall(solid, sealed, filled, whole, cell)
        prove every wall: Cell {
          if is_among(solid, wall) and are_joined(whole, :corner, wall, cell) {
            size_at(whole, :corner, cell) >= least
          }
        } by {
          groups.stays_joined(solid, whole, :corner, wall)
        }
      }
    }
  }
}

// So a survey of the cleaned solid lists no loose piece under the limit.
pub proof fn lists_no_small_pieces(solid: Volume<Bool>, least: Int, survey: Survey) {
  require has_no_small_pieces(solid, least), are_loose(solid, survey.loose_pieces, survey.is_loose)
  require survey.loose_pieces.is_empty() == is_one_piece(solid)
  claim every i, piece in survey.loose_pieces { piece.cell_count >= least } by {
    prove every body: Group {
      if is_census(solid, :corner, [body] + survey.loose_pieces) {
        groups.is_whole_group(solid, :corner, piece)
      }
    } by {
      prove identical(([body] + survey.loose_pieces)[i + 1], piece)
    }
  }
}

// Nor any pocket.
pub proof fn lists_no_small_pockets(solid: Volume<Bool>, least: Int, survey: Survey) {
  require has_no_small_pockets(solid, least), are_pockets(survey.kinds, survey.pockets)
  require survey.kinds.grid == solid.grid and every cell: Cell {
    if solid.grid.has(cell) { is_right_kind(solid, cell, survey.kinds.at(cell)) }
  }

  claim every pocket in survey.pockets { pocket.cell_count >= least }
}
