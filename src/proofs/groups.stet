// Why each label goes to just the cells that are joined.
part of groups

spec fn is_offset(from: Cell, offset: Cell, to: Cell) -> Bool {
  to.x == from.x + offset.x and to.y == from.y + offset.y and to.z == from.z + offset.z
}

spec fn are_offsets_of(contact: Contact, offsets: [Cell]) -> Bool {
  every from: Cell {
    every to: Cell {
      contact.is_between(from, to) == any offset in offsets { is_offset(from, offset, to) }
    }
  }
}

spec fn has_label(labels: Volume<u32>, label: u32, cell: Cell) -> Bool {
  labels.grid.has(cell) and labels.at(cell) == label
}

spec fn label_count(labels: Volume<u32>, label: u32) -> Int {
  labels.grid.cells().count(cell => has_label(labels, label, cell))
}

spec fn has_spread(
  members: Volume<Bool>,
  contact: Contact,
  labels: Volume<u32>,
  cell: Cell,
) -> Bool {
  every next: Cell {
    if is_among(members, next) and contact.is_between(cell, next) { not has_label(labels, 0, next) }
  }
}

spec fn is_new(before: Volume<u32>, after: Volume<u32>, cell: Cell) -> Bool {
  before.grid.has(cell) and not has_label(after, before.at(cell), cell)
}

// The only change is that some members in contact with `from` have been given a first label.
spec fn has_grown(
  members: Volume<Bool>,
  contact: Contact,
  from: Cell,
  label: u32,
  before: Volume<u32>,
  after: Volume<u32>,
) -> Bool {
  every cell: Cell {
    if is_new(before, after, cell) {
      is_among(members, cell)
        and contact.is_between(from, cell)
        and has_label(before, 0, cell)
        and has_label(after, label, cell)
    }
  }
}

spec fn has_queued(
  before: Volume<u32>,
  after: Volume<u32>,
  were_waiting: [Cell],
  waiting: [Cell],
) -> Bool {
  every cell: Cell {
    waiting.has(cell) == (were_waiting.has(cell) or is_new(before, after, cell))
  }
}

proof fn counts_one_more(before: Volume<u32>, after: Volume<u32>, label: u32, cell: Cell) {
  require after.grid == before.grid,
    has_label(after, label, cell),
    not has_label(before, label, cell)
  require every other: Cell {
    if other != cell {
      has_label(after, label, other) == has_label(before, label, other)
    }
  }

  claim label_count(after, label) == label_count(before, label) + 1

  if before.grid.cells().find(cell) is some(at) {
    count_differs_at(
      before.grid.cells(),
      at,
      other => has_label(after, label, other),
      other => has_label(before, label, other),
    )
  }
}

proof fn is_joined_by(members: Volume<Bool>, contact: Contact, trail: Trail, a: Cell, b: Cell) {
  require is_chain(members, contact, trail.cells, a, b)
  claim are_joined(members, contact, a, b)
}

pub proof fn is_joined_to_itself(members: Volume<Bool>, contact: Contact, cell: Cell) {
  require is_among(members, cell)
  claim are_joined(members, contact, cell, cell)

  is_joined_by(members, contact, Trail { cells: [cell] }, cell, cell)
}

pub proof fn joins_one_more(members: Volume<Bool>, contact: Contact, a: Cell, b: Cell, next: Cell) {
  require are_joined(members, contact, a, b), is_among(members, next), contact.is_between(b, next)
  claim are_joined(members, contact, a, next)

  prove every trail: Trail {
    if is_chain(members, contact, trail.cells, a, b) { are_joined(members, contact, a, next) }
  } by {
    is_joined_by(members, contact, Trail { cells: trail.cells + [next] }, a, next)
  }
}

// Two cells that are joined to a third are joined, by induction along one of the chains.
pub proof fn are_joined_through(
  members: Volume<Bool>,
  contact: Contact,
  a: Cell,
  via: Cell,
  b: Cell,
) {
  require are_joined(members, contact, a, via), are_joined(members, contact, b, via)
  claim are_joined(members, contact, a, b)

  prove every trail: Trail {
    if is_chain(members, contact, trail.cells, b, via) { are_joined(members, contact, a, b) }
  } by {
    joins_backward(members, contact, a, trail.cells, b, via)
  }
}

proof fn joins_backward(
  members: Volume<Bool>,
  contact: Contact,
  a: Cell,
  path: [Cell],
  b: Cell,
  via: Cell,
) {
  require are_joined(members, contact, a, via), is_chain(members, contact, path, b, via)
  claim are_joined(members, contact, a, b)
  decreases path.size

  if path.size > 1 {
    joins_one_more(members, contact, a, via, path[path.size - 2])
    joins_backward(members, contact, a, path[..path.size - 1], b, path[path.size - 2])
  }
}

// By induction along the chain.
proof fn reaches_all(
  members: Volume<Bool>,
  contact: Contact,
  labels: Volume<u32>,
  label: u32,
  start: Cell,
  goal: Cell,
) {
  require has_label(labels, label, start), are_joined(members, contact, start, goal)
  require every cell: Cell {
    every next: Cell {
      if has_label(labels, label, cell)
          and is_among(members, next)
          and contact.is_between(cell, next) {
        has_label(labels, label, next)
      }
    }
  }

  claim has_label(labels, label, goal)

  prove every trail: Trail {
    if is_chain(members, contact, trail.cells, start, goal) { has_label(labels, label, goal) }
  } by {
    prove every i in 0..trail.cells.size { has_label(labels, label, trail.cells[i]) }
  }
}

// Whether `groups` are whole groups, whose labels count up from 1, and no other label is in use.
spec fn are_numbered(
  members: Volume<Bool>,
  contact: Contact,
  labels: Volume<u32>,
  groups: [Group],
) -> Bool {
  labels.grid == members.grid
    and (every i, group in groups {
      group.label == i + 1
        and is_whole_group(members, contact, group)
        and is_labeled(members, contact, labels, group)
    })
    and every cell: Cell {
      if labels.grid.has(cell) { labels.at(cell) <= groups.size }
    }
}

// Whether the members among the grid's first `count` cells all have labels.
spec fn has_scanned(members: Volume<Bool>, labels: Volume<u32>, count: Int) -> Bool {
  every index, cell in members.grid.cells() {
    if index < count and is_among(members, cell) { not has_label(labels, 0, cell) }
  }
}

// What's joined to the first member with no label has none either, and so the scan, which goes
// upward, hasn't passed it.
proof fn is_new_and_lowest(
  members: Volume<Bool>,
  contact: Contact,
  labels: Volume<u32>,
  groups: [Group],
  index: Size,
) {
  require are_numbered(members, contact, labels, groups), has_scanned(members, labels, index)
  require index < members.grid.cell_count(), has_label(labels, 0, members.grid.cell_at(index))
  claim every cell: Cell {
    if are_joined(members, contact, members.grid.cell_at(index), cell) {
      labels.at(cell) == 0 and members.grid.cell_at(index).z <= cell.z
    }
  } by {
    if labels.at(cell) > 0 {
      are_joined_through(
        members,
        contact,
        groups[labels.at(cell) - 1].lowest,
        cell,
        members.grid.cell_at(index),
      )
    }

    // The cell comes no earlier in the scan, so it's no lower.
    if members.grid.cells().find(cell) is some(at) { lists_upward(members.grid, index, at) }
  }
}

proof fn sorts_into_census(
  members: Volume<Bool>,
  contact: Contact,
  labels: Volume<u32>,
  as_found: [Group],
  sorted: [Group],
) {
  require are_numbered(members, contact, labels, as_found),
    has_scanned(members, labels, members.grid.cell_count())
  require is_permutation(sorted, as_found)
  require every j in 0..sorted.size {
    every i in 0..j { may_come_before(sorted[i], sorted[j]) }
  }

  claim is_census(members, contact, sorted)
  claim every group in sorted { is_labeled(members, contact, labels, group) }

  prove every group in sorted { labels.at(group.lowest) == group.label } by {
    is_joined_to_itself(members, contact, group.lowest)
  }

  prove every cell: Cell {
    if is_among(members, cell) {
      any group in sorted { are_joined(members, contact, group.lowest, cell) }
    }
  } by {
    prove are_joined(members, contact, as_found[labels.at(cell) - 1].lowest, cell)
  }
}

// A census has at most one group just when all the members are joined.
pub proof fn is_one_group(members: Volume<Bool>, contact: Contact, groups: [Group]) {
  require is_census(members, contact, groups)
  claim (groups.size <= 1) == every a: Cell {
    every b: Cell {
      if is_among(members, a) and is_among(members, b) { are_joined(members, contact, a, b) }
    }
  }

  if groups.size == 1 {
    prove every a: Cell {
      every b: Cell {
        if is_among(members, a) and is_among(members, b) { are_joined(members, contact, a, b) }
      }
    } by {
      is_joined_to_itself(members, contact, b)
      are_joined_through(members, contact, a, a, groups[0].lowest)
    }
  }

  if groups.size > 1 {
    prove not are_joined(members, contact, groups[0].lowest, groups[1].lowest)
  }
}

// Two cells that are joined are joined to just the same cells, since a chain can be reversed.
pub proof fn share_a_group(members: Volume<Bool>, contact: Contact, a: Cell, b: Cell) {
  require are_joined(members, contact, a, b)
  claim every cell: Cell {
    are_joined(members, contact, a, cell) == are_joined(members, contact, b, cell)
  }

  claim size_at(members, contact, a) == size_at(members, contact, b)

  is_joined_to_itself(members, contact, b)
  prove every cell: Cell {
    are_joined(members, contact, a, cell) == are_joined(members, contact, b, cell)
  } by {
    if are_joined(members, contact, a, cell) { are_joined_through(members, contact, cell, cell, a) }

    if are_joined(members, contact, b, cell) { are_joined_through(members, contact, cell, cell, b) }
  }
}

// Members that are all joined to one cell are all joined to each other.
pub proof fn all_join(members: Volume<Bool>, contact: Contact, hub: Cell) {
  require every cell: Cell {
    if is_among(members, cell) { are_joined(members, contact, hub, cell) }
  }

  claim every a: Cell {
    every b: Cell {
      if is_among(members, a) and is_among(members, b) { are_joined(members, contact, a, b) }
    }
  } by {
    share_a_group(members, contact, hub, a)
  }
}

// A group whose cells are all still members `later` is still joined, and is no smaller.
pub proof fn stays_joined(
  members: Volume<Bool>,
  later: Volume<Bool>,
  contact: Contact,
  start: Cell,
) {
  require later.grid == members.grid
  require every cell: Cell {
    if are_joined(members, contact, start, cell) { is_among(later, cell) }
  }

  claim every cell: Cell {
    if are_joined(members, contact, start, cell) { are_joined(later, contact, start, cell) }
  }

  claim every cell: Cell {
    if are_joined(later, contact, start, cell) {
      size_at(later, contact, cell) >= size_at(members, contact, start)
    }
  }

  prove every cell: Cell {
    if are_joined(members, contact, start, cell) { are_joined(later, contact, start, cell) }
  } by {
    prove every trail: Trail {
      if is_chain(members, contact, trail.cells, start, cell) {
        are_joined(later, contact, start, cell)
      }
    } by {
      prove every i in 0..trail.cells.size { is_among(later, trail.cells[i]) } by {
        is_joined_by(members, contact, Trail { cells: trail.cells[..i + 1] }, start, trail.cells[i])
      }

      is_joined_by(later, contact, trail, start, cell)
    }
  }

  prove every cell: Cell {
    if are_joined(later, contact, start, cell) {
      size_at(later, contact, cell) == size_at(later, contact, start)
    }
  } by {
    share_a_group(later, contact, start, cell)
  }
}

// Two members have the same label just when they're joined.
pub proof fn share_a_label(
  members: Volume<Bool>,
  contact: Contact,
  found: Groups,
  a: Cell,
  b: Cell,
) {
  require is_census(members, contact, found.largest_first), found.labels.grid == members.grid
  require every group in found.largest_first { is_labeled(members, contact, found.labels, group) }
  require is_among(members, a), is_among(members, b)
  claim (found.labels.at(a) == found.labels.at(b)) == are_joined(members, contact, a, b)

  if found.largest_first.first_where(group => are_joined(members, contact, group.lowest, a))
      is some(group) {
    share_a_group(members, contact, group.lowest, a)
  }
}

// Cells that share a face share a corner too.
pub proof fn faces_join_corners(members: Volume<Bool>, a: Cell, b: Cell) {
  require are_joined(members, :face, a, b)
  claim are_joined(members, :corner, a, b)
}

// If nothing hangs on a group by a corner, its faces join all that its corners do.
pub proof fn corners_add_nothing(members: Volume<Bool>, start: Cell, goal: Cell) {
  require are_joined(members, :corner, start, goal)
  require every cell: Cell {
    every next: Cell {
      if are_joined(members, :face, start, cell)
          and is_among(members, next)
          and Contact.corner.is_between(cell, next) {
        are_joined(members, :face, start, next)
      }
    }
  }

  claim are_joined(members, :face, start, goal)

  is_joined_to_itself(members, :face, start)
  prove every trail: Trail {
    if is_chain(members, :corner, trail.cells, start, goal) {
      are_joined(members, :face, start, goal)
    }
  } by {
    prove every i in 0..trail.cells.size { are_joined(members, :face, start, trail.cells[i]) }
  }
}
