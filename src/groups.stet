// Gathers cells into connected groups, such as pockets of air or solid pieces.
part proofs/groups

import vectors { Vec3, vec3 }
import ./flood { Trail }
import ./grid { Cell, Volume, lists_each_cell_once, lists_upward, touches }

// `lowest` is a cell that none of its others is below, and `middle` is the mean of their positions.
// `label` marks them in `Groups.labels`.
pub data Group { label: u32, lowest: Cell, cell_count: Size, middle: Vec3<F64> }

// A cell that's in no group has the label 0. Of groups of one size, the lowest comes first.
pub data Groups { labels: Volume<u32>, largest_first: List<Group> }

// What two cells have to share to be joined. Cells that share a face also share corners.
pub type Contact = face | corner

pub spec fn Contact.is_between(self, a: Cell, b: Cell) -> Bool {
  match self {
    :face => touches(a, b)
    :corner => (a.x - b.x).abs() <= 1 and (a.y - b.y).abs() <= 1 and (a.z - b.z).abs() <= 1
  }
}

pub spec fn is_among(members: Volume<Bool>, cell: Cell) -> Bool {
  members.grid.has(cell) and members.at(cell)
}

// Whether `path` leads from `a` to `b` through members alone, each in contact with the next.
pub spec fn is_chain(
  members: Volume<Bool>,
  contact: Contact,
  path: [Cell],
  a: Cell,
  b: Cell,
) -> Bool {
  path.size > 0
    and path[0] == a
    and path[path.size - 1] == b
    and (every i in 0..path.size { is_among(members, path[i]) })
    and (every i in 1..path.size { contact.is_between(path[i - 1], path[i]) })
}

pub spec fn are_joined(members: Volume<Bool>, contact: Contact, a: Cell, b: Cell) -> Bool {
  opaque

  claim if result { is_among(members, a) and is_among(members, b) }

  any trail: Trail { is_chain(members, contact, trail.cells, a, b) }
}

// Whether `group` has the size and the lowest cell of some members and all that's joined to them.
pub spec fn is_whole_group(members: Volume<Bool>, contact: Contact, group: Group) -> Bool {
  is_among(members, group.lowest)
    and group.cell_count
      == members.grid.cells().count(cell => are_joined(members, contact, group.lowest, cell))
    and every cell: Cell {
      if are_joined(members, contact, group.lowest, cell) { group.lowest.z <= cell.z }
    }
}

// Whether `a` is larger than `b`, or as large and no higher.
pub spec fn may_come_before(a: Group, b: Group) -> Bool {
  a.cell_count > b.cell_count or (a.cell_count == b.cell_count and a.lowest.z <= b.lowest.z)
}

// Whether `groups` lists each group of the members just once, in order, and nothing else.
pub spec fn is_census(members: Volume<Bool>, contact: Contact, groups: [Group]) -> Bool {
  (every group in groups { is_whole_group(members, contact, group) })
    and (every cell: Cell {
      if is_among(members, cell) {
        any group in groups { are_joined(members, contact, group.lowest, cell) }
      }
    })
    and every j in 0..groups.size {
      every i in 0..j {
        not are_joined(members, contact, groups[i].lowest, groups[j].lowest)
          and may_come_before(groups[i], groups[j])
      }
    }
}

// Whether just the cells of `group` have its label.
pub spec fn is_labeled(
  members: Volume<Bool>,
  contact: Contact,
  labels: Volume<u32>,
  group: Group,
) -> Bool {
  every cell: Cell {
    if labels.grid.has(cell) {
      (labels.at(cell) == group.label) == are_joined(members, contact, group.lowest, cell)
    }
  }
}

// The offsets from a cell to those that it's joined to.
fn Contact.offsets(self) -> List<Cell> {
  claim are_offsets_of(self, result)

  match self {
    :face => copy Cell { x: 0, y: 0, z: 0 }.neighbors()[..]
    :corner => List.filled_by(27, i => Cell { x: i % 3 - 1, y: i / 3 % 3 - 1, z: i / 9 - 1 })
  }
}

pub fn find(members: Volume<Bool>, contact: Contact) -> Groups {
  claim is_census(members, contact, result.largest_first)
  claim result.labels.grid == members.grid
  claim every group in result.largest_first { is_labeled(members, contact, result.labels, group) }

  offsets = contact.offsets()
  grid = members.grid
  var labels = Volume.filled(grid, u32(0)), groups = List<Group>()
  for index in 0..grid.cell_count() {
    invariant are_numbered(members, contact, labels, groups)

    // So a member with no label is the first cell of a new group.
    invariant has_scanned(members, labels, index)

    cell = grid.cell_at(index)
    if members.at(cell) and labels.at(cell) == 0 {
      proof is_new_and_lowest(members, contact, labels, groups, index)
      group = gather(members, contact, offsets, cell, u32(groups.size + 1), edit labels)
      proof is_joined_to_itself(members, contact, cell)
      groups.push(group)
    }
  }

  spec as_found = groups
  groups.sort_by(group => (-group.cell_count, group.lowest.z))
  proof sorts_into_census(members, contact, labels, as_found, groups)
  Groups { labels, largest_first: groups }
}

pub spec fn is_in_any(
  members: Volume<Bool>,
  contact: Contact,
  groups: [Group],
  cell: Cell,
) -> Bool {
  any group in groups { are_joined(members, contact, group.lowest, cell) }
}

// The number of members that are joined to `cell`.
pub spec fn size_at(members: Volume<Bool>, contact: Contact, cell: Cell) -> Int {
  members.grid.cells().count(other => are_joined(members, contact, cell, other))
}

// Whether every group of the members has at least this many cells.
pub spec fn are_at_least(members: Volume<Bool>, contact: Contact, least: Int) -> Bool {
  every cell: Cell {
    if is_among(members, cell) { size_at(members, contact, cell) >= least }
  }
}

// Marks the cells of some of the groups.
pub fn Groups.cells_of(self, chosen: [Group]) -> Volume<Bool> {
  claim result.grid == @labels.grid and every cell: Cell {
    if @labels.grid.has(cell) {
      result.at(cell) == any group in chosen { group.label == @labels.at(cell) }
    }
  }

  labels = Set.of(chosen.map(group => group.label))
  Volume.filled_by(@labels.grid, cell => labels.has(@labels.at(cell)))
}

// Gives the label to `start` and to all that's joined to it.
fn gather(
  members: Volume<Bool>,
  contact: Contact,
  offsets: [Cell],
  start: Cell,
  label: u32,
  edit labels: Volume<u32>,
) -> Group {
  proved require labels.grid == members.grid and are_offsets_of(contact, offsets)
  proved require is_among(members, start) and label > 0
  proved require every cell: Cell {
    if members.grid.has(cell) { labels.at(cell) != label }
  }

  proved require every cell: Cell {
    if are_joined(members, contact, start, cell) { labels.at(cell) == 0 }
  }

  claim result.label == label and result.lowest == start and labels.grid == members.grid
  claim result.cell_count
    == members.grid.cells().count(cell => are_joined(members, contact, start, cell))
  claim every cell: Cell {
    if members.grid.has(cell) {
      labels.at(cell)
        == if are_joined(members, contact, start, cell) { label } else { (old labels).at(cell) }
    }
  }

  var waiting = Deque<Cell>(), cell_count: Size = 0, total = Vec3.zero<F64>()
  proof is_joined_to_itself(members, contact, start)
  mark(start, label, edit labels, edit waiting)
  loop {
    invariant every cell: Cell {
      if members.grid.has(cell) {
        labels.at(cell) == (old labels).at(cell)
          or (labels.at(cell) == label and are_joined(members, contact, start, cell))
      }
    }

    invariant every cell in waiting.items() { has_label(labels, label, cell) }
    invariant every cell: Cell {
      if has_label(labels, label, cell) {
        waiting.items().has(cell) or has_spread(members, contact, labels, cell)
      }
    }

    invariant cell_count + waiting.items().size == label_count(labels, label)

    cell = waiting.pop_front() else break
    cell_count += 1
    total += vec3(F64(cell.x), F64(cell.y), F64(cell.z))
    spread(members, contact, offsets, cell, label, edit labels, edit waiting)

    // The label spreads only to what's joined to `start`.
    prove every next: Cell {
      if is_among(members, next) and contact.is_between(cell, next) {
        are_joined(members, contact, start, next)
      }
    } by {
      joins_one_more(members, contact, start, cell, next)
    }
  }

  // With nothing left waiting, it has spread to all of that.
  prove every cell: Cell {
    every next: Cell {
      if has_label(labels, label, cell)
          and is_among(members, next)
          and contact.is_between(cell, next) {
        has_label(labels, label, next)
      }
    }
  } by {
    joins_one_more(members, contact, start, cell, next)
  }

  prove every cell: Cell {
    if are_joined(members, contact, start, cell) { has_label(labels, label, cell) }
  } by {
    reaches_all(members, contact, labels, label, start, cell)
  }

  proof count_same(
    members.grid.cells(),
    cell => has_label(labels, label, cell),
    cell => are_joined(members, contact, start, cell),
  )

  Group { label, lowest: start, cell_count, middle: total / F64(cell_count) }
}

// Marks the members that are in contact with `from`, and have no label yet.
fn spread(
  members: Volume<Bool>,
  contact: Contact,
  offsets: [Cell],
  from: Cell,
  label: u32,
  edit labels: Volume<u32>,
  edit waiting: Deque<Cell>,
) {
  proved require labels.grid == members.grid and are_offsets_of(contact, offsets) and label > 0
  claim labels.grid == members.grid and has_spread(members, contact, labels, from)
  claim has_grown(members, contact, from, label, old labels, labels)
  claim has_queued(old labels, labels, (old waiting).items(), waiting.items())
  claim label_count(labels, label) - waiting.items().size
    == label_count(old labels, label) - (old waiting).items().size

  for done, offset in offsets {
    invariant every next: Cell {
      every i in 0..done {
        if is_among(members, next) and is_offset(from, offsets[i], next) { labels.at(next) != 0 }
      }
    }

    next = Cell { x: from.x + offset.x, y: from.y + offset.y, z: from.z + offset.z }
    if members.grid.has(next) and members.at(next) and labels.at(next) == 0 {
      mark(next, label, edit labels, edit waiting)
    }
  }
}

fn mark(cell: Cell, label: u32, edit labels: Volume<u32>, edit waiting: Deque<Cell>) {
  proved require labels.grid.has(cell) and labels.at(cell) != label
  claim label_count(labels, label) == label_count(old labels, label) + 1

  labels.set(cell, label)
  waiting.push_back(cell)
  proof counts_one_more(old labels, labels, label, cell)
}
