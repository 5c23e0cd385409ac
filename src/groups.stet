// Gathers cells into connected groups, such as pockets of air or solid pieces.
import vectors { Vec3, vec3 }
import ./grid { Cell, Volume }

// `middle` is the mean of its cells' positions, and `label` marks them in `Groups.labels`.
pub data Group { label: u32, cell_count: Size, middle: Vec3<F64> }

// A cell that's in no group has the label 0. Of groups of one size, the lowest comes first.
pub data Groups { labels: Volume<u32>, largest_first: List<Group> }

// What two cells have to share to be joined. Cells that share a face also share corners.
pub type Contact = face | corner

// The offsets from a cell to those that it's joined to.
fn Contact.offsets(self) -> List<Cell> {
  match self {
    :face => copy Cell { x: 0, y: 0, z: 0 }.neighbors()[..]
    :corner => List.filled_by(27, i => Cell { x: i % 3 - 1, y: i / 3 % 3 - 1, z: i / 9 - 1 })
  }
}

pub fn find(is_member: Volume<Bool>, contact: Contact) -> Groups {
  offsets = contact.offsets()
  grid = is_member.grid
  var labels = Volume.filled(grid, u32(0)), groups = List<Group>()
  for index in 0..grid.cell_count() {
    cell = grid.cell_at(index)
    if is_member.at(cell) and labels.at(cell) == 0 {
      groups.push(gather(is_member, offsets, cell, u32(groups.size + 1), edit labels))
    }
  }

  groups.sort_by_int(group => -group.cell_count)
  Groups { labels, largest_first: groups }
}

// Gives the label to `start` and to all that's joined to it.
fn gather(
  is_member: Volume<Bool>,
  offsets: [Cell],
  start: Cell,
  label: u32,
  edit labels: Volume<u32>,
) -> Group {
  var waiting = Deque<Cell>(), cell_count: Size = 0, total = Vec3.zero<F64>()
  labels.set(start, label)
  waiting.push_back(start)
  while waiting.pop_front() is some(cell) {
    cell_count += 1
    total += vec3(F64(cell.x), F64(cell.y), F64(cell.z))
    for offset in offsets {
      next = Cell { x: cell.x + offset.x, y: cell.y + offset.y, z: cell.z + offset.z }
      if is_member.grid.has(next) and is_member.at(next) and labels.at(next) == 0 {
        labels.set(next, label)
        waiting.push_back(next)
      }
    }
  }

  Group { label, cell_count, middle: total / F64(cell_count) }
}
