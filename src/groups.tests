import ./grid { Grid }
import ./helpers { Noise, all_cells, cells_in, joined_by, share_a_corner, share_a_face }

test "each group is all that's joined to one cell, and no member is left out" (
  noise: Noise,
  contact: Contact,
) {
  solid = noise.solid()
  cells = all_cells(solid.grid)
  members = cells_in(solid)
  found = find(solid, contact)
  for group in found.largest_first {
    labeled = cells.filter(cell => found.labels.at(cell) == group.label)
    joined = match contact {
      :face => joined_by(labeled[..1], members, share_a_face)
      :corner => joined_by(labeled[..1], members, share_a_corner)
    }

    expect Set.of(labeled) == Set.of(joined)
    expect group.cell_count == labeled.size and group.lowest == labeled[0]
  }

  expect found.largest_first.sum(group => group.cell_count) == members.size
  expect found.largest_first.map(group => -group.cell_count).is_sorted()
}

test "a group's middle is the mean of its cells" {
  row = Volume.filled_by(Grid { width: 4, depth: 1, height: 1 }, cell => cell.x != 1)
  expect find(row, :face).largest_first.map(group => group.middle.x) == [2.5, 0.0]
}
