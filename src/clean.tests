// Cleaning, against a slow search of the same cells.
import ./design { parse }
import ./grid { Cell }
import ./helpers { Noise, all_cells, share_a_corner, split_by }

// A design with these lines, for cells of 1 mm.
fn design_with(lines: Str) -> Design {
  parse("shape box 1 1 1\nsurface gyroid 9\nwall 1\ncell 1\n{lines}")
}

fn cells_in(solid: Volume<Bool>) -> List<Cell> { all_cells(solid.grid).filter(at => solid.at(at)) }

fn is_list_of(listed: [Group], expected: [List<Cell>]) -> Bool {
  listed.map(group => (group.lowest, Int(group.cell_count)))
    == expected.map(cells => (cells[0], cells.size))
}

test "every piece but the body is dropped" (noise: Noise) {
  solid = noise.solid()
  pieces = split_by(cells_in(solid), share_a_corner)
  cleaned = clean(solid, design_with("drop loose"))
  expect is_list_of(cleaned.dropped, pieces[min(1, pieces.size)..])
  expect Set.of(cells_in(cleaned.solid)) == Set.of(pieces.first() else [])
}
