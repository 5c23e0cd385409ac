// Cleaning, against a slow search of the same cells.
import ./design { parse }
import ./grid { Cell }
import ./helpers { Noise, all_cells, sealed_cells, share_a_corner, share_a_face, split_by }

// A design with these lines, for cells of 1 mm.
fn design_with(lines: Str) -> Design {
  parse("shape box 1 1 1\nsurface gyroid 9\nwall 1\ncell 1\n{lines}")
}

fn cells_in(solid: Volume<Bool>) -> List<Cell> { all_cells(solid.grid).filter(at => solid.at(at)) }

fn is_list_of(listed: [Group], expected: [List<Cell>]) -> Bool {
  listed.map(group => (group.lowest, Int(group.cell_count)))
    == expected.map(cells => (cells[0], cells.size))
}

test "every piece but the body is dropped" (noise: Noise) {
  solid = noise.solid()
  pieces = split_by(cells_in(solid), share_a_corner)
  cleaned = clean(solid, design_with("drop loose"))
  expect is_list_of(cleaned.dropped, pieces[min(1, pieces.size)..])
  expect Set.of(cells_in(cleaned.solid)) == Set.of(pieces.first() else [])
}

test "every pocket is filled" (noise: Noise) {
  solid = noise.solid()
  sealed = sealed_cells(solid)
  cleaned = clean(solid, design_with("fill sealed"))
  expect is_list_of(cleaned.filled, split_by(sealed, share_a_face))
  expect Set.of(cells_in(cleaned.solid)) == Set.of(cells_in(solid) + sealed)
}
