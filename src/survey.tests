import ./helpers {
  Noise, all_cells, border_of, cells_in, mean_of, sealed_cells, share_a_corner, share_a_face,
  split_by,
}

const cube = Grid { width: 15, depth: 15, height: 15 }
const outside = border_of(cube)

// How far a cell is from the middle, along whichever axis it's farthest.
fn reach(cell: Cell) -> Int { max(sideways(cell), (cell.z - 7).abs()) }
fn sideways(cell: Cell) -> Int { max((cell.x - 7).abs(), (cell.y - 7).abs()) }

test "the ball goes through the hole in a plate, and not around it" {
  plate = Volume.filled_by(cube, cell => cell.z == 7 and 2 < sideways(cell) < 7)
  survey = Survey(plate, outside, :z)
  found = survey.route else panic("there's a hole")
  expect clearance.diameter_in_cells(found.ball) == 5.0
  expect found.doorway_cell() == Cell { x: 7, y: 7, z: 7 } and survey.limit == :walls
}

test "a plate with no hole has no route across it, but has one along it" {
  plate = Volume.filled_by(cube, cell => cell.z == 7 and sideways(cell) < 7)
  expect Survey(plate, outside, :z).route is none
  expect Survey(plate, outside, :x).route.map(found => found.ball) == 5 * 5
}

test "with next to nothing in the way, it's the outer shape that limits the ball" {
  speck = Volume.filled_by(cube, cell => cell == Cell { x: 1, y: 1, z: 1 })
  survey = Survey(speck, outside, :z)
  found = survey.route else panic("it's all but empty")
  expect found.ball == 13 * 13 and survey.limit == :fence
}

test "a rattle has a sealed pocket, with a loose piece in it" {
  survey = Survey(Volume.filled_by(cube, cell => reach(cell) is 0 | 1 | 4), outside, :z)
  expect survey.pockets.map(pocket => pocket.cell_count) == [7 * 7 * 7 - 27]
  expect survey.loose_pieces.map(piece => piece.cell_count) == [27]
  for cell in all_cells(cube) { expect survey.is_loose.at(cell) == (reach(cell) <= 1) }
}

// A survey of a solid that has no outer shape around it.
fn survey_of(solid: Volume<Bool>) -> Survey { Survey(solid, Volume.filled(solid.grid, false), :z) }

fn expect_groups(found: [Group], expected: [List<Cell>]) {
  expect found.map(group => (Int(group.cell_count), group.middle))
    == expected.map(cells => (cells.size, mean_of(cells)))
}

test "every piece but the body is loose, as a slow search finds them" (noise: Noise) {
  // Corners join so much that only a sparse solid is in several pieces.
  solid = Noise { ..noise, filled: noise.filled / each(1, 5) }.solid()
  pieces = split_by(cells_in(solid), share_a_corner)
  loose = pieces[min(1, pieces.size)..]
  survey = survey_of(solid)
  expect_groups(survey.loose_pieces, loose)
  for cell in all_cells(solid.grid) {
    expect survey.is_loose.at(cell) == loose.any(piece => piece.has(cell))
  }
}

test "the pockets are those that a slow search finds" (noise: Noise) {
  // Only a large, dense solid has many pockets.
  solid = each(noise, Noise { ..noise, width: 7, depth: 7, height: 7, filled: 75 }).solid()
  expect_groups(survey_of(solid).pockets, split_by(sealed_cells(solid), share_a_face))
}

const small_cube = Grid { width: 5, depth: 5, height: 5 }

// The loose cells of a solid that's made of these cells.
fn loose_among(cells: [Cell]) -> List<Cell> {
  survey = survey_of(Volume.filled_by(small_cube, cell => cells.has(cell)))
  loose = cells.filter(cell => survey.is_loose.at(cell))
  expect survey.loose_pieces.sum(piece => piece.cell_count) == loose.size
  loose
}

test "a cell hangs on by a face, an edge or a corner, and is loose across any gap" {
  body = Cell { x: 2, y: 2, z: 2 }
  for other in all_cells(small_cube).filter(cell => cell != body) {
    is_apart = [other.x, other.y, other.z].any(at => at is 0 | 4)
    expect loose_among([body, other]).size == Int(is_apart)
  }
}

test "the body is the largest piece, and the lowest if they tie" {
  low = Cell { x: 4, y: 4, z: 0 }
  high = Cell { x: 0, y: 0, z: 3 }
  expect loose_among([low, high]) == [high]
  expect loose_among([low, high, Cell { ..high, z: 4 }]) == [low]

  // It's a piece's lowest cell that counts, and not its middle.
  post = List.filled_by(4, z => Cell { x: 4, y: 4, z })
  beam = List.filled_by(4, x => Cell { x, y: 0, z: 1 })
  expect loose_among(post + beam) == beam
}

test "sealed cells that meet only at an edge or a corner are two pockets" {
  first = Cell { x: 1, y: 1, z: 1 }
  (second, sizes) = each(
    (Cell { x: 2, y: 1, z: 1 }, [2][..]),
    (Cell { x: 2, y: 2, z: 1 }, [1, 1][..]),
    (Cell { x: 2, y: 2, z: 2 }, [1, 1][..]),
  )
  survey = survey_of(Volume.filled_by(small_cube, cell => cell != first and cell != second))
  expect survey.pockets.map(pocket => pocket.cell_count) == sizes
}

test "the fence leaves a tenth free at each end" {
  grid = Grid { width: 20, depth: 3, height: 3 }
  expect List.filled_by(20, x => x).filter(x => not is_fenced_layer(grid, :x, Set(), x))
    == [0, 1, 18, 19]
  expect [0, 1, 2].filter(y => is_fenced_layer(grid, :y, Set(), y)) == [1]
}

test "the largest chamber is inside the outer shape, and a solid block has none" {
  shell = Volume.filled_by(cube, cell => 3 < reach(cell) < 7)
  expect Survey(shell, outside, :z).chamber
    == Chamber { ball: 7 * 7, center: Cell { x: 7, y: 7, z: 7 } }
  expect Survey(Volume.filled_by(cube, cell => reach(cell) < 7), outside, :z).chamber is none
}
