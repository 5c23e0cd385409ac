import ./helpers { all_cells }

const cube = Grid { width: 15, depth: 15, height: 15 }
const outside = Volume.filled_by(cube, cell => reach(cell) == 7)

// How far a cell is from the middle, along whichever axis it's farthest.
fn reach(cell: Cell) -> Int { max(sideways(cell), (cell.z - 7).abs()) }
fn sideways(cell: Cell) -> Int { max((cell.x - 7).abs(), (cell.y - 7).abs()) }

test "the ball goes through the hole in a plate, and not around it" {
  plate = Volume.filled_by(cube, cell => cell.z == 7 and 2 < sideways(cell) < 7)
  survey = Survey(plate, outside, :z)
  found = survey.route else panic("there's a hole")
  expect clearance.diameter_in_cells(found.ball) == 5.0
  expect found.doorway_cell() == Cell { x: 7, y: 7, z: 7 } and not survey.is_stopped_by_fence(found)
}

test "a plate with no hole has no route across it, but has one along it" {
  plate = Volume.filled_by(cube, cell => cell.z == 7 and sideways(cell) < 7)
  expect Survey(plate, outside, :z).route is none
  expect Survey(plate, outside, :x).route.map(found => found.ball) == 5 * 5
}

test "with next to nothing in the way, it's the outer shape that limits the ball" {
  speck = Volume.filled_by(cube, cell => cell == Cell { x: 1, y: 1, z: 1 })
  survey = Survey(speck, outside, :z)
  found = survey.route else panic("it's all but empty")
  expect found.ball == 13 * 13 and survey.is_stopped_by_fence(found)
}

test "a rattle has a sealed pocket, with a loose piece in it" {
  survey = Survey(Volume.filled_by(cube, cell => reach(cell) is 0 | 1 | 4), outside, :z)
  expect survey.pockets.map(pocket => pocket.cell_count) == [7 * 7 * 7 - 27]
  expect survey.loose_pieces.map(piece => piece.cell_count) == [27]
  for cell in all_cells(cube) { expect survey.is_loose.at(cell) == (reach(cell) <= 1) }
}

test "the fence leaves a tenth free at each end" {
  grid = Grid { width: 20, depth: 3, height: 3 }
  expect List.filled_by(20, x => x).filter(x => not is_fenced_layer(grid, :x, x)) == [0, 1, 18, 19]
  expect [0, 1, 2].filter(y => is_fenced_layer(grid, :y, y)) == [1]
}

test "the largest chamber is inside the outer shape, and a solid block has none" {
  shell = Volume.filled_by(cube, cell => 3 < reach(cell) < 7)
  expect Survey(shell, outside, :z).chamber
    == Chamber { ball: 7 * 7, center: Cell { x: 7, y: 7, z: 7 } }
  expect Survey(Volume.filled_by(cube, cell => reach(cell) < 7), outside, :z).chamber is none
}
