import random
import ./helpers { Noise, all_cells, floor_plan, joined_to, steps_apart }

// Tries every size in turn, from the largest down.
fn slow_widest(room: Volume<BallSize>, axis: Axis) -> Int? {
  cells = all_cells(room.grid)
  entries = cells.filter(cell => cell.along(axis) == 0)
  for size in reverse 1..10 {
    reached = joined_to(entries, cells.filter(cell => room.at(cell) >= size))
    if reached.any(cell => cell.along(axis) == room.grid.side(axis) - 1) { return size }
  }

  none
}

// The fewest cells in a crossing, found by growing all the paths a cell at a time.
fn slow_shortest(room: Volume<BallSize>, axis: Axis, size: Int) -> Int {
  roomy = all_cells(room.grid).filter(cell => room.at(cell) >= size)
  var ends = roomy.filter(cell => cell.along(axis) == 0), length = 1
  while not ends.any(cell => cell.along(axis) == room.grid.side(axis) - 1) {
    ends = roomy.filter(cell => ends.any(end => steps_apart(end, cell) <= 1))
    length += 1
  }

  length
}

test "the route is connected, and as wide and as short as a slow search finds" (
  noise: Noise,
  axis: Axis,
) {
  solid = noise.solid()
  var room = Volume.filled(solid.grid, u32(0)), rng = random.new(noise.seed)
  for cell in all_cells(solid.grid) {
    if not solid.at(cell) { room.set(cell, u32(1 + rng.below(9))) }
  }

  found = widest(room, axis)
  expect found.map(route => Int(route.ball)) == slow_widest(room, axis)
  route = found else return
  expect route.cells[0].along(axis) == 0
  expect route.cells[route.cells.size - 1].along(axis) == room.grid.side(axis) - 1
  expect route.cells.map(cell => room.at(cell)).min() == route.ball
  expect route.cells.size == slow_shortest(room, axis, route.ball)
  for i in 1..route.cells.size { expect steps_apart(route.cells[i - 1], route.cells[i]) == 1 }
}

// Each digit is the room at a cell.
fn room_of(rows: [Str]) -> Volume<BallSize> { floor_plan(rows, digit => u32(digit - '0')) }

test "a long wide way beats a short narrow one" {
  route = widest(room_of(["9929", "0909", "0959"]), :x) else panic("there's a route")
  expect route.ball == 5 and route.doorway_cell() == Cell { x: 2, y: 2, z: 0 }
}

test "the route takes the nearest exit, though another is nearer the middle" {
  route = widest(room_of(["555", "050", "055", "000", "000"]), :x) else panic("there's a route")
  expect route.cells == List.filled_by(3, x => Cell { x, y: 0, z: 0 })
}

test "of routes that are as short, it takes the one nearest the middle" {
  route = widest(room_of(["555", "000", "555", "000", "555"]), :x) else panic("there's a route")
  expect route.cells == List.filled_by(3, x => Cell { x, y: 2, z: 0 })
}

test "a wall that the route only grazes isn't the doorway" {
  route = widest(room_of(["939939", "999000"]), :x) else panic("there's a route")
  expect route.cells.has(Cell { x: 1, y: 0, z: 0 })
  expect route.doorway_cell() == Cell { x: 4, y: 0, z: 0 }
}

test "nothing slips between two corners" { expect widest(room_of(["90", "09"]), :x) is none }

test "the doorway is where the passage narrows, though the route hugs a wall on its way there" {
  route = widest(room_of(["3333339", "9999900"]), :x) else panic("there's a route")
  expect route.cells == List.filled_by(7, x => Cell { x, y: 0, z: 0 })
  expect route.doorway_cell() == Cell { x: 5, y: 0, z: 0 }
}
