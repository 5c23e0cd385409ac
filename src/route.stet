// Finds the largest ball that can cross the grid, and the way that it goes.
import ./clearance { BallSize }
import ./flood { Ball, Trail, is_reached }
import ./grid { Axis, Cell, Grid, Volume, is_beside, touches }

// `doorway` is the position in `cells` of the place that stops any larger ball.
pub data Route { ball: BallSize, cells: List<Cell>, doorway: Size }

pub fn Route.doorway_cell(self) -> Cell { @cells[@doorway] }

// Whether a ball can roll along `path`, a cell at a time, from the first layer to `goal`.
pub spec fn is_way_in(
  room: Volume<BallSize>,
  axis: Axis,
  size: Int,
  path: [Cell],
  goal: Cell,
) -> Bool {
  path.size > 0
    and path[0].along(axis) == 0
    and path[path.size - 1] == goal
    and (every i in 0..path.size { room.grid.has(path[i]) and room.at(path[i]) >= size })
    and (every i in 1..path.size { touches(path[i - 1], path[i]) })
}

pub spec fn can_get_to(room: Volume<BallSize>, axis: Axis, size: Int, goal: Cell) -> Bool {
  opaque

  any trail: Trail { is_way_in(room, axis, size, trail.cells, goal) }
}

pub spec fn can_get_beside(room: Volume<BallSize>, axis: Axis, size: Int, goal: Cell) -> Bool {
  any near: Cell { is_beside(goal, near) and can_get_to(room, axis, size, near) }
}

// Whether a ball can roll along `path` from the first layer to the last.
pub spec fn is_crossing(room: Volume<BallSize>, axis: Axis, size: Int, path: [Cell]) -> Bool {
  path.last() is some(end)
    and end.along(axis) == room.grid.side(axis) - 1
    and is_way_in(room, axis, size, path, end)
}

// A path that goes a cell at a time can't skip a layer.
pub proof fn meets_layer(path: [Cell], axis: Axis, position: Int) {
  require path.size > 0, path[0].along(axis) <= position <= path[path.size - 1].along(axis)
  require every i in 1..path.size { touches(path[i - 1], path[i]) }
  claim any i in 0..path.size { path[i].along(axis) == position }

  if path[path.size - 1].along(axis) > position {
    meets_layer(path[..path.size - 1], axis, position)
  }
}

pub spec fn can_cross(room: Volume<BallSize>, axis: Axis, size: Int) -> Bool {
  any trail: Trail { is_crossing(room, axis, size, trail.cells) }
}

// Whether a ball of this size has no crossing with fewer cells than `path`.
pub spec fn is_shortest(room: Volume<BallSize>, axis: Axis, size: Int, path: [Cell]) -> Bool {
  every trail: Trail {
    if is_crossing(room, axis, size, trail.cells) { path.size <= trail.cells.size }
  }
}

// Whether `path[at]` is the last of the cells with just room for this size that a larger ball can
// get up to, or the first cell if there's none. From there on, the larger ball is shut out.
pub spec fn is_doorway(
  room: Volume<BallSize>,
  axis: Axis,
  size: Int,
  path: [Cell],
  at: Size,
) -> Bool {
  at < path.size
    and room.grid.has(path[at])
    and room.at(path[at]) == size
    and (at == 0 or can_get_beside(room, axis, size + 1, path[at]))
    and (every i in at..path.size { not can_get_to(room, axis, size + 1, path[i]) })
    and every i in at + 1..path.size {
      if room.grid.has(path[i]) and room.at(path[i]) == size {
        not can_get_beside(room, axis, size + 1, path[i])
      }
    }
}

// Whether `found` is a shortest of the widest routes, or is none because there's no route.
pub spec fn is_widest(room: Volume<BallSize>, axis: Axis, found: Route?) -> Bool {
  match found {
    some(route) => route.ball >= 1
      and is_crossing(room, axis, route.ball, route.cells)
      and not can_cross(room, axis, route.ball + 1)
      and is_shortest(room, axis, route.ball, route.cells)
      and is_doorway(room, axis, route.ball, route.cells, route.doorway)
    none => not can_cross(room, axis, 1)
  }
}

pub fn widest(room: Volume<BallSize>, axis: Axis) -> Route? {
  claim is_widest(room, axis, result)

  size = largest_size(room, axis)
  if size == 0 { return none }
  cells = cross(room, axis, size) else panic("a ball of this size has just crossed")
  Route { ball: size, doorway: find_doorway(room, axis, size, cells), cells }
}

// A binary search. It returns 0 if nothing can cross.
fn largest_size(room: Volume<BallSize>, axis: Axis) -> BallSize {
  claim result == 0 or can_cross(room, axis, result)
  claim not can_cross(room, axis, result + 1)

  var crosses = 0, sticks = Int(BallSize.max_value()) + 1
  while sticks - crosses > 1 {
    invariant 0 <= crosses < sticks <= BallSize.max_value() + 1
    invariant (crosses == 0 or can_cross(room, axis, crosses)) and not can_cross(room, axis, sticks)

    size = (crosses + sticks) / 2
    if cross(room, axis, size) is none { sticks = size } else { crosses = size }
  }

  BallSize(crosses)
}

// Returns a shortest crossing for a ball of this size, if there's any.
fn cross(room: Volume<BallSize>, axis: Axis, size: Int) -> List<Cell>? {
  claim (result is not none) == can_cross(room, axis, size)
  claim if result is some(path) {
    is_crossing(room, axis, size, path) and is_shortest(room, axis, size, path)
  }

  entries = room.grid.layer(axis, 0)
  ball = Ball { size, room, sources: entries }
  steps = ball.flood()
  exits = room.grid.layer(axis, room.grid.side(axis) - 1).filter(cell => is_reached(steps, cell))

  exit = try exits.min_by(cell => (steps.at(cell), off_center(room.grid, cell)))
  prove every trail: Trail {
    if is_crossing(room, axis, size, trail.cells) { steps.at(exit) <= trail.cells.size }
  } by {
    spec end = trail.cells[trail.cells.size - 1]
    prove ball.can_follow(trail.cells, end)
    prove exits.has(end)
    prove steps.at(exit) <= steps.at(end)
  }

  ball.path_to(steps, exit)
}

// A lattice has many routes that are as good, and one near the middle is the best one to show.
fn off_center(grid: Grid, cell: Cell) -> Int {
  Axis.all.sum(axis => (2 * cell.along(axis) + 1 - grid.side(axis)).pow(2))
}

// A route may graze a wall in a wide place too, or hug one for a long way. The doorway is the last
// of its tight places that a larger ball can get up to.
fn find_doorway(room: Volume<BallSize>, axis: Axis, size: BallSize, path: [Cell]) -> Size {
  proved require is_crossing(room, axis, size, path) and not can_cross(room, axis, size + 1)
  claim is_doorway(room, axis, size, path, result)

  entries = room.grid.layer(axis, 0)
  larger = Ball { size: Int(size) + 1, room, sources: entries }
  steps = larger.flood()
  prove every cell: Cell {
    is_reached(steps, cell) == can_get_to(room, axis, size + 1, cell)
  }

  var doorway = 0
  for at, cell in path {
    invariant doorway == 0
      or (doorway < at
        and room.at(path[doorway]) == size
        and can_get_beside(room, axis, size + 1, path[doorway]))
    invariant every i in doorway + 1..at {
      if room.at(path[i]) == size { not can_get_beside(room, axis, size + 1, path[i]) }
    }

    is_met = room.grid.surroundings(cell).any(near => is_reached(steps, near))
    if is_met and room.at(cell) == size { doorway = at }
  }

  // The larger ball doesn't get to the end, so there's a tight cell after the last that they share.
  prove not is_reached(steps, path[path.size - 1])
  spec last_shared = path.find_last_where(cell => is_reached(steps, cell))
  prove if last_shared is some(at) {
    room.at(path[at + 1]) == size
      and can_get_beside(room, axis, size + 1, path[at + 1])
      and at < doorway
  }

  doorway
}
