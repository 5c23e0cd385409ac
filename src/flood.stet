// Finds everywhere that a ball can roll to, by a breadth-first search.
part proofs/flood

import ./clearance { BallSize }
import ./grid { Cell, Volume, touches }

// A ball of a given size, which may start at any of the sources where it fits. `room` has the
// largest size that fits at each cell.
pub data Ball { size: Int, room: read Volume<BallSize>, sources: [Cell] }

pub fn Ball.fits(self, cell: Cell) -> Bool { @room.grid.has(cell) and @room.at(cell) >= @size }

// Whether the ball can roll along `path`, a cell at a time, from one of its sources to `goal`.
pub spec fn Ball.can_follow(self, path: [Cell], goal: Cell) -> Bool {
  path.size > 0
    and @sources.has(path[0])
    and path[path.size - 1] == goal
    and (every i in 0..path.size { @fits(path[i]) })
    and (every i in 1..path.size { touches(path[i - 1], path[i]) })
}

// A path of any length at all.
pub spec data Trail { cells: List<Cell> }

pub spec fn Ball.can_reach(self, goal: Cell) -> Bool {
  any trail: Trail { @can_follow(trail.cells, goal) }
}

// For each cell, the number of cells on the shortest path to it, or 0 if there's no path.
pub type Steps = Volume<u32>

pub fn is_reached(steps: Steps, cell: Cell) -> Bool { steps.grid.has(cell) and steps.at(cell) > 0 }

// Whether `before` is nearer to the sources than `cell` is.
fn is_step_back(steps: Steps, cell: Cell, before: Cell) -> Bool {
  is_reached(steps, cell) and is_reached(steps, before) and steps.at(before) < steps.at(cell)
}

pub fn Ball.flood(self) -> Steps {
  claim result.grid == @room.grid and is_flood(self, result)
  claim every cell: Cell { is_reached(result, cell) == @can_reach(cell) }
  claim every cell: Cell {
    every trail: Trail {
      if @can_follow(trail.cells, cell) { result.at(cell) <= trail.cells.size }
    }
  }

  var steps = Volume.filled(@room.grid, u32(0)), waiting = Deque<Cell>()
  for done, source in @sources {
    invariant is_justified(self, steps) and has_started(self, @sources[..done], steps)
    invariant every cell: Cell {
      if is_reached(steps, cell) { steps.at(cell) == 1 }
    }

    if @fits(source) {
      steps.set(source, 1)
      waiting.push_back(source)
    }
  }

  loop {
    invariant is_justified(self, steps) and has_started(self, @sources, steps)
    invariant every cell in waiting.items() { is_reached(steps, cell) }
    invariant every cell: Cell {
      if is_reached(steps, cell) { waiting.items().has(cell) or has_spread(self, steps, cell) }
    }

    invariant is_nearest_first(steps, waiting.items())

    cell = waiting.pop_front() else break
    @spread(cell, edit steps, edit waiting)
  }

  proof is_exact(self, steps)
  steps
}

// Marks the new neighbors of a cell that has been reached, and adds them to those waiting.
fn Ball.spread(self, from: Cell, edit steps: Steps, edit waiting: Deque<Cell>) {
  proved require steps.grid == @room.grid and is_reached(steps, from)
  proved require is_at_frontier(steps, from)
  claim has_spread(self, steps, from) and has_grown(self, from, old steps, steps)
  claim has_queued(old steps, steps, (old waiting).items(), waiting.items())

  neighbors = from.neighbors()
  for done, next in neighbors {
    invariant every i in 0..done {
      if @fits(neighbors[i]) { is_reached(steps, neighbors[i]) }
    }

    invariant has_grown(self, from, old steps, steps)

    if @fits(next) and steps.at(next) == 0 {
      steps.set(next, steps.at(from) + 1)
      waiting.push_back(next)
    }
  }
}

// Returns a shortest path to `goal`. Where it has a choice, it keeps away from the walls.
pub fn Ball.path_to(self, steps: Steps, goal: Cell) -> List<Cell> {
  proved require is_flood(self, steps) and is_reached(steps, goal)
  claim @can_follow(result, goal) and result.size <= steps.at(goal)

  var path: List<Cell> = [goal], here = goal
  while steps.at(here) > 1 {
    invariant path.size > 0 and path[0] == goal and path[path.size - 1] == here
    invariant every i in 0..path.size { is_reached(steps, path[i]) }
    invariant every i in 1..path.size { touches(path[i - 1], path[i]) }
    invariant path.size + steps.at(here) <= steps.at(goal) + 1
    decreases steps.at(here)

    ways_back = here.neighbors().filter(before => is_step_back(steps, here, before))
    here = ways_back.max_by(before => @room.at(before)) else panic("a flood leaves a way back")
    path.push(here)
  }

  path.reversed()
}
