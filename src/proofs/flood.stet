// Why a flood reaches just the cells that the ball can roll to, each by a shortest path.
part of flood

// Whether `steps` is the ball's finished flood.
pub spec fn is_flood(ball: Ball, steps: Steps) -> Bool {
  is_justified(ball, steps) and has_started(ball, ball.sources, steps) and every cell: Cell {
    if is_reached(steps, cell) { has_spread(ball, steps, cell) }
  }
}

// Each cell that's marked is a source, or touches one that was marked before it.
spec fn is_justified(ball: Ball, steps: Steps) -> Bool {
  steps.grid == ball.room.grid and every cell: Cell {
    if is_reached(steps, cell) {
      ball.fits(cell)
        and if steps.at(cell) == 1 {
          ball.sources.has(cell)
        } else {
          any before: Cell { touches(cell, before) and is_step_back(steps, cell, before) }
        }
    }
  }
}

spec fn has_started(ball: Ball, sources: [Cell], steps: Steps) -> Bool {
  every source in sources {
    if ball.fits(source) { is_reached(steps, source) and steps.at(source) == 1 }
  }
}

spec fn has_spread(ball: Ball, steps: Steps, cell: Cell) -> Bool {
  is_reached(steps, cell) and every next: Cell {
    if touches(cell, next) and ball.fits(next) {
      is_reached(steps, next) and steps.at(next) <= steps.at(cell) + 1
    }
  }
}

spec fn is_new(before: Steps, after: Steps, cell: Cell) -> Bool {
  is_reached(after, cell) and not is_reached(before, cell)
}

// The only change is that some neighbors of `from` have been marked.
spec fn has_grown(ball: Ball, from: Cell, before: Steps, after: Steps) -> Bool {
  after.grid == before.grid
    and is_reached(before, from)
    and (every cell: Cell {
      if is_reached(before, cell) { after.at(cell) == before.at(cell) }
    })
    and every cell: Cell {
      if is_new(before, after, cell) {
        ball.fits(cell) and touches(cell, from) and after.at(cell) == before.at(from) + 1
      }
    }
}

spec fn has_queued(before: Steps, after: Steps, were_waiting: [Cell], waiting: [Cell]) -> Bool {
  were_waiting.is_prefix_of(waiting)
    and (every i in were_waiting.size..waiting.size { is_new(before, after, waiting[i]) })
    and every cell: Cell {
      waiting.has(cell) == (were_waiting.has(cell) or is_new(before, after, cell))
    }
}

// Whether the flood has got no more than a step beyond `cell`.
spec fn is_at_frontier(steps: Steps, cell: Cell) -> Bool {
  is_reached(steps, cell) and every other: Cell {
    if is_reached(steps, other) { steps.at(other) <= steps.at(cell) + 1 }
  }
}

// This is what makes the search breadth-first.
spec fn is_nearest_first(steps: Steps, waiting: [Cell]) -> Bool {
  (every cell in waiting { is_at_frontier(steps, cell) }) and every j in 0..waiting.size {
    every i in 0..j { steps.at(waiting[i]) <= steps.at(waiting[j]) }
  }
}

proof fn is_exact(ball: Ball, steps: Steps) {
  require is_flood(ball, steps)
  claim every cell: Cell { is_reached(steps, cell) == ball.can_reach(cell) } by {
    if is_reached(steps, cell) { reaches_only(ball, steps, cell) }
    prove every trail: Trail {
      if ball.can_follow(trail.cells, cell) { is_reached(steps, cell) }
    } by {
      reaches_all(ball, steps, trail.cells, cell)
    }
  }

  claim every cell: Cell {
    every trail: Trail {
      if ball.can_follow(trail.cells, cell) {
        is_reached(steps, cell) and steps.at(cell) <= trail.cells.size
      }
    }
  }
}

// By induction along the path.
proof fn reaches_all(ball: Ball, steps: Steps, path: [Cell], goal: Cell) {
  require is_flood(ball, steps), ball.can_follow(path, goal)
  claim is_reached(steps, goal) and steps.at(goal) <= path.size

  prove every i in 0..path.size { is_reached(steps, path[i]) and steps.at(path[i]) <= i + 1 }
}

// By induction on the steps: a trail to the cell before is one cell short of a trail to the goal.
proof fn reaches_only(ball: Ball, steps: Steps, goal: Cell) {
  require is_flood(ball, steps), is_reached(steps, goal)
  claim ball.can_reach(goal)
  decreases steps.at(goal)

  if steps.at(goal) == 1 { is_a_way(ball, Trail { cells: [goal] }, goal) }
  prove every before: Cell {
    if touches(goal, before) and is_step_back(steps, goal, before) { ball.can_reach(goal) }
  } by {
    reaches_only(ball, steps, before)
    prove every start: Trail {
      if ball.can_follow(start.cells, before) { ball.can_reach(goal) }
    } by {
      is_a_way(ball, Trail { cells: start.cells + [goal] }, goal)
    }
  }
}

proof fn is_a_way(ball: Ball, way: Trail, goal: Cell) {
  require ball.can_follow(way.cells, goal)
  claim ball.can_reach(goal)
}
