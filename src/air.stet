// Classes each empty cell as open to the outside, or sealed.
import ./flood { Ball, Trail, is_reached }
import ./grid { Cell, Volume, touches }

pub type Kind = solid | open | sealed

// Whether `path` leads from the border of the grid to `goal`, through empty cells alone.
pub spec fn is_airway(solid: Volume<Bool>, path: [Cell], goal: Cell) -> Bool {
  path.size > 0
    and solid.grid.is_on_border(path[0])
    and path[path.size - 1] == goal
    and (every i in 0..path.size { solid.grid.has(path[i]) and not solid.at(path[i]) })
    and (every i in 1..path.size { touches(path[i - 1], path[i]) })
}

pub spec fn is_right_kind(solid: Volume<Bool>, cell: Cell, kind: Kind) -> Bool {
  require solid.grid.has(cell)

  has_airway = any trail: Trail { is_airway(solid, trail.cells, cell) }
  match kind {
    :solid => solid.at(cell)
    :open => not solid.at(cell) and has_airway
    :sealed => not solid.at(cell) and not has_airway
  }
}

// Whether `sealed` marks just the sealed cells.
pub spec fn are_sealed(solid: Volume<Bool>, sealed: Volume<Bool>) -> Bool {
  sealed.grid == solid.grid and every cell: Cell {
    if solid.grid.has(cell) { sealed.at(cell) == is_right_kind(solid, cell, :sealed) }
  }
}

pub fn classify(solid: Volume<Bool>) -> Volume<Kind> {
  claim result.grid == solid.grid
  claim every cell: Cell {
    if solid.grid.has(cell) { is_right_kind(solid, cell, result.at(cell)) }
  }

  // Air is a ball that fits in any empty cell.
  room = Volume.filled_by(solid.grid, cell => u32(if solid.at(cell) { 0 } else { 1 }))
  border = solid.grid.border()
  air = Ball { size: 1, room, sources: border }
  steps = air.flood()

  // So the paths that it can follow are just the airways.
  prove every cell: Cell {
    every trail: Trail {
      air.can_follow(trail.cells, cell) == is_airway(solid, trail.cells, cell)
    }
  }

  Volume.filled_by(solid.grid, cell => {
    if solid.at(cell) { Kind.solid } else if is_reached(steps, cell) { :open } else { :sealed }
  })
}
