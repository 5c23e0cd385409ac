// Takes all the measurements of a sampled solid. Nothing here knows how it will be shown.
import ./air { Kind }
import ./clearance { BallSize }
import ./grid { Axis, Cell, Grid, Volume }
import ./groups { Group }
import ./route { Route }

// The largest ball that fits anywhere inside the outer shape.
pub data Chamber { ball: BallSize, center: Cell }

pub data Survey {
  kinds: Volume<Kind>,
  clearance: Volume<BallSize>,
  route: Route?,
  chamber: Chamber?,
  pockets: List<Group>,       // largest first
  loose_pieces: List<Group>,  // largest first
  is_loose: Volume<Bool>,
}

// The widest way past anything is around it. So except in the first and last tenth of its way, the
// ball has to keep inside the outer shape, as though all that's outside were a fence.
pub fn is_fenced_layer(grid: Grid, axis: Axis, position: Int) -> Bool {
  side = grid.side(axis)
  10 * position >= side and 10 * (side - 1 - position) >= side
}

// Whether `room` has the largest ball at each cell that overlaps neither the solid nor the fence.
pub spec fn is_room(
  solid: Volume<Bool>,
  outside: Volume<Bool>,
  axis: Axis,
  room: Volume<BallSize>,
) -> Bool {
  require outside.grid == solid.grid

  room.grid == solid.grid and any blocked: Volume<Bool> {
    blocked.grid == solid.grid and every cell: Cell {
      if solid.grid.has(cell) {
        blocked.at(cell)
            == (solid.at(cell)
              or (outside.at(cell) and is_fenced_layer(solid.grid, axis, cell.along(axis))))
          and clearance.is_largest_ball(blocked, cell, room.at(cell))
      }
    }
  }
}

// `outside` marks the cells beyond the outer shape, and `axis` is the way that the route goes.
pub fn Survey.new(solid: Volume<Bool>, outside: Volume<Bool>, axis: Axis) -> Survey {
  require outside.grid == solid.grid
  claim result.kinds.grid == solid.grid and result.clearance.grid == solid.grid
  claim every cell: Cell {
    if solid.grid.has(cell) {
      air.is_right_kind(solid, cell, result.kinds.at(cell))
        and clearance.is_largest_ball(solid, cell, result.clearance.at(cell))
    }
  }

  claim any room: Volume<BallSize> {
    is_room(solid, outside, axis, room) and route.is_widest(room, axis, result.route)
  }

  widest = route.widest(room_for_route(solid, outside, axis), axis)
  kinds = air.classify(solid)
  pockets = groups.find(
    Volume.filled_by(solid.grid, cell => kinds.at(cell) == :sealed),
    :face,
  ).largest_first
  (loose_pieces, is_loose) = find_loose(solid)
  Survey {
    kinds,
    clearance: clearance.measure(solid),
    route: widest,
    chamber: find_chamber(solid, outside),
    pockets,
    loose_pieces,
    is_loose,
  }
}

fn room_for_route(solid: Volume<Bool>, outside: Volume<Bool>, axis: Axis) -> Volume<BallSize> {
  require outside.grid == solid.grid
  claim is_room(solid, outside, axis, result)

  blocked = Volume.filled_by(solid.grid, cell => {
    solid.at(cell) or (outside.at(cell) and is_fenced_layer(solid.grid, axis, cell.along(axis)))
  })

  clearance.measure(blocked)
}

fn find_chamber(solid: Volume<Bool>, outside: Volume<Bool>) -> Chamber? {
  room = clearance.measure(Volume.filled_by(solid.grid, cell => solid.at(cell) or outside.at(cell)))
  var largest: Chamber? = none
  for index in 0..solid.grid.cell_count() {
    center = solid.grid.cell_at(index)
    if room.at(center) > (largest?.ball else 0) {
      largest = Chamber { ball: room.at(center), center }
    }
  }

  largest
}

// The largest piece is the body, and all the others are loose. A corner is enough to join two
// cells, since a slanting knife edge is sampled as a row of cells that touch only so.
fn find_loose(solid: Volume<Bool>) -> (List<Group>, Volume<Bool>) {
  pieces = groups.find(solid, :corner)
  body = pieces.largest_first.first() else return ([], Volume.filled(solid.grid, false))
  is_loose =
    Volume.filled_by(solid.grid, cell => solid.at(cell) and pieces.labels.at(cell) != body.label)
  (copy pieces.largest_first[1..], is_loose)
}

// Whether it's the fence that stops a larger ball at the route's doorway, and not a wall.
pub fn Survey.is_stopped_by_fence(self, found: Route) -> Bool {
  @clearance.at(found.doorway_cell()) > found.ball
}
