// Takes all the measurements of a sampled solid. Nothing here knows how it will be shown.
import ./air { Kind }
import ./clearance { BallSize }
import ./grid { Axis, Cell, Grid, Volume, lists_each_cell_once }
import ./groups { Group, are_joined, is_among, is_census }
import ./route { Route }

// The largest ball that fits anywhere inside the outer shape.
pub data Chamber { ball: BallSize, center: Cell }

// What stops a larger ball at the route's doorway.
pub type Limit =
  | walls  // the walls alone
  | fence  // the outer shape, with a wall or without
  | edge   // the edge of the grid, which the ball's middle can't go beyond

pub data Survey {
  kinds: Volume<Kind>,
  clearance: Volume<BallSize>,
  route: Route?,
  limit: Limit?,  // none if there's no route
  chamber: Chamber?,
  pockets: List<Group>,       // largest first
  loose_pieces: List<Group>,  // largest first
  is_loose: Volume<Bool>,
}

// The widest way past anything is around it. So except in the first and last tenth of its way, the
// ball has to keep inside the outer shape, as though all that's outside were a fence. On its way
// up, it has to in the layers of a base or a rim too, which are `bands`.
pub fn is_fenced_layer(grid: Grid, axis: Axis, bands: Set<Int>, position: Int) -> Bool {
  spec tenth = grid.side(axis).ceil_div(10)
  claim result
    == (tenth <= position < grid.side(axis) - tenth or (axis == :z and bands.has(position)))

  side = grid.side(axis)
  is_midway = 10 * position >= side and 10 * (side - 1 - position) >= side
  is_midway or (axis == :z and bands.has(position))
}

// Whether `room` has the largest ball at each cell that overlaps neither the solid nor the fence.
pub spec fn is_room(
  solid: Volume<Bool>,
  outside: Volume<Bool>,
  axis: Axis,
  bands: Set<Int>,
  room: Volume<BallSize>,
) -> Bool {
  require outside.grid == solid.grid

  room.grid == solid.grid and any blocked: Volume<Bool> {
    blocked.grid == solid.grid and every cell: Cell {
      if solid.grid.has(cell) {
        blocked.at(cell)
            == (solid.at(cell)
              or (outside.at(cell) and is_fenced_layer(solid.grid, axis, bands, cell.along(axis))))
          and clearance.is_largest_ball(blocked, cell, room.at(cell))
      }
    }
  }
}

// Whether all of a layer that's inside the outer shape is solid.
spec fn is_closed(solid: Volume<Bool>, outside: Volume<Bool>, z: Int) -> Bool {
  every cell: Cell {
    if solid.grid.has(cell) and cell.z == z { is_among(solid, cell) or is_among(outside, cell) }
  }
}

// Whether a route, if there is one, goes around no base or rim, and past no floor or lid.
pub spec fn heeds_bands(
  solid: Volume<Bool>,
  outside: Volume<Bool>,
  bands: Set<Int>,
  found: Route?,
) -> Bool {
  if found is some(way) {
    (every cell in way.cells {
      if bands.has(cell.z) { not is_among(outside, cell) }
    })
      and every z in 0..solid.grid.height {
        if bands.has(z) { not is_closed(solid, outside, z) }
      }
  }
}

proof fn fence_heeds_bands(
  solid: Volume<Bool>,
  outside: Volume<Bool>,
  bands: Set<Int>,
  room: Volume<BallSize>,
  axis: Axis,
  found: Route?,
) {
  require outside.grid == solid.grid
  require is_room(solid, outside, axis, bands, room), route.is_widest(room, axis, found)
  claim if axis == :z { heeds_bands(solid, outside, bands, found) }

  way = found else return
  if axis != :z { return }
  prove every cell in way.cells {
    solid.grid.has(cell) and not solid.at(cell) and if bands.has(cell.z) { not outside.at(cell) }
  }

  prove every z in 0..solid.grid.height {
    if bands.has(z) { not is_closed(solid, outside, z) }
  } by {
    route.meets_layer(way.cells, :z, z)
  }
}

// Whether a ball at `center` overlaps no cell that's solid or beyond the outer shape.
pub spec fn fits_inside(
  solid: Volume<Bool>,
  outside: Volume<Bool>,
  center: Cell,
  size: Int,
) -> Bool {
  solid.grid.has(center) and size <= clearance.unbounded and every cube: Cell {
    if is_among(solid, cube) or is_among(outside, cube) {
      size <= clearance.touching_size(center, cube)
    }
  }
}

// Whether `found` is the largest ball that fits inside, or is none because no ball does.
pub spec fn is_largest_chamber(
  solid: Volume<Bool>,
  outside: Volume<Bool>,
  found: Chamber?,
) -> Bool {
  match found {
    some(chamber) => chamber.ball >= 1
      and fits_inside(solid, outside, chamber.center, chamber.ball)
      and every center: Cell { not fits_inside(solid, outside, center, chamber.ball + 1) }
    none => every center: Cell { not fits_inside(solid, outside, center, 1) }
  }
}

// Whether `pockets` lists the sealed cells, gathered face to face.
pub spec fn are_pockets(kinds: Volume<Kind>, pockets: [Group]) -> Bool {
  any sealed: Volume<Bool> {
    sealed.grid == kinds.grid
      and (every cell: Cell {
        if kinds.grid.has(cell) { sealed.at(cell) == (kinds.at(cell) == :sealed) }
      })
      and is_census(sealed, :face, pockets)
  }
}

// Whether `pieces` lists all the pieces that come after `body`, and `is_loose` marks their cells.
pub spec fn are_loose_from(
  solid: Volume<Bool>,
  body: Group,
  pieces: [Group],
  is_loose: Volume<Bool>,
) -> Bool {
  is_census(solid, :corner, [body] + pieces) and every cell: Cell {
    is_among(is_loose, cell)
      == (is_among(solid, cell) and not are_joined(solid, :corner, body.lowest, cell))
  }
}

// The body heads the census, as the largest piece. With nothing solid, nothing is loose.
pub spec fn are_loose(solid: Volume<Bool>, pieces: [Group], is_loose: Volume<Bool>) -> Bool {
  is_loose.grid == solid.grid
    and if any cell: Cell { is_among(solid, cell) } {
      any body: Group { are_loose_from(solid, body, pieces, is_loose) }
    } else {
      pieces.is_empty() and every cell: Cell { not is_among(is_loose, cell) }
    }
}

pub spec fn is_one_piece(solid: Volume<Bool>) -> Bool {
  every a: Cell {
    every b: Cell {
      if is_among(solid, a) and is_among(solid, b) { are_joined(solid, :corner, a, b) }
    }
  }
}

// `outside` marks the cells beyond the outer shape, and `axis` is the way that the route goes.
// `bands` has the z of each layer of the base and the rim, if there are any.
pub fn Survey.new(
  solid: Volume<Bool>,
  outside: Volume<Bool>,
  axis: Axis,
  bands: Set<Int> = Set(),
) -> Survey {
  require outside.grid == solid.grid
  claim result.kinds.grid == solid.grid and result.clearance.grid == solid.grid
  claim every cell: Cell {
    if solid.grid.has(cell) {
      air.is_right_kind(solid, cell, result.kinds.at(cell))
        and clearance.is_largest_ball(solid, cell, result.clearance.at(cell))
    }
  }

  claim any room: Volume<BallSize> {
    is_room(solid, outside, axis, bands, room) and route.is_widest(room, axis, result.route)
  }

  claim if axis == :z { heeds_bands(solid, outside, bands, result.route) }
  claim is_largest_chamber(solid, outside, result.chamber)
  claim are_pockets(result.kinds, result.pockets)
  claim are_loose(solid, result.loose_pieces, result.is_loose)

  // A print is never passed as sound if it would fall apart or trap air, nor failed if it wouldn't.
  claim result.loose_pieces.is_empty() == is_one_piece(solid)
  claim result.pockets.is_empty() == every cell: Cell {
    if solid.grid.has(cell) { not air.is_right_kind(solid, cell, :sealed) }
  }

  from_walls = clearance.measure(solid)
  (widest, limit) = find_route(solid, outside, from_walls, axis, bands)
  kinds = air.classify(solid)
  pockets = find_pockets(kinds)
  (loose_pieces, is_loose) = find_loose(solid)
  Survey {
    kinds,
    clearance: from_walls,
    route: widest,
    limit,
    chamber: find_chamber(solid, outside),
    pockets,
    loose_pieces,
    is_loose,
  }
}

fn find_route(
  solid: Volume<Bool>,
  outside: Volume<Bool>,
  from_walls: Volume<BallSize>,
  axis: Axis,
  bands: Set<Int>,
) -> (Route?, Limit?) {
  require outside.grid == solid.grid
  claim any room: Volume<BallSize> {
    is_room(solid, outside, axis, bands, room) and route.is_widest(room, axis, result.0)
  }

  claim if axis == :z { heeds_bands(solid, outside, bands, result.0) }

  room = room_for_route(solid, outside, axis, bands)
  widest = route.widest(room, axis)
  proof fence_heeds_bands(solid, outside, bands, room, axis, widest)
  limit = widest.map(found => limit_of(found, room, from_walls, axis))
  (widest, limit)
}

// A ball that's squeezed between a wall and something else may touch just the wall. So this asks
// why a larger one can't step aside.
fn limit_of(
  found: Route,
  room: Volume<BallSize>,
  from_walls: Volume<BallSize>,
  axis: Axis,
) -> Limit {
  doorway = found.doorway_cell()
  around = room.grid.surroundings(doorway)
  if around.any(cell => room.grid.has(cell) and room.at(cell) <= found.ball < from_walls.at(cell)) {
    return :fence
  }

  is_at_edge =
    around.any(cell => cell.along(axis) == doorway.along(axis) and not room.grid.has(cell))
  if is_at_edge { :edge } else { :walls }
}

fn room_for_route(
  solid: Volume<Bool>,
  outside: Volume<Bool>,
  axis: Axis,
  bands: Set<Int>,
) -> Volume<BallSize> {
  require outside.grid == solid.grid
  claim is_room(solid, outside, axis, bands, result)

  blocked = Volume.filled_by(solid.grid, cell => {
    solid.at(cell)
      or (outside.at(cell) and is_fenced_layer(solid.grid, axis, bands, cell.along(axis)))
  })

  clearance.measure(blocked)
}

fn find_chamber(solid: Volume<Bool>, outside: Volume<Bool>) -> Chamber? {
  require outside.grid == solid.grid
  claim is_largest_chamber(solid, outside, result)

  room = clearance.measure(Volume.filled_by(solid.grid, cell => solid.at(cell) or outside.at(cell)))
  var largest: Chamber? = none
  for index in 0..solid.grid.cell_count() {
    invariant if largest is some(chamber) {
      solid.grid.has(chamber.center)
        and chamber.ball == room.at(chamber.center)
        and chamber.ball >= 1
    }

    invariant every i in 0..index { room.at(solid.grid.cells()[i]) <= (largest?.ball else 0) }

    center = solid.grid.cell_at(index)
    if room.at(center) > (largest?.ball else 0) {
      largest = Chamber { ball: room.at(center), center }
    }
  }

  proof lists_each_cell_once(solid.grid)
  prove every center: Cell {
    if solid.grid.has(center) { room.at(center) <= (largest?.ball else 0) }
  }

  largest
}

fn find_pockets(kinds: Volume<Kind>) -> List<Group> {
  claim are_pockets(kinds, result)
  claim result.is_empty() == every cell: Cell {
    if kinds.grid.has(cell) { kinds.at(cell) != :sealed }
  }

  sealed = Volume.filled_by(kinds.grid, cell => kinds.at(cell) == :sealed)
  groups.find(sealed, :face).largest_first
}

// The largest piece is the body, and all the others are loose. A corner is enough to join two
// cells, since a slanting knife edge is sampled as a row of cells that touch only so.
fn find_loose(solid: Volume<Bool>) -> (List<Group>, Volume<Bool>) {
  claim are_loose(solid, result.0, result.1)
  claim result.0.is_empty() == is_one_piece(solid)

  pieces = groups.find(solid, :corner)
  proof groups.is_one_group(solid, :corner, pieces.largest_first)
  body = pieces.largest_first.first() else return ([], Volume.filled(solid.grid, false))
  is_loose =
    Volume.filled_by(solid.grid, cell => solid.at(cell) and pieces.labels.at(cell) != body.label)
  (copy pieces.largest_first[1..], is_loose)
}
