// Why one pass along each axis finds the nearest blocked cube.
part of clearance

// The axes that have had their pass.
spec data Passes { x: Bool = false, y: Bool = false, z: Bool = false }

spec fn Passes.and_then(self, axis: Axis) -> Passes {
  Passes { x: @x or axis == :x, y: @y or axis == :y, z: @z or axis == :z }
}

// Whether a cube is blocked, and is level with `center` on all the axes that aren't done.
spec fn is_considered(blocked: Volume<Bool>, done: Passes, center: Cell, cube: Cell) -> Bool {
  blocked.grid.has(cube)
    and blocked.at(cube)
    and (done.x or cube.x == center.x)
    and (done.y or cube.y == center.y)
    and (done.z or cube.z == center.z)
}

// As `is_largest_ball`, for just the cubes that are considered once these passes are done.
spec fn is_largest_so_far(blocked: Volume<Bool>, done: Passes, center: Cell, size: Int) -> Bool {
  (every cube: Cell {
    if is_considered(blocked, done, center, cube) { size <= touching_size(center, cube) }
  })
    and (size == unbounded or any cube: Cell {
      is_considered(blocked, done, center, cube) and size == touching_size(center, cube)
    })
}

// A pass along `axis` takes that axis's cubes into consideration.
proof fn widens(
  blocked: Volume<Bool>,
  before: Volume<BallSize>,
  after: Volume<BallSize>,
  done: Passes,
  axis: Axis,
) {
  require before.grid == blocked.grid, after.grid == blocked.grid, done.and_then(axis) != done
  require every cell: Cell {
    if blocked.grid.has(cell) { is_largest_so_far(blocked, done, cell, before.at(cell)) }
  }

  require every cell: Cell {
    if blocked.grid.has(cell) { is_least_on_line(before, axis, cell, after.at(cell)) }
  }

  claim every cell: Cell {
    if blocked.grid.has(cell) {
      is_largest_so_far(blocked, done.and_then(axis), cell, after.at(cell))
    }
  } by {
    prove every cube: Cell {
      if is_considered(blocked, done.and_then(axis), cell, cube) {
        after.at(cell) <= touching_size(cell, cube)
      }
    } by {
      spec via = cell.moved_to(axis, cube.along(axis))
      prove is_considered(blocked, done, via, cube)
      prove after.at(cell) <= size_by_way_of(before, axis, cell, cube.along(axis))
    }

    prove every at in 0..blocked.grid.side(axis) {
      if after.at(cell) == size_by_way_of(before, axis, cell, at) and after.at(cell) != unbounded {
        any cube: Cell {
          is_considered(blocked, done.and_then(axis), cell, cube)
            and after.at(cell) == touching_size(cell, cube)
        }
      }
    } by {
      spec via = cell.moved_to(axis, at)
      prove is_largest_so_far(blocked, done, via, before.at(via))
    }
  }
}
