// Why one pass along each axis finds the nearest blocked cube.
part of clearance

// Whether a cube is blocked, and is level with `center` on all but the first `axes` axes.
spec fn is_considered(blocked: Volume<Bool>, axes: Int, center: Cell, cube: Cell) -> Bool {
  blocked.grid.has(cube)
    and blocked.at(cube)
    and (axes > 0 or cube.x == center.x)
    and (axes > 1 or cube.y == center.y)
    and (axes > 2 or cube.z == center.z)
}

// As `is_largest_ball`, for just the cubes that are considered once `axes` axes are done.
spec fn is_largest_so_far(blocked: Volume<Bool>, axes: Int, center: Cell, size: Int) -> Bool {
  (every cube: Cell {
    if is_considered(blocked, axes, center, cube) { size <= touching_size(center, cube) }
  })
    and (size == unbounded or any cube: Cell {
      is_considered(blocked, axes, center, cube) and size == touching_size(center, cube)
    })
}

// A pass along `axis` takes that axis's cubes into consideration.
proof fn widens(
  blocked: Volume<Bool>,
  before: Volume<BallSize>,
  after: Volume<BallSize>,
  axis: Axis,
) {
  require before.grid == blocked.grid, after.grid == blocked.grid
  require every cell: Cell {
    if blocked.grid.has(cell) { is_largest_so_far(blocked, Int(axis), cell, before.at(cell)) }
  }

  require every cell: Cell {
    if blocked.grid.has(cell) { is_least_on_line(before, axis, cell, after.at(cell)) }
  }

  claim every cell: Cell {
    if blocked.grid.has(cell) {
      is_largest_so_far(blocked, Int(axis) + 1, cell, after.at(cell))
    }
  } by {
    prove every cube: Cell {
      if is_considered(blocked, Int(axis) + 1, cell, cube) {
        after.at(cell) <= touching_size(cell, cube)
      }
    } by {
      spec via = cell.moved_to(axis, cube.along(axis))
      prove is_considered(blocked, Int(axis), via, cube)
      prove after.at(cell) <= size_by_way_of(before, axis, cell, cube.along(axis))
    }

    prove every at in 0..blocked.grid.side(axis) {
      if after.at(cell) == size_by_way_of(before, axis, cell, at) and after.at(cell) != unbounded {
        any cube: Cell {
          is_considered(blocked, Int(axis) + 1, cell, cube)
            and after.at(cell) == touching_size(cell, cube)
        }
      }
    } by {
      spec via = cell.moved_to(axis, at)
      prove is_largest_so_far(blocked, Int(axis), via, before.at(via))
    }
  }
}
