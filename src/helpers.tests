// What the tests share: small solids, and slow and obvious models to compare the measurements with.
import random
import vectors { Vec3, vec3 }
import ./grid { Cell, Grid, Volume }

// A side or a diameter of an outer shape, in millimeters.
pub type ShapeSize = Int where 20 <= it <= 120

// A length of a few millimeters, in tenths of one.
pub type Tenths = Int where 5 <= it <= 40

// The thickness of a cell or of a thin part, in hundredths of a millimeter.
pub type ThinHundredths = Int where 10 <= it <= 150

// A wall's thickness, as a share of its surface's period.
pub type WallPercent = Int where 0 <= it <= 40

pub type SmallSide = Int where 1 <= it <= 7
pub type Percent = Int where 0 <= it <= 100

pub data Noise { width: SmallSide, depth: SmallSide, height: SmallSide, filled: Percent, seed: u32 }

pub fn Noise.solid(self) -> Volume<Bool> {
  grid = Grid { width: @width, depth: @depth, height: @height }
  var solid = Volume.filled(grid, false), rng = random.new(@seed)
  for cell in all_cells(grid) { solid.set(cell, rng.below(100) < @filled) }
  solid
}

pub fn all_cells(grid: Grid) -> List<Cell> {
  var cells = List<Cell>()
  for z in 0..grid.height {
    for y in 0..grid.depth {
      for x in 0..grid.width { cells.push(Cell { x, y, z }) }
    }
  }

  cells
}

pub fn cells_in(solid: Volume<Bool>) -> List<Cell> {
  all_cells(solid.grid).filter(cell => solid.at(cell))
}

pub fn empty_cells(solid: Volume<Bool>) -> List<Cell> {
  all_cells(solid.grid).filter(cell => not solid.at(cell))
}

// Marks the cells on a grid's six faces. Those are the ones outside a box that fills it.
pub fn border_of(grid: Grid) -> Volume<Bool> {
  Grid { width, depth, height } = grid
  Volume.filled_by(grid, cell => {
    [cell.x, cell.y, cell.z, width - 1 - cell.x, depth - 1 - cell.y, height - 1 - cell.z].has(0)
  })
}

// One layer of cells, drawn a row at a time from the front, with a character for each.
pub fn floor_plan<T: Plain>(rows: [Str], value_of: pure fn(u8) -> T) -> Volume<T> {
  grid = Grid { width: rows[0].size, depth: rows.size, height: 1 }
  Volume.filled_by(grid, cell => value_of(rows[cell.y][cell.x]))
}

pub fn steps_apart(a: Cell, b: Cell) -> Int {
  (a.x - b.x).abs() + (a.y - b.y).abs() + (a.z - b.z).abs()
}

pub fn share_a_face(a: Cell, b: Cell) -> Bool { steps_apart(a, b) == 1 }

pub fn share_a_corner(a: Cell, b: Cell) -> Bool {
  (a.x - b.x).abs() <= 1 and (a.y - b.y).abs() <= 1 and (a.z - b.z).abs() <= 1
}

// The cells among `allowed` that are joined to one of the `starts`, face to face.
pub fn joined_to(starts: [Cell], allowed: [Cell]) -> List<Cell> {
  joined_by(starts, allowed, share_a_face)
}

pub fn joined_by(starts: [Cell], allowed: [Cell], is_joined: fn(Cell, Cell) -> Bool) -> List<Cell> {
  var joined = allowed.filter(cell => starts.has(cell)), done = 0
  while done < joined.size {
    from = joined[done]
    joined += allowed.filter(cell => is_joined(cell, from) and not joined.has(cell))
    done += 1
  }

  joined
}

// Splits cells into those that are joined. The largest come first, and of those the lowest.
pub fn split_by(cells: [Cell], is_joined: fn(Cell, Cell) -> Bool) -> List<List<Cell>> {
  var left = cells.sorted_by(cell => cell.z), parts = List<List<Cell>>()
  while left.size > 0 {
    joined = joined_by(left[..1], left, is_joined)
    left.retain(cell => not joined.has(cell))
    parts.push(joined)
  }

  parts.sorted_by(joined => (-joined.size, joined[0].z))
}

// The empty cells that air can't get to from the border.
pub fn sealed_cells(solid: Volume<Bool>) -> List<Cell> {
  empty = empty_cells(solid)
  open = joined_to(cells_in(border_of(solid.grid)), empty)
  empty.filter(cell => not open.has(cell))
}

pub fn mean_of(cells: [Cell]) -> Vec3<F64> {
  total = vec3(
    F64(cells.sum(cell => cell.x)),
    F64(cells.sum(cell => cell.y)),
    F64(cells.sum(cell => cell.z)),
  )
  total / F64(cells.size)
}
