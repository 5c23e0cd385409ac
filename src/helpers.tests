// Small random solids, for comparing the measurements with slow and obvious models.
import random
import ./grid { Cell, Grid, Volume }

pub type SmallSide = Int where 1 <= it <= 7
pub type Percent = Int where 0 <= it <= 100

pub data Noise { width: SmallSide, depth: SmallSide, height: SmallSide, filled: Percent, seed: u32 }

pub fn Noise.solid(self) -> Volume<Bool> {
  grid = Grid { width: @width, depth: @depth, height: @height }
  var solid = Volume.filled(grid, false), rng = random.new(@seed)
  for cell in all_cells(grid) { solid.set(cell, rng.below(100) < @filled) }
  solid
}

pub fn all_cells(grid: Grid) -> List<Cell> {
  var cells = List<Cell>()
  for z in 0..grid.height {
    for y in 0..grid.depth {
      for x in 0..grid.width { cells.push(Cell { x, y, z }) }
    }
  }

  cells
}

pub fn steps_apart(a: Cell, b: Cell) -> Int {
  (a.x - b.x).abs() + (a.y - b.y).abs() + (a.z - b.z).abs()
}

// The cells among `allowed` that are joined to one of the `starts`, face to face.
pub fn joined_to(starts: [Cell], allowed: [Cell]) -> List<Cell> {
  joined_by(starts, allowed, (a, b) => steps_apart(a, b) == 1)
}

pub fn joined_by(starts: [Cell], allowed: [Cell], is_joined: fn(Cell, Cell) -> Bool) -> List<Cell> {
  var joined = allowed.filter(cell => starts.has(cell)), done = 0
  while done < joined.size {
    from = joined[done]
    joined += allowed.filter(cell => is_joined(cell, from) and not joined.has(cell))
    done += 1
  }

  joined
}
