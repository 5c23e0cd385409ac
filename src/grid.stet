// A box of cubic cells, and a value for each of them.
import parallel

pub type Axis = x | y | z

// A cell's position, which may be off the grid. z points up.
pub data Cell { x: Int, y: Int, z: Int }

pub fn Cell.along(self, axis: Axis) -> Int {
  match axis {
    :x => @x
    :y => @y
    :z => @z
  }
}

pub fn Cell.moved_to(self, axis: Axis, position: Int) -> Cell {
  match axis {
    :x => Cell { ..self, x: position }
    :y => Cell { ..self, y: position }
    :z => Cell { ..self, z: position }
  }
}

// Whether two cells share a face.
pub spec fn touches(a: Cell, b: Cell) -> Bool {
  (a.x - b.x).abs() + (a.y - b.y).abs() + (a.z - b.z).abs() == 1
}

pub fn Cell.neighbors(self) -> [Cell; 6] {
  claim every other: Cell { result.has(other) == touches(self, other) }

  [
    Cell { ..self, x: @x - 1 },
    Cell { ..self, x: @x + 1 },
    Cell { ..self, y: @y - 1 },
    Cell { ..self, y: @y + 1 },
    Cell { ..self, z: @z - 1 },
    Cell { ..self, z: @z + 1 },
  ]
}

// Whether two cells share at least a corner.
pub spec fn is_beside(a: Cell, b: Cell) -> Bool {
  (a.x - b.x).abs() <= 1 and (a.y - b.y).abs() <= 1 and (a.z - b.z).abs() <= 1
}

// Squared distances and counts of cells are stored in 32 bits, which sets both of these limits.
pub const max_side = 16_384
pub const max_cells = 4_000_000_000

pub type Side = Int where 1 <= it <= max_side

pub data Grid { width: Side, depth: Side, height: Side }

pub fn Grid.cell_count(self) -> Size { @width * @depth * @height }

pub fn Grid.side(self, axis: Axis) -> Side {
  match axis {
    :x => @width
    :y => @depth
    :z => @height
  }
}

pub fn Grid.has(self, cell: Cell) -> Bool {
  0 <= cell.x < @width and 0 <= cell.y < @depth and 0 <= cell.z < @height
}

// The three by three by three cells that have `cell` in their middle. Some may be off the grid.
pub fn Grid.surroundings(self, cell: Cell) -> List<Cell> {
  require @has(cell)
  claim never panics
  claim every other: Cell { result.has(other) == is_beside(cell, other) }

  Cell { x, y, z } = cell
  List.filled_by(27, i => Cell { x: x + i % 3 - 1, y: y + i / 3 % 3 - 1, z: z + i / 9 - 1 })
}

// The cells that are at one position along an axis.
pub fn Grid.layer(self, axis: Axis, position: Int) -> List<Cell> {
  require 0 <= position < @side(axis)
  claim every cell: Cell {
    result.has(cell) == (@has(cell) and cell.along(axis) == position)
  }

  flat = match axis {
    :x => Grid { ..self, width: 1 }
    :y => Grid { ..self, depth: 1 }
    :z => Grid { ..self, height: 1 }
  }

  cells = List.filled_by(flat.cell_count(), index => flat.cell_at(index).moved_to(axis, position))
  prove every cell: Cell {
    if @has(cell) and cell.along(axis) == position {
      cells[flat.index_of(cell.moved_to(axis, 0))] == cell
    }
  }

  cells
}

pub spec fn Grid.is_on_border(self, cell: Cell) -> Bool {
  @has(cell)
    and (cell.x == 0
      or cell.y == 0
      or cell.z == 0
      or cell.x == @width - 1
      or cell.y == @depth - 1
      or cell.z == @height - 1)
}

// The cells on the six faces. Those on an edge are listed more than once.
pub fn Grid.border(self) -> List<Cell> {
  claim every cell: Cell { result.has(cell) == @is_on_border(cell) }

  @layer(:x, 0)
    + @layer(:x, @width - 1)
    + @layer(:y, 0)
    + @layer(:y, @depth - 1)
    + @layer(:z, 0)
    + @layer(:z, @height - 1)
}

fn Grid.index_of(self, cell: Cell) -> Size {
  require @has(cell)
  claim result < @cell_count() and @cell_at(result) == cell

  (cell.z * @depth + cell.y) * @width + cell.x
}

// Numbers the cells from 0 to `cell_count`, a layer at a time from the bottom.
pub fn Grid.cell_at(self, index: Size) -> Cell {
  claim if index < @cell_count() { @has(result) }

  row = index / @width
  Cell { x: index % @width, y: row % @depth, z: row / @depth }
}

// Every cell, once each, for claims to count.
pub spec fn Grid.cells(self) -> [Cell] {
  opaque

  claim result.size == @cell_count() and every i in 0..result.size { result[i] == @cell_at(i) }

  range_list(0, @cell_count()).map(index => @cell_at(index))
}

pub proof fn lists_each_cell_once(grid: Grid) {
  claim every cell: Cell { grid.cells().has(cell) == grid.has(cell) } by {
    if grid.has(cell) { prove grid.cells()[grid.index_of(cell)] == cell }
  }

  claim grid.cells().all_distinct(cell => cell)
}

pub proof fn lists_upward(grid: Grid, earlier: Size, later: Size) {
  require earlier <= later
  claim grid.cell_at(earlier).z <= grid.cell_at(later).z
}

pub type Volume<T: Plain> { pub readonly grid: Grid, items: List<T> }
  claim @items.size == @grid.cell_count()

pub fn Volume.filled<T: Plain>(grid: Grid, value: T) -> Volume<T> {
  claim result.grid == grid
  claim every cell: Cell {
    if grid.has(cell) { identical(result.at(cell), value) }
  }

  Volume { grid, items: List.filled(grid.cell_count(), value) }
}

// Works out the cells' values on all cores.
pub fn Volume.filled_by<T: Plain>(grid: Grid, value_of: pure fn(Cell) -> T) -> Volume<T> {
  claim result.grid == grid
  claim every cell: Cell {
    if grid.has(cell) { identical(result.at(cell), value_of(cell)) }
  }

  items = parallel.filled_by(grid.cell_count(), index => value_of(grid.cell_at(index)))
  Volume { grid, items }
}

pub fn Volume.at(self, cell: Cell) -> T {
  require @grid.has(cell)

  @items[@grid.index_of(cell)]
}

// The values of the two by two by two cells that begin at `low`. x changes fastest, and then y.
pub fn Volume.block(self, low: Cell) -> [T; 8] {
  require @grid.has(low), @grid.has(Cell { x: low.x + 1, y: low.y + 1, z: low.z + 1 })

  a = @grid.index_of(low)
  b = a + @grid.width
  c = a + @grid.width * @grid.depth
  d = c + @grid.width
  [
    @items[a],
    @items[a + 1],
    @items[b],
    @items[b + 1],
    @items[c],
    @items[c + 1],
    @items[d],
    @items[d + 1],
  ]
}

pub fn Volume.set(edit self, cell: Cell, value: T) {
  require @grid.has(cell)
  claim @grid == old @grid and identical(@at(cell), value)
  claim every other: Cell {
    if @grid.has(other) and other != cell { identical(@at(other), (old self).at(other)) }
  }

  @items[@grid.index_of(cell)] = value
}

pub fn Volume.count(self, is_counted: pure fn(T) -> Bool) -> Size {
  claim result == @grid.cells().count(cell => is_counted(@at(cell)))

  prove every i in 0..@items.size { @grid.index_of(@grid.cell_at(i)) == i }
  prove identical(@items[..], @grid.cells().map(cell => @at(cell))[..])
  @items.count(is_counted)
}

pub proof fn is_same_volume(a: Volume<Bool>, b: Volume<Bool>) {
  require a.grid == b.grid,
    every cell: Cell {
      if a.grid.has(cell) { a.at(cell) == b.at(cell) }
    }

  claim identical(a, b)

  prove every i in 0..a.items.size { a.items[i] == b.items[i] } by {
    prove a.grid.index_of(a.grid.cell_at(i)) == i
  }
}
