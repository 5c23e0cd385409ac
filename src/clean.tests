// Cleaning, against a slow search of the same cells.
import ./design { parse }
import ./grid { Cell, Grid }
import ./helpers {
  Noise, all_cells, cells_in, floor_plan, sealed_cells, share_a_corner, share_a_face, split_by,
}

// The limits of a design with these lines, for cells of 1 mm.
fn limits_of(lines: Str) -> Limits {
  Limits(parse("shape box 1 1 1\nsurface gyroid 9\nwall 1\ncell 1\n{lines}"))
}

fn is_list_of(listed: [Group], expected: [List<Cell>]) -> Bool {
  listed.map(group => (group.lowest, Int(group.cell_count)))
    == expected.map(cells => (cells[0], cells.size))
}

test "every piece but the body is dropped" (noise: Noise) {
  solid = noise.solid()
  pieces = split_by(cells_in(solid), share_a_corner)
  cleaned = clean(solid, limits_of("drop loose"))
  expect is_list_of(cleaned.dropped, pieces[min(1, pieces.size)..])
  expect Set.of(cells_in(cleaned.solid)) == Set.of(pieces.first() else [])
}

test "every pocket is filled" (noise: Noise) {
  solid = noise.solid()
  sealed = sealed_cells(solid)
  cleaned = clean(solid, limits_of("fill sealed"))
  expect is_list_of(cleaned.filled, split_by(sealed, share_a_face))
  expect Set.of(cells_in(cleaned.solid)) == Set.of(cells_in(solid) + sealed)
}

// A limit in mm³, or none for a line that has no limit.
type Limit = Int where 1 <= it <= 12

fn under(limit: Limit?) -> Text {
  if limit is some(volume) { "under {volume}" } else { "" }
}

fn is_under(cells: [Cell], limit: Limit?) -> Bool { limit is none or cells.size < (limit else 0) }

fn loose_under(solid: Volume<Bool>, limit: Limit?) -> List<List<Cell>> {
  pieces = split_by(cells_in(solid), share_a_corner)
  pieces[min(1, pieces.size)..].filter(cells => is_under(cells, limit))
}

fn sealed_under(solid: Volume<Bool>, limit: Limit?) -> List<List<Cell>> {
  split_by(sealed_cells(solid), share_a_face).filter(cells => is_under(cells, limit))
}

// The parts of the solid that aren't the largest of their piece.
fn whiskers_of(solid: Volume<Bool>, limit: Limit?) -> List<List<Cell>> {
  largest = split_by(cells_in(solid), share_a_corner).map(piece => {
    split_by(cells_in(solid).filter(cell => piece.has(cell)), share_a_face)[0][0]
  })

  split_by(cells_in(solid), share_a_face)
    .filter(cells => not largest.has(cells[0]) and is_under(cells, limit))
}

fn with_cells(take solid: Volume<Bool>, groups: [List<Cell>], value: Bool) -> Volume<Bool> {
  for cells in groups {
    for cell in cells { solid.set(cell, value) }
  }

  solid
}

fn expect_true_cleaning(solid: Volume<Bool>, drop: Limit?, fill: Limit?) {
  dropped = loose_under(solid, drop)
  kept = with_cells(solid, dropped, false)
  filled = sealed_under(kept, fill)
  cleaned = clean(solid, limits_of("fill sealed {under(fill)}\ndrop loose {under(drop)}"))
  expect is_list_of(cleaned.dropped, dropped) and is_list_of(cleaned.filled, filled)
  expect cells_in(cleaned.solid) == cells_in(with_cells(kept, filled, true))
  expect loose_under(cleaned.solid, drop).is_empty()
    and sealed_under(cleaned.solid, fill).is_empty()
}

test "just what's under the limits is cleaned, and none of that is left" (
  noise: Noise,
  drop: Limit?,
  fill: Limit?,
) {
  expect_true_cleaning(noise.solid(), drop, fill)
}

// Noise is too small to have a piece in a pocket, and this has a pocket in that piece too.
test "a shell inside a shell is cleaned of just what's under the limits" {
  shells = Volume.filled_by(Grid { width: 7, depth: 7, height: 7 }, cell => {
    max((cell.x - 3).abs(), max((cell.y - 3).abs(), (cell.z - 3).abs())) is 1 | 3
  })

  expect_true_cleaning(shells, each<Limit?>(none, 12), each<Limit?>(none, 1, 2))
}

test "a limit of more cells than can be counted takes every piece but the body" {
  design = parse("shape sphere 0.001\nsurface gyroid 9\nwall 1\ndrop loose under 1000000")
  row = Volume.filled_by(Grid { width: 4, depth: 1, height: 1 }, cell => cell.x != 1)
  expect cells_in(clean(row, Limits(design)).solid).map(cell => cell.x) == [2, 3]
}

test "just the whiskers under the limit are trimmed, and none of those is left" (
  noise: Noise,
  trim: Limit?,
) {
  solid = noise.solid()
  whiskers = whiskers_of(solid, trim)
  cleaned = clean(solid, limits_of("trim whiskers {under(trim)}"))
  expect is_list_of(cleaned.trimmed, whiskers)
  expect cleaned.solid == with_cells(solid, whiskers, false)
  expect whiskers_of(cleaned.solid, trim).is_empty()
}

fn layer(rows: [Str]) -> Volume<Bool> { floor_plan(rows, mark => mark == '#') }

test "a whisker that's exactly at the limit stays, and so does the largest part of a loose piece" {
  solid = layer([
    "..###...#.",
    "##...#...#",
  ])
  expect clean(solid, limits_of("trim whiskers under 2")).solid == layer([
    "..###...#.",
    "##........",
  ])
}

test "of parts that tie, the lowest stays, and of those the one in front" {
  (first, second) = each(
    (Cell { x: 1, y: 1, z: 0 }, Cell { x: 0, y: 0, z: 1 }),
    (Cell { x: 1, y: 0, z: 0 }, Cell { x: 0, y: 1, z: 0 }),
  )
  pair = Volume.filled_by(Grid { width: 2, depth: 2, height: 2 }, at => at == first or at == second)
  expect cells_in(clean(pair, limits_of("trim whiskers")).solid) == [first]
}

test "of parts that tie, and are as low and as far in front, the one on the left stays" {
  expect clean(layer(["#.#", ".#."]), limits_of("trim whiskers")).solid == layer(["#..", "..."])
}

test "a whisker that hung by a smaller one is left loose" {
  solid = layer([
    "###.##",
    "...#..",
  ])
  expect clean(solid, limits_of("trim whiskers under 2")).solid == layer(["###.##", "......"])
}

test "a whisker that trimming cuts loose is dropped, if the design asks for that" {
  solid = layer([
    "###.##..#",
    "...#.....",
  ])
  cleaned = clean(solid, limits_of("drop loose\ntrim whiskers under 2"))
  expect cleaned.solid == layer(["###......", "........."])
  expect cleaned.dropped.map(piece => piece.lowest.x) == [4, 8]
  expect cleaned.trimmed.map(whisker => whisker.lowest.x) == [3]
}

test "a piece that trimming shrinks to under its limit is dropped, even if it was the body" {
  solid = layer([
    "##.#..###",
    "..#......",
  ])
  cleaned = clean(solid, limits_of("drop loose under 3\ntrim whiskers"))
  expect cleaned.solid == layer(["......###", "........."])
  expect cleaned.dropped.map(piece => Int(piece.cell_count)) == [2] and cleaned.trimmed.size == 2
}

fn expect_true_trimming(solid: Volume<Bool>, drop: Limit?, trim: Limit?, fill: Limit?) {
  first = loose_under(solid, drop)
  kept = with_cells(solid, first, false)
  trimmed = whiskers_of(kept, trim)
  shorn = with_cells(kept, trimmed, false)
  later = loose_under(shorn, drop)
  pared = with_cells(shorn, later, false)
  filled = sealed_under(pared, fill)
  dropped = (first + later).sorted_by(
    cells => (-cells.size, all_cells(solid.grid).find(cells[0]) else panic("it's on the grid"))
  )

  lines = "fill sealed {under(fill)}\ntrim whiskers {under(trim)}\ndrop loose {under(drop)}"
  cleaned = clean(solid, limits_of(lines))
  expect is_list_of(cleaned.dropped, dropped) and is_list_of(cleaned.trimmed, trimmed)
  expect is_list_of(cleaned.filled, filled) and cleaned.solid == with_cells(pared, filled, true)
  expect loose_under(cleaned.solid, drop).is_empty()
  expect whiskers_of(cleaned.solid, trim).is_empty()
  expect sealed_under(cleaned.solid, fill).is_empty()
}

test "with all three lines, nothing is left that any of them asks to be rid of" (
  noise: Noise,
  drop: Limit?,
  trim: Limit?,
  fill: Limit?,
) {
  expect_true_trimming(noise.solid(), drop, trim, fill)
}

// At about this density there are many parts, and chains of them.
test "where whiskers hang by whiskers, nothing under a limit is left" (
  seed: u32,
  drop: Limit?,
  trim: Limit?,
) {
  solid = Noise { width: 7, depth: 6, height: 5, filled: 18, seed }.solid()
  expect_true_trimming(solid, drop, trim, none)
}

test "a whisker in a pocket is trimmed, and then filled with the rest of the pocket" {
  // A cell juts from a corner of the shell, and the one in the middle hangs by its corner.
  solid = Volume.filled_by(Grid { width: 5, depth: 5, height: 5 }, cell => {
    [cell.x, cell.y, cell.z].any(at => at is 0 | 4) or (cell.x == cell.y == cell.z and cell.x < 3)
  })

  cleaned = clean(solid, limits_of("trim whiskers\nfill sealed"))
  expect cleaned.trimmed.size == 1 and cleaned.filled.map(pocket => Int(pocket.cell_count)) == [26]
  expect_true_trimming(solid, none, none, each<Limit?>(none, 12))
}
