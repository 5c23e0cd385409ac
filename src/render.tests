import ./grid { Grid }
import ./view { Cut }

const cube = Grid { width: 12, depth: 12, height: 12 }
const outside = Volume.filled_by(cube, cell => [cell.x, cell.y, cell.z].any(at => at is 0 | 11))

// The hues that are in a view from the front of these solid cells.
fn hues_in(cut: Cut, is_solid: pure fn(Cell) -> Bool) -> Set<Paint> {
  solid = Volume.filled_by(cube, cell => is_solid(cell) and not outside.at(cell))
  field = Volume.filled_by(cube, cell => F32(if solid.at(cell) { -0.5 } else { 0.5 }))
  image = render(field, Survey(solid, outside, :z), View { cut, turn: 0.0, tilt: 0.0 }, 40)
  Set.of(image.bytes.chunks(3).filter_map(pixel => hue(pixel[0], pixel[1], pixel[2])))
}

fn hue(red: Int, green: Int, blue: Int) -> Paint? {
  if green > max(red, blue) + 25 { return :doorway }
  if min(red, blue) > green + 15 { return :sealed }
  if min(red, green) > blue + 25 { return :route }
  if red > max(green, blue) + 25 { return :loose }
  none
}

fn is_in_bore(cell: Cell) -> Bool { 3 < cell.x < 7 and 3 < cell.y < 7 }

test "a plain block has nothing highlighted" { expect hues_in(:half, _ => true).is_empty() }

test "the doorway shows, whether or not it's cut open" {
  expect hues_in(each(Cut.off, Cut.half), cell => not is_in_bore(cell)).has(:doorway)
}

test "a pocket shows through the solid" {
  hues = hues_in(:off, cell => not (is_in_bore(cell) and 3 < cell.z < 7))
  expect hues == Set.of([Paint.sealed])
}

test "a loose piece shows, even behind the body" {
  expect hues_in(:off, cell => cell.y < 4 or cell.y > 8).has(:loose)
  expect not hues_in(:off, cell => cell.y < 4).has(:loose)
}
