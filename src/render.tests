import ./drawn { field_of_cubes }
import ./grid { Grid, Volume }
import ./helpers { border_of }
import ./view { Cut }

const cube = Grid { width: 12, depth: 12, height: 12 }
const outside = border_of(cube)

// A picture, with the camera that ought to have taken it.
data Shot { image: Image, camera: Camera }

fn shoot(solid: Volume<Bool>, view: View, pixels: Size) -> Shot {
  survey = Survey(solid, border_of(solid.grid), :z)
  doorway = survey.route.map(route => route.doorway_cell())
  Shot {
    image: render(field_of_cubes(solid), survey, view, pixels),
    camera: framed(Camera(view, solid.grid, doorway), survey),
  }
}

// The hues that are in a view from the front of these solid cells.
fn hues_in(cut: Cut, is_solid: pure fn(Cell) -> Bool) -> Set<Paint> {
  solid = Volume.filled_by(cube, cell => is_solid(cell) and not outside.at(cell))
  image = shoot(solid, View { cut, turn: 0.0, tilt: 0.0 }, 40).image
  Set.of(image.bytes.chunks(3).filter_map(pixel => hue(pixel[0], pixel[1], pixel[2])))
}

fn hue(red: Int, green: Int, blue: Int) -> Paint? {
  if green > max(red, blue) + 25 { return :doorway }
  if min(red, blue) > green + 15 { return :sealed }
  if min(red, green) > blue + 25 { return :route }
  if red > max(green, blue) + 25 { return :loose }
  none
}

fn is_in_bore(cell: Cell) -> Bool { 3 < cell.x < 7 and 3 < cell.y < 7 }

test "a plain block has nothing highlighted" { expect hues_in(:half, _ => true).is_empty() }

test "the doorway shows, whether or not it's cut open" {
  expect hues_in(each(Cut.off, Cut.half), cell => not is_in_bore(cell)).has(:doorway)
}

test "a pocket shows through the solid" {
  hues = hues_in(:off, cell => not (is_in_bore(cell) and 3 < cell.z < 7))
  expect hues == Set.of([Paint.sealed])
}

test "a loose piece shows, even behind the body" {
  expect hues_in(:off, cell => cell.y < 4 or cell.y > 8).has(:loose)
  expect not hues_in(:off, cell => cell.y < 4).has(:loose)
}

// Where the pixels of a hue are, in cells to the right of `cell` and above it.
fn Shot.places_of(self, paint: Paint, cell: Cell) -> List<Vec2> {
  center = @camera.project(position_of(cell)).xy()
  var places = List<Vec2>()
  for at, pixel in @image.bytes.chunks(3).list() {
    if hue(pixel[0], pixel[1], pixel[2]) != paint { continue }
    share = vec2(F32(at % @image.width) + 0.5, F32(at / @image.width) + 0.5) / F32(@image.width)
    places.push(vec2(share.x - 0.5, 0.5 - share.y) * @camera.span - center)
  }

  places
}

// The pixel that a cell is behind, as 0xRRGGBB.
fn Shot.color_over(self, cell: Cell) -> u32 {
  place = @camera.project(position_of(cell)).xy() / @camera.span
  column = ((0.5 + place.x) * F32(@image.width)).to_int_clamped(0, @image.width - 1)
  row = ((0.5 - place.y) * F32(@image.height)).to_int_clamped(0, @image.height - 1)
  at = 3 * (row * @image.width + column)
  (u32(@image.bytes[at]) << 16) | (u32(@image.bytes[at + 1]) << 8) | u32(@image.bytes[at + 2])
}

fn blue_of(color: u32) -> u32 { color & 0xff }

// Whether the places go just this far to the left and the right, and up and down.
fn extends_to(places: [Vec2], radius: F32, tolerance: F32) -> Bool {
  [vec2(1.0, 0.0), vec2(-1.0, 0.0), vec2(0.0, 1.0), vec2(0.0, -1.0)].all(way => {
    places.any(place => place.dot(way) > radius - tolerance)
      and places.all(place => place.dot(way) < radius + tolerance)
  })
}

test "the green ball is in the doorway, at its true size, with a ring just outside it" {
  // A plate with a hole that's 7 cells across, well away from the middle and the route's ends.
  doorway = Cell { x: 7, y: 8, z: 14 }
  plate = Volume.filled_by(Grid { width: 22, depth: 22, height: 24 }, cell => {
    cell.z == 14
      and 0 < cell.x < 21
      and 0 < cell.y < 21
      and not (cell.x is 4..=10 and cell.y is 5..=11)
  })

  shot = shoot(plate, each(View {}, View { cut: :off, turn: 130.0, tilt: -30.0 }), 128)
  pixel = shot.camera.span / 128.0
  ring = 3.5 + 0.018 * shot.camera.span
  green = shot.places_of(:doorway, doorway)
  expect extends_to(green, ring, pixel)

  // It's green all over, apart from its highlight and where the route crosses it.
  covered = F32(green.count(place => place.length() < 3.5)) * pixel * pixel
  expect covered > 0.9 * 3.1416 * 3.5 * 3.5
}

test "a flaw of one cell in a large print is ringed, even behind the solid" {
  // A long bar, with a pocket in it and a loose piece behind it.
  pocket = Cell { x: 40, y: 2, z: 2 }
  piece = Cell { x: 200, y: 5, z: 3 }
  solid = Volume.filled_by(Grid { width: 260, depth: 7, height: 6 }, cell => {
    cell == piece or (cell != pocket and cell.x is 1..=258 and cell.y is 1..=3 and cell.z is 1..=4)
  })

  shot = shoot(solid, View { cut: :off, turn: 0.0, tilt: 0.0 }, 250)
  pixel = shot.camera.span / 250.0
  expect extends_to(shot.places_of(:sealed, pocket), 4.0 * pixel, pixel)
  expect extends_to(shot.places_of(:loose, piece), 4.0 * pixel, pixel)
}

test "a large loose piece is red just where it is, and redder when nothing hides it" {
  // A wall, and behind its upper left a block that's 3 cells across.
  solid = Volume.filled_by(cube, cell => {
    not outside.at(cell)
      and (cell.y < 4 or (cell.x is 2..=4 and cell.y is 7..=9 and cell.z is 7..=9))
  })

  middle = Cell { x: 3, y: 8, z: 8 }
  hidden = shoot(solid, View { cut: :off, turn: 0.0, tilt: 0.0 }, 48)
  expect extends_to(hidden.places_of(:loose, middle), 1.5, 0.75)

  shown = shoot(solid, View { cut: :off, turn: 180.0, tilt: 0.0 }, 48)
  expect extends_to(shown.places_of(:loose, middle), 1.5, 0.75)
  expect 2 * blue_of(shown.color_over(middle)) < blue_of(hidden.color_over(middle))
}

test "the top is cut off at the doorway" {
  // A tube that narrows at one height.
  solid = Volume.filled_by(cube, cell => {
    not outside.at(cell) and not (is_in_bore(cell) and (cell.z != 7 or (cell.x, cell.y) == (5, 5)))
  })

  shot = shoot(solid, View { cut: :top, turn: 0.0, tilt: 0.0 }, 48)
  expect shot.color_over(Cell { x: 9, y: 1, z: 6 }) != Paint.water.hex
  expect shot.color_over(Cell { x: 9, y: 1, z: 8 }) == Paint.water.hex
}
