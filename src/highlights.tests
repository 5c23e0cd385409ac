import ./helpers { border_of }

const slab_grid = Grid { width: 16, depth: 9, height: 9 }

// A slab with pockets of 1 and 4 cells in it, under pieces of 1 and 4 cells. A slot runs through
// it.
fn is_solid(cell: Cell) -> Bool {
  is_flaw = cell.y == 2 and cell.x is 2 | 5..=8
  is_slab = cell.x is 1..=14 and cell.y is 1..=7 and cell.z is 1..=3
  is_slot = cell.x is 11..=13 and cell.y is 4..=6
  if is_flaw and cell.z is 2 | 6 { cell.z == 6 } else { is_slab and not is_slot }
}

fn slab_survey() -> Survey {
  Survey(Volume.filled_by(slab_grid, is_solid), border_of(slab_grid), :z)
}

fn camera_spanning(span: F32) -> Camera { Camera { ..Camera(View {}, slab_grid, none), span } }

test "the ball is marked once, where it's stopped and as large as it is" {
  camera = camera_spanning(100.0)
  survey = slab_survey()
  doorway = survey.route.map(route => route.doorway_cell())
  expect doorway == Cell { x: 12, y: 5, z: 1 }
  expect marks(camera, survey).filter(mark => mark.form == :ball) == [
    Mark {
      form: :ball,
      center: camera.project(vec3(12.0, 5.0, 1.0)),
      radius: 1.5,
      paint: :doorway,
    },
  ]
}

test "a flaw gets a ring once it's small in the picture, with a route or without" {
  (span, ringed) = each((F32(20), 0), (F32(40), 1), (F32(100), 2), (F32(160), 3), (F32(250), 4))
  camera = camera_spanning(span)
  soonest_first = [
    (Paint.loose, camera.project(vec3(2.0, 2.0, 6.0))),
    (Paint.loose, camera.project(vec3(6.5, 2.0, 6.0))),
    (Paint.sealed, camera.project(vec3(2.0, 2.0, 2.0))),
    (Paint.sealed, camera.project(vec3(6.5, 2.0, 2.0))),
  ]

  var survey = slab_survey()
  if each(false, true) { survey.route = none }
  found = marks(camera, survey).filter(mark => mark.paint is :loose | :sealed)
  expect found.size == ringed
  for (paint, center) in soonest_first[..ringed] {
    expect found.any(mark => mark.form == :ring and mark.paint == paint and mark.center == center)
  }
}

test "the cord runs unbroken from one end of the route to the other" {
  camera = camera_spanning(100.0)
  cord = marks(camera, slab_survey()).filter(mark => mark.paint == :route)
  expect cord[0].center == camera.project(vec3(12.0, 5.0, 0.0))
  route = slab_survey().route else panic("there's a slot")
  points =
    cord.map(bead => bead.center) + [camera.project(position_of(route.cells[route.cells.size - 1]))]
  for at in 1..points.size {
    expect (points[at] - points[at - 1]).length() < cord[0].radius
  }
}

test "leaving out the marks that aren't near a place doesn't change its color" (x: i8, y: i8) {
  camera = camera_spanning(250.0)
  all_marks = marks(camera, slab_survey())
  place = vec2(F32(x), F32(y)) / 10.0
  near = marks_within(camera, all_marks, place, place)
  expect paint_marks(camera, near, place, 0.0, white)
    == paint_marks(camera, all_marks, place, 0.0, white)
}
