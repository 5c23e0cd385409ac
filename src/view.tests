const cube = Grid { width: 41, depth: 41, height: 41 }

type Position = Int where 0 <= it <= 40

test "unless it's turned, a cut passes through the doorway" (
  x: Position,
  y: Position,
  z: Position,
) {
  doorway = Cell { x, y, z }
  camera = Camera(View { cut: each(Cut.wedge, Cut.half, Cut.top) }, cube, doorway)
  expect camera.depth_in_cut(position_of(doorway)).abs() < 0.001
}

test "a cut removes the side that faces the camera" (turn: i16) {
  camera = Camera(View { cut: each(Cut.wedge, Cut.half), turn: F64(turn) }, cube, none)
  expect camera.depth_in_cut(camera.center + camera.toward) > 0.0
  expect camera.depth_in_cut(camera.center - camera.toward) < 0.0
}

test "from the front, x is to the right, z is up and y is away" {
  camera = Camera(View { turn: 0.0, tilt: 0.0 }, cube, none)
  expect (camera.project(vec3(21.0, 22.0, 23.0)) - vec3(1.0, 3.0, -2.0)).length() < 0.001
}
