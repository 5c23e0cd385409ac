import ./grid { Grid }
import ./view { Cut, View }

const cube = Grid { width: 21, depth: 21, height: 21 }
const middle = vec3(10.0, 10.0, 10.0)
const ball = Volume.filled_by(cube, cell => (position_of(cell) - middle).length() - 6.0)

fn from_the_front(cut: Cut) -> Camera { Camera(View { cut, turn: 0.0, tilt: 0.0 }, cube, none) }

test "a ray stops at the surface, or at the cut" {
  (cut, y) = each((Cut.off, F32(4)), (Cut.half, F32(10)))
  scene = Scene { field: ball, camera: from_the_front(cut) }
  hit = scene.first_hit(vec3(10.0, -30.0, 10.0), vec3(0.0, 1.0, 0.0)) else panic("it's in the way")
  expect (hit.y - y).abs() < 0.05 and scene.is_on_cut(hit) == (cut == :half)
  expect scene.normal(hit).y < -0.99
  expect scene.first_hit(vec3(each(F32(17), F32(40)), -30.0, 10.0), vec3(0.0, 1.0, 0.0)) is none
}

test "the ball casts a shadow" {
  scene = Scene { field: ball, camera: from_the_front(:off) }
  expect scene.exposure(vec3(10.0, 10.0, 0.0), vec3(0.0, 0.0, 1.0)) == 0.0
  expect scene.exposure(vec3(0.0, 0.0, 0.0), vec3(0.0, 0.0, 1.0)) == 1.0
}
