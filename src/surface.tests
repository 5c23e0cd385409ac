import math { pi, tau }
import vectors { vec3 }

test "each surface repeats along each axis, and looks alike from each" (
  surface: Surface,
  x: i8,
  y: i8,
  z: i8,
) {
  at = vec3(F64(x), F64(y), F64(z)) / 10.0
  for other in [at + vec3(tau, 0.0, 0.0), vec3(at.y, at.z, at.x)] {
    expect (surface.wave(other) - surface.wave(at)).abs() < 1e-9
  }
}

test "each surface parts space about evenly, and swings about as far as the others" {
  surface = each(Surface.all)
  waves = List.filled_by(8000, i => {
    surface.wave(vec3(F64(i % 20) + 0.3, F64(i / 20 % 20) + 0.5, F64(i / 400) + 0.6) * (tau / 20.0))
  })

  var squares = 0.0
  for wave in waves { squares += wave * wave }
  expect 3400 < waves.count(wave => wave > 0.0) < 4600
  expect 0.52 < (squares / 8000.0).sqrt() < 0.64
}

expect Surface.gyroid.wave(vec3(0.0, 0.0, 0.0)) == 0.0
expect (Surface.gyroid.wave(vec3(pi, pi, pi) / 4.0) - 1.0).abs() < 1e-9
