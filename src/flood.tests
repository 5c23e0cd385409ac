import ./grid { Grid }
import ./helpers { Noise, all_cells, empty_cells, joined_to }

const origin = Cell { x: 0, y: 0, z: 0 }

test "a flood reaches what a slow search does" (noise: Noise) {
  solid = noise.solid()
  room = Volume.filled_by(solid.grid, cell => u32(if solid.at(cell) { 0 } else { 1 }))
  expected = joined_to([origin], empty_cells(solid))
  steps = Ball { size: 1, room, sources: [origin] }.flood()
  for cell in all_cells(solid.grid) { expect is_reached(steps, cell) == expected.has(cell) }
}

test "of two paths that are as short, it takes the roomier" {
  room = Volume.filled_by(Grid { width: 2, depth: 2, height: 1 }, cell => u32(1 + cell.y))
  ball = Ball { size: 1, room, sources: [origin] }
  goal = Cell { x: 1, y: 1, z: 0 }
  expect ball.path_to(ball.flood(), goal) == [origin, Cell { x: 0, y: 1, z: 0 }, goal]
}
