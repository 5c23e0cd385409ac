const small = Grid { width: 2, depth: 3, height: 4 }

test "each cell has a value of its own" {
  var volume = Volume.filled_by(small, cell => cell.x * 100 + cell.y * 10 + cell.z)
  volume.set(Cell { x: 1, y: 0, z: 2 }, -1)
  expect volume.at(Cell { x: 1, y: 0, z: 2 }) == -1
  expect volume.at(Cell { x: 1, y: 2, z: 3 }) == 123
  expect volume.block(Cell { x: 0, y: 1, z: 2 }) == [12, 112, 22, 122, 13, 113, 23, 123]
  expect volume.count(value => value >= 0) == 23
}

test "a corner has three neighbors on the grid" {
  expect Cell { x: 1, y: 2, z: 0 }.neighbors().filter(cell => small.has(cell))
    == [Cell { x: 0, y: 2, z: 0 }, Cell { x: 1, y: 1, z: 0 }, Cell { x: 1, y: 2, z: 1 }]
}
