import ./grid { Grid }
import ./helpers { border_of }

test "a section shows each kind of cell where it is" {
  grid = Grid { width: 5, depth: 5, height: 9 }
  outside = border_of(grid)

  // A box with a pocket in it, under a loose lid.
  pocket = Cell { x: 2, y: 2, z: 2 }
  solid =
    Volume.filled_by(grid, cell => not outside.at(cell) and cell != pocket and cell.z is 1..=3 | 7)
  survey = Survey(solid, outside, :z)
  image = Section(survey, :z).image(survey, outside)
  column = List.filled_by(9, row => image.bytes.be32((row * 5 + 2) * 3).map(bytes => bytes >> 8))
  expect column[..2] == [Paint.water.hex, Paint.loose.hex]
  expect column[3] == heat_colors[3]
  expect column[5..] == [Paint.glass.hex, Paint.sealed.hex, Paint.glass.hex, Paint.water.hex]
}
