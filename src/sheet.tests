import ./design { parse }
import ./view { Cut }

// Its grid is 16 x 14 x 12 cells, so that no two axes can be mistaken.
fn lattice_study(axis: Axis) -> Study {
  Study(parse("shape box 14 12 10\ncell 1\nsurface gyroid 13\nwall 2\nthrough {axis.name}"))
}

fn sheet_of(study: Study, view: View, pixels: Size) -> Text {
  sheet(study, DrawnField.of(study), view, pixels)
}

// The x, y and radius of each green circle, apart from the legend's.
fn green_circles(svg: Str) -> List<List<F64>> {
  svg.lines()
    .filter(line => line.starts_with("<circle cx=\"") and line.contains(Paint.doorway.css()))
    .map(line => line.split('"').filter_map(word => word.to_float()))
}

fn agree_to_a_hundredth(found: [F64], expected: [F64]) -> Bool {
  found.size == expected.size and every i in 0..found.size { (found[i] - expected[i]).abs() < 0.01 }
}

test "the slice and the chart both mark the doorway" {
  axis = each(Axis.all)
  study = lattice_study(axis)
  route = study.survey.route else panic("a gyroid has channels")
  doorway = route.cells[route.doorway]
  expect 0 < route.doorway < route.cells.size - 1
  expect Section(study.survey, axis).through == doorway

  [in_slice, on_chart] = green_circles(sheet_of(study, View {}, 2)) else panic("each has a circle")
  (column, columns) = if axis == :y { (doorway.y, 14) } else { (doorway.x, 16) }
  zoom = min(352.0 / F64(columns), 296.0 / 12.0)
  expect agree_to_a_hundredth(in_slice, [
    1000.0 + (F64(column) + 0.5 - F64(columns) / 2.0) * zoom,
    600.0 - (F64(doorway.z) + 0.5 - 6.0) * zoom,
    F64(route.ball).sqrt() / 2.0 * zoom,
  ])
  expect agree_to_a_hundredth(on_chart[..1], [
    824.0 + 352.0 * F64(route.doorway) / F64(route.cells.size - 1),
  ])
}

test "the large picture is the view that was asked for, and the small one is uncut" {
  study = lattice_study(:z)
  view = View { cut: :half, turn: 40.0, tilt: 10.0 }
  svg = sheet_of(study, view, 12)
  large = render(DrawnField.of(study), study.survey, view, 12)
  small = render(DrawnField.of(study), study.survey, View { ..view, cut: :off }, 6)
  expect svg.contains(picture(large, main_panel).text())
  expect svg.contains(picture(small, other_panel).text())
}

test "neither picture shows a wall of 0" {
  study = Study(parse("shape box 9 9 9\ncell 1\nsurface gyroid 7\nwall 3 0 0 along z"))
  svg = sheet_of(study, View {}, 24)
  (cut, pixels, panel) = each((Cut.wedge, 24, main_panel), (Cut.off, 12, other_panel))
  expect svg.contains(
    picture(render(DrawnField.of(study), study.survey, View { cut }, pixels), panel).text()
  )
}

// The left, top, right and bottom of what shows of the slice's green disc.
fn disc_bounds(svg: Str) -> [F64; 4] {
  [x, y, radius] = green_circles(svg)[0] else panic("a circle has three numbers")
  frame: List<F64> = match svg.cut_text(" clip-path=\"url(#").1 {
    some(rest) => {
      clip = svg.cut_text("<clipPath id=\"{rest.cut(')').0}\">").1 else panic("it's defined")
      clip.cut('>').0.split('"').filter_map(word => word.to_float())
    }
    none => [-1e9, -1e9, 2e9, 2e9]
  }

  [left, top, width, height] = frame else panic("a rectangle has four")
  [
    max(x - radius, left),
    max(y - radius, top),
    min(x + radius, left + width),
    min(y + radius, top + height),
  ]
}

test "the ball in a wide tube stays off the slice's key" {
  study = Study(parse("shape cylinder 40 40\nsurface gyroid 15\nwall 20\nhollow 3\ncell 1"))
  expect disc_bounds(sheet_of(study, View {}, 2))[3] < 766.0
}

type BoxSide = Int where 3 <= it <= 24

test "any ball shows at its true size all over the map, and touches no label or other figure" (
  breadth: BoxSide,
  height: BoxSide,
) {
  lattice = each(
    "wall 9\nhollow 1",
    "wall 0\nbase 1\nthrough x",
    "wall 0\nrim 1\nthrough y",
    "wall 0\nhollow 1\nrim 1\nthrough z",
  )
  study =
    Study(parse("shape box {breadth} {breadth} {height}\ncell 1\nsurface gyroid 4\n{lattice}"))
  route = study.survey.route else panic("nothing is in the way")
  svg = sheet_of(study, View {}, 2)
  [left, top, right, bottom] = disc_bounds(svg)
  expect 800.0 < left and right <= 1200.0 and 400.0 < top and bottom < 800.0

  // No letter rises more than 12 above its line, or falls more than 4 below it.
  for tag in svg.replace("'", "\"").split_text("<text ").list()[1..] {
    [x, y, ..] = tag.cut('>').0.split('"').filter_map(word => word.to_float())
      else panic("a label has a place")
    expect x < 800.0 or y + 4.0 < top or bottom < y - 12.0
  }

  [x, y, radius] = green_circles(svg)[0] else panic("a circle has three numbers")
  zoom = min(352.0 / F64(breadth + 2), 296.0 / F64(height + 2))
  (across, up) = (F64(breadth + 2) * zoom / 2.0, F64(height + 2) * zoom / 2.0)
  expect agree_to_a_hundredth([radius], [F64(route.ball).sqrt() / 2.0 * zoom])
  expect left <= max(x - radius, 1000.0 - across) and right >= min(x + radius, 1000.0 + across)
  expect top <= max(y - radius, 600.0 - up) and bottom >= min(y + radius, 600.0 + up)
}
