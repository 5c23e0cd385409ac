// The route of a whole design, against one that's fenced as README.md says.
import ./clearance
import ./design { parse }
import ./grid { Axis, Volume }
import ./route

type Width = Int where 5 <= it <= 9
type Height = Int where 10 <= it <= 40

// The height of a base or a rim, in quarters of a cell. With 0 there's none.
type BandQuarters = Int where 0 <= it <= 18

data Print { width: Width, height: Height, base: BandQuarters, rim: BandQuarters }

// Tries each kind of shape, full or hollow, on cells of 1 mm.
fn Print.study(self, axis: Axis) -> Study {
  shape = each("box {@width} 6", "cylinder {@width}", "vase 5 {@width + 2} 6", "dome {@width}")
  lattice = each("wall 1", "wall 1\nhollow 1.5")
  var text = "shape {shape} {@height}\nsurface gyroid 11\n{lattice}\ncell 1\nthrough {axis.name}"
  if @base > 0 { text.add("\nbase {F64(@base) / 4.0}") }
  if @rim > 0 { text.add("\nrim {F64(@rim) / 4.0}") }
  Study(parse(text))
}

fn Print.is_in_band(self, layer: Int) -> Bool {
  middle = 4 * layer - 2
  0 < middle < @base or 0 < 4 * @height - middle < @rim
}

test "the route is the widest that keeps inside at the base and the rim, but only along z" (
  print: Print,
) {
  axis = each(Axis.all)
  study = print.study(axis)
  solid = study.cleaned.solid
  side = solid.grid.side(axis)
  blocked = Volume.filled_by(solid.grid, cell => {
    is_near_end = 10 * min(cell.along(axis), side - 1 - cell.along(axis)) < side
    is_free = is_near_end and not (axis == :z and print.is_in_band(cell.z))
    solid.at(cell) or (study.sample.outside.at(cell) and not is_free)
  })

  expect study.survey.route == route.widest(clearance.measure(blocked), axis)
}

test "nothing passes a floor or a lid from bottom to top" (print: Print) {
  thickness = max(print.base, 3)
  closed = each(Print { ..print, base: thickness }, Print { ..print, base: 0, rim: thickness })
  study = closed.study(:z)
  if closed.base > 0 or study.design.hollow is none { expect study.survey.route is none }
}
