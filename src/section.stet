// A flat slice through the doorway, with a pixel for each cell, colored by its clearance.
import shading { Rgb, Vec2, Vec3, srgb, vec2 }
import ./clearance { BallSize, diameter_in_cells }
import ./grid { Axis, Cell, Volume }
import ./image { Image }
import ./palette { Paint }
import ./survey { Survey }

// An upright plane that the route's axis lies in. `across` runs from left to right in its picture,
// and it passes through the cell `through`.
pub data Section { across: Axis, through: Cell }

pub fn Section.new(survey: Survey, route_axis: Axis) -> Section {
  grid = survey.kinds.grid
  middle = Cell { x: grid.width / 2, y: grid.depth / 2, z: grid.height / 2 }
  Section {
    across: if route_axis == :y { :y } else { :x },
    through: survey.route.map(route => route.doorway_cell()) else middle,
  }
}

// Where a position on the grid is in the image, in pixels.
pub fn Section.project(self, image: Image, position: Vec3) -> Vec2 {
  vec2(position.component(Int(@across)) + 0.5, F32(image.height) - position.z - 0.5)
}

// The colors of clearance, from none up to that of the largest chamber.
pub const heat_colors: [u32; 4] = [0x0d2440, 0x17589c, 0x2fa8cf, 0xa8ecf2]

fn heat(share: F64) -> Rgb {
  position = F32(share) * F32(heat_colors.size - 1)
  at = position.to_int_clamped(0, heat_colors.size - 2)
  srgb(heat_colors[at]).mix(srgb(heat_colors[at + 1]), min(position - F32(at), 1.0))
}

// The clearance that gets the last color, as does any that's greater.
pub fn hottest(survey: Survey) -> BallSize { survey.chamber?.ball else 1 }

pub fn Section.image(self, survey: Survey, outside: Volume<Bool>) -> Image {
  grid = survey.kinds.grid
  Image.from_rows(grid.side(@across), grid.height, row => {
    List.filled_by(grid.side(@across), column => {
      cell = @through.moved_to(@across, column).moved_to(:z, grid.height - 1 - row)
      if outside.at(cell) { Paint.water.color() } else { color_of(survey, cell) }
    })
  })
}

fn color_of(survey: Survey, cell: Cell) -> Rgb {
  match survey.kinds.at(cell) {
    :solid => if survey.is_loose.at(cell) { Paint.loose.color() } else { Paint.glass.color() }
    :sealed => Paint.sealed.color()
    :open => heat(diameter_in_cells(survey.clearance.at(cell)) / diameter_in_cells(hottest(survey)))
  }
}
