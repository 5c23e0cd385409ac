// When the sampled cells may not be true to their design, and what the report then says.
import ./design { Design, least_length }
import ./sample { grid_for }
import ./scale { Scale }

pub type Caution = coarse_cells(suggestion: Text?) | thick_wall

// The cautions for a design that's sampled at this scale, in the report's order.
pub fn cautions_for(design: Design, scale: Scale) -> List<Caution> {
  var cautions = List<Caution>()
  if is_coarse(design, scale.cell) { cautions.push(:coarse_cells(suggested_cell(design, scale))) }
  if may_swell(design) { cautions.push(:thick_wall) }
  cautions
}

pub fn Caution.describe(self) -> List<Text> {
  match self {
    :coarse_cells(suggestion) => {
      warning = "these cells are coarse for this design, and may show false holes or pieces"
      if suggestion is some(cell) { [warning, "try `cell {cell}`"] } else { [warning] }
    }
    :thick_wall => [
      "a wall is over a quarter of the shortest period",
      "it may come out much too thick, and seal passages",
    ]
  }
}

// Whether a wall is too thick for its estimate to be trusted, and too thin to be meant as a solid.
fn may_swell(design: Design) -> Bool {
  design.written_walls().any(wall => {
    design.waves.any(wave => wall > wave.period / 4.0)
      and design.waves.any(wave => wall < wave.period / 2.0)
  })
}

// The allowance keeps a float's error from faulting the very cell that was suggested.
fn is_coarse(design: Design, cell: F64) -> Bool { cell > largest_sound_cell(design) * (1.0 + 1e-9) }

// The largest cell that would do, as it's to be written, but only if the design can ask for it.
fn suggested_cell(design: Design, scale: Scale) -> Text? {
  sound = largest_sound_cell(design)
  suggestion = Scale { ..scale, cell: sound }.rounded_down(sound)
  cell = suggestion.to_float() else panic("a length is written as a number")
  if cell < least_length or grid_for(design.shape.extent(), cell) is none { return none }
  suggestion
}

// The largest cell that's sure to catch the design's walls and waves, and its other parts.
fn largest_sound_cell(design: Design) -> F64 {
  var cell = F64.infinity()
  for wave in design.waves {
    cell = min(cell, wave.period / (8.0 * wave.surface.frequency * squeeze(design)))
  }

  for wall in design.written_walls() {
    if wall > 0.0 { cell = min(cell, wall / 2.0) }
  }

  if design.hollow is some(depth) { cell = min(cell, depth / 2.0) }

  // These are level, so one layer of cells is enough.
  if design.base is some(height) { cell = min(cell, height) }
  if design.rim is some(height) { cell = min(cell, height) }
  cell
}

// How many times shorter the twist can make a wave. It shears the lattice most at the outside.
fn squeeze(design: Design) -> F64 {
  shear = design.twist.to_radians().abs() * design.shape.reach() / design.shape.extent().z
  (shear + (shear * shear + 4.0).sqrt()) / 2.0
}
