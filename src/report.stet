// Puts the measurements into words.
import ./grid { Axis }
import ./groups { Group }
import ./sample { largest_sound_cell }
import ./scale { Scale }
import ./study { Study }
import ./survey { Survey }

// A line of the report. One with no label adds to the line above it.
pub data Line { label: Text, text: Text }

// How many pockets or loose pieces get a line each.
const listed_count = 3

pub fn lines(study: Study) -> List<Line> {
  scale = study.sample.scale
  survey = study.survey
  grid = survey.kinds.grid
  var report = List<Line>()
  add(edit report, "Grid", [
    "{grid.width} x {grid.depth} x {grid.height} cells of {scale.cell.round_to(6)} mm",
  ])
  add(edit report, "Solid", [scale.amount(survey.kinds.count(kind => kind == :solid))])
  add(edit report, "Open", [survey.kinds.count(kind => kind == :open).with_noun("empty cell")])
  add(edit report, "Sealed", describe_groups(scale, survey.pockets, "pocket"))
  add(edit report, "Loose", describe_groups(scale, survey.loose_pieces, "piece"))
  if survey.chamber is some(chamber) {
    place = scale.place(scale.middle_of(chamber.center))
    add(edit report, "Chamber", [
      "the largest holds a ball of {scale.diameter(chamber.ball)} mm, at {place}",
    ])
  }

  add(edit report, "Route", describe_route(scale, survey, study.design.through))
  sound = largest_sound_cell(study.design)
  if scale.cell > sound {
    add(edit report, "Caution", [
      "these cells are coarse for this design, and may show false holes or pieces",
      "try `cell {scale.rounded_down(sound)}`",
    ])
  }

  report
}

pub fn text(report: [Line]) -> Text {
  report.map(line => "{line.label.pad_end(9)}{line.text}\n").join("")
}

fn add(edit report: List<Line>, label: Str, texts: [Text]) {
  for index, line in texts {
    report.push(Line { label: if index == 0 { label } else { "" }, text: line })
  }
}

fn describe_groups(scale: Scale, groups: [Group], noun: Str) -> List<Text> {
  if groups.is_empty() { return ["no {noun}s"] }
  total = groups.sum(group => group.cell_count)
  var texts: List<Text> = ["{groups.size.with_noun(noun)}, {scale.amount(total)}"]
  for group in groups.first_items(listed_count) {
    texts.push(
      "- {scale.amount(group.cell_count)}, around {scale.place(scale.point(group.middle))}"
    )
  }

  if groups.size > listed_count {
    texts.push("- and {(groups.size - listed_count).with_commas()} more")
  }

  texts
}

pub table crossing(axis: Axis) -> Str {
  :x => "from left to right"
  :y => "from front to back"
  :z => "from bottom to top"
}

fn describe_route(scale: Scale, survey: Survey, axis: Axis) -> List<Text> {
  route = survey.route else return ["no ball can pass {crossing(axis)}"]
  var texts: List<Text> = [
    "a ball of {scale.diameter(route.ball)} mm passes {crossing(axis)}, by way of {route.cells.size.with_noun("cell")}",
    "the narrowest doorway is at {scale.place(scale.middle_of(route.doorway_cell()))}",
  ]

  if survey.is_stopped_by_fence(route) {
    texts.push("there it's the outer shape that stops a larger ball, and not the walls alone")
  }

  texts
}

// Lists the route's cells as CSV, each with the diameter of the largest ball that clears the walls.
pub fn route_table(study: Study) -> Text {
  scale = study.sample.scale
  survey = study.survey
  var table = "x,y,z,clearance\n"
  route = survey.route else return table
  for cell in route.cells {
    table.add(
      "{scale.coordinates(scale.middle_of(cell), ",")},{scale.diameter(survey.clearance.at(cell))}\n"
    )
  }

  table
}
