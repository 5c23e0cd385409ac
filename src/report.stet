// Puts the measurements into words.
import ./air { Kind }
import ./caution { Caution, cautions_for }
import ./design { Design }
import ./grid { Axis }
import ./groups { Group }
import ./scale { Scale }
import ./study { Study }
import ./survey { Chamber, Survey }

// A line of the report. One with no label adds to the line above it.
pub data Line { label: Text, text: Text }

// How many pockets, pieces or whiskers get a line each.
const listed_count = 3

// Whether `texts` are the report's lines from `start` on, and the first of them has the label.
pub spec fn is_entry_at(report: [Line], start: Int, label: [u8], texts: [Text]) -> Bool {
  0 <= start <= report.size - texts.size and every i in 0..texts.size {
    report[start + i].text == texts[i]
      and report[start + i].label == if i == 0 { label } else { "" }
  }
}

pub spec fn has_entry(report: [Line], label: [u8], texts: [Text]) -> Bool {
  opaque

  any start in 0..=report.size { is_entry_at(report, start, label, texts) }
}

pub spec fn count_of(survey: Survey, kind: Kind) -> Int {
  survey.kinds.grid.cells().count(cell => survey.kinds.at(cell) == kind)
}

pub fn lines(study: Study) -> List<Line> {
  claim if study.design.drop is not none {
    has_entry(
      result,
      "Dropped",
      describe_groups(study.sample.scale, study.cleaned.dropped, "piece"),
    )
  }

  claim if study.design.trim is not none {
    has_entry(
      result,
      "Trimmed",
      describe_groups(study.sample.scale, study.cleaned.trimmed, "whisker"),
    )
  }

  claim if study.design.fill is not none {
    has_entry(result, "Filled", describe_groups(study.sample.scale, study.cleaned.filled, "pocket"))
  }

  claim has_entry(result, "Solid", [study.sample.scale.amount(count_of(study.survey, :solid))])
  claim has_entry(result, "Open", [count_of(study.survey, :open).with_noun("empty cell")])
  claim has_entry(
    result,
    "Sealed",
    describe_groups(study.sample.scale, study.survey.pockets, "pocket"),
  )
  claim has_entry(
    result,
    "Loose",
    describe_groups(study.sample.scale, study.survey.loose_pieces, "piece"),
  )
  claim has_entry(result, "Route", describe_route(study.sample.scale, study.survey, study.design))

  claim if study.survey.chamber is some(chamber) {
    has_entry(result, "Chamber", [describe_chamber(study.sample.scale, chamber)])
  }

  scale = study.sample.scale
  survey = study.survey
  grid = survey.kinds.grid
  var report = List<Line>()
  add(edit report, "Grid", [
    "{grid.width} x {grid.depth} x {grid.height} cells of {scale.cell.round_to(6)} mm",
  ])
  if study.design.drop is not none {
    add(edit report, "Dropped", describe_groups(scale, study.cleaned.dropped, "piece"))
  }

  if study.design.trim is not none {
    add(edit report, "Trimmed", describe_groups(scale, study.cleaned.trimmed, "whisker"))
  }

  if study.design.fill is not none {
    add(edit report, "Filled", describe_groups(scale, study.cleaned.filled, "pocket"))
  }

  add(edit report, "Solid", [scale.amount(survey.kinds.count(kind => kind == :solid))])
  add(edit report, "Open", [survey.kinds.count(kind => kind == :open).with_noun("empty cell")])

  // The prover is slow to match these counts with those of the claims, once more lines follow.
  prove has_entry(report, "Solid", [scale.amount(count_of(survey, :solid))])
  prove has_entry(report, "Open", [count_of(survey, :open).with_noun("empty cell")])
  add(edit report, "Sealed", describe_groups(scale, survey.pockets, "pocket"))
  add(edit report, "Loose", describe_groups(scale, survey.loose_pieces, "piece"))
  if survey.chamber is some(chamber) {
    add(edit report, "Chamber", [describe_chamber(scale, chamber)])
  }

  add(edit report, "Route", describe_route(scale, survey, study.design))
  add_cautions(edit report, cautions_for(study.design, scale))
  report
}

pub fn text(report: [Line]) -> Text {
  report.map(line => "{line.label.pad_end(9)}{line.text}\n").join("")
}

fn add(edit report: List<Line>, label: Str, texts: [Text]) {
  claim (old report).is_prefix_of(report) and has_entry(report, label, texts)

  for index, line in texts {
    report.push(Line { label: if index == 0 { label } else { "" }, text: line })
  }

  prove is_entry_at(report, (old report).size, label, texts)
}

fn add_cautions(edit report: List<Line>, cautions: [Caution]) {
  claim (old report).is_prefix_of(report)

  for caution in cautions { add(edit report, "Caution", caution.describe()) }
}

proof fn keeps_entry(report: [Line], longer: [Line], label: [u8], texts: [Text]) {
  require has_entry(report, label, texts), report.is_prefix_of(longer)

  about has_entry(report, label, texts), report.is_prefix_of(longer)
  claim has_entry(longer, label, texts)
}

fn describe_groups(scale: Scale, groups: [Group], noun: Str) -> List<Text> {
  claim result.size == 1 + min(groups.size, 4)
  claim result[0]
    == if groups.is_empty() {
      "no {noun}s"
    } else {
      "{groups.size.with_noun(noun)}, {scale.amount(groups.sum(group => group.cell_count))}"
    }

  claim every i in 0..min(groups.size, 3) {
    result[1 + i]
      == "- {scale.amount(groups[i].cell_count)}, around {scale.place(scale.point(groups[i].middle))}"
  }

  claim if groups.size > 3 { result[4] == "- and {(groups.size - 3).with_commas()} more" }

  if groups.is_empty() { return ["no {noun}s"] }
  total = groups.sum(group => group.cell_count)
  var texts: List<Text> = ["{groups.size.with_noun(noun)}, {scale.amount(total)}"]
  for group in groups.first_items(listed_count) {
    texts.push(
      "- {scale.amount(group.cell_count)}, around {scale.place(scale.point(group.middle))}"
    )
  }

  if groups.size > listed_count {
    texts.push("- and {(groups.size - listed_count).with_commas()} more")
  }

  texts
}

fn describe_chamber(scale: Scale, chamber: Chamber) -> Text {
  place = scale.place(scale.middle_of(chamber.center))
  "the largest holds a ball of {scale.diameter(chamber.ball)} mm, at {place}"
}

pub table crossing(axis: Axis) -> Str {
  :x => "from left to right"
  :y => "from front to back"
  :z => "from bottom to top"
}

const sideways_advice = "it can't go around a base or a rim, so try `through x`"

fn describe_route(scale: Scale, survey: Survey, design: Design) -> List<Text> {
  claim match survey.route {
    some(route) => result.size >= 2
      and result[0]
        == "a ball of {scale.diameter(route.ball)} mm passes {crossing(design.through)}, by way of {route.cells.size.with_noun("cell")}"
      and result[1]
        == "the narrowest doorway is at {scale.place(scale.middle_of(route.cells[route.doorway]))}"
    none if design.through == :z and (design.base is not none or design.rim is not none) =>
      result == ["no ball can pass from bottom to top", sideways_advice]
    none => result == ["no ball can pass {crossing(design.through)}"]
  }

  route = survey.route else {
    blocked = "no ball can pass {crossing(design.through)}"
    has_band = design.base is not none or design.rim is not none
    return if design.through == :z and has_band { [blocked, sideways_advice] } else { [blocked] }
  }

  var texts: List<Text> = [
    "a ball of {scale.diameter(route.ball)} mm passes {crossing(design.through)}, by way of {route.cells.size.with_noun("cell")}",
    "the narrowest doorway is at {scale.place(scale.middle_of(route.doorway_cell()))}",
  ]

  match survey.limit {
    some(:fence) =>
      texts.push("there it's the outer shape that stops a larger ball, and not the walls alone")
    some(:edge) =>
      texts.push("there it goes around the outside, and the edge of the grid stops a larger ball")
    some(:walls) | none => {}
  }

  texts
}

// Lists the route's cells as CSV, each with the diameter of the largest ball that clears the walls.
pub fn route_table(study: Study) -> Text {
  scale = study.sample.scale
  survey = study.survey
  var table = "x,y,z,clearance\n"
  route = survey.route else return table
  for cell in route.cells {
    table.add(
      "{scale.coordinates(scale.middle_of(cell), ",")},{scale.diameter(survey.clearance.at(cell))}\n"
    )
  }

  table
}
