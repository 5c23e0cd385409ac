// The command: reads a design, prints its measurements and saves what was asked for.
import cli
import error
import file_details
import io
import system
import ./design { Design, DesignError }
import ./drawn { DrawnField }
import ./model { Model }
import ./render { render }
import ./report
import ./sheet { sheet }
import ./stl
import ./study { Study }
import ./view { Cut, View }

type Turn = F64 where -360.0 <= it <= 360.0
type Tilt = F64 where -90.0 <= it <= 90.0
type Pixels = Int where 1 <= it <= 16_384

// Measures a spongelike lattice, finds the largest ball that can travel through it, and draws it.
data Options {
  design: cli.File,
  svg: cli.File?,      // save a sheet of views, with the measurements
  ppm: cli.File?,      // save a lit cutaway view
  route: cli.File?,    // save the route's cells as CSV
  stl: cli.File?,      // save the whole print as a binary STL, in millimeters
  cut: Cut = :wedge,   // what to cut away from the view
  turn: Turn?,         // look from this far counterclockwise from the front, and not at the doorway
  tilt: Tilt = 22.0,   // look from this far above the horizon
  size: Pixels = 800,  // the view's width and height
}

Options is cli.Cli {
  design as "DESIGN",
  svg as "--svg FILE",
  ppm as "--ppm FILE",
  route as "--route FILE",
  stl as "--stl FILE",
  cut as "--cut",
  turn as "--turn DEGREES",
  tilt as "--tilt DEGREES",
  size as "--size PIXELS"
}

fn run(options: Options) {
  // No option comes between the design's text and its study.
  claim before design.parse(text) {
    any io.read_text(_) returned found { found == text }
  }

  claim before publish(plan, _) {
    any design.parse(_) returned parsed { identical(parsed, plan) }
  }

  claim if succeeds { publish returned _ }

  source = options.design.path()
  outputs = [options.svg, options.ppm, options.route, options.stl]
  protect(source, outputs.filter_map(file => file?.path()))

  publish(design.parse(io.read_text(source)), options)
}

fn publish(plan: Design, options: Options) {
  // Whatever the view, the report is that of the design alone, and the pictures and the model show
  // the same study.
  claim before io.write_stdout(printed) { printed == report.text(report.lines(Study(plan))) }
  claim if succeeds { io.write_stdout returned _ }
  claim never uses Stdout except [io.write_stdout, save]
  claim before sheet(shown, _, _, _) { identical(shown, Study(plan)) }
  claim before sheet(_, shown, _, _) { identical(shown, DrawnField.of(Study(plan))) }
  claim before report.route_table(listed) { identical(listed, Study(plan)) }
  claim before render(shown, _, _, _) { identical(shown, DrawnField.of(Study(plan))) }
  claim before render(_, shown, _, _) { identical(shown, Study(plan).survey) }
  claim before Model.of(modeled) { identical(modeled, Study(plan)) }

  study = Study(plan)
  io.write_stdout(report.text(report.lines(study)))
  var saved = List<Path>()
  if options.route is some(file) {
    save(file.path(), edit saved, add => add(report.route_table(study)))
  }

  if options.svg is not none or options.ppm is not none {
    field = DrawnField.of(study)
    view = View { cut: options.cut, turn: options.turn, tilt: options.tilt }
    if options.svg is some(file) {
      page = sheet(study, field, view, options.size)
      save(file.path(), edit saved, add => add(page))
    }

    if options.ppm is some(file) {
      picture = render(field, study.survey, view, options.size)
      save(file.path(), edit saved, add => add(picture.ppm()))
    }
  }

  if options.stl is some(file) {
    model = Model.of(study)
    save(file.path(), edit saved, add => stl.write(model, add))
  }
}

const shared_file_message = "two outputs name one file"

// Refuses outputs that would replace the design, or each other.
fn protect(source: Path, outputs: [Path]) {
  for at, output in outputs {
    if io.is_same_file(output, source) { fail error.other("an output would overwrite the design") }

    // A save would follow such a link, but the comparison below wouldn't.
    stat = io.stat(output)
    is_link = file_details.metadata(output, follow: false)?.kind == :link
    if is_link and stat is none { fail error.other("an output is a link to nothing") }

    // A pipe or a device can take several, one after the other.
    if stat is some(found) and found.kind != :file { continue }
    for earlier in outputs[..at] {
      // Unlike `is_same_file`, this works for a file that isn't there yet.
      if io.is_within(output, earlier) and io.is_within(earlier, output) {
        fail error.other(shared_file_message)
      }
    }
  }
}

// Saves an output, unless it would replace one of the files that this run has `saved`. Some names,
// as on a disk that ignores case, can only be seen to share a file once it's there.
fn save<E>(
  path: Path,
  edit saved: List<Path>,
  fill: fn(fn([u8]) fails io.Error) fails E | io.Error,
) {
  for earlier in saved {
    if io.is_same_file(path, earlier) { fail error.other(shared_file_message) }
  }

  io.save_or_print(path, fill)
  if io.stat(path) is some(found) and found.kind == :file { saved.push(path) }
}

fn main() -> u8 {
  options = cli.read<Options>("sponge") catch e { return cli.report(e) }
  run(options) catch e {
    return match e {
      DesignError(mistake) => io.report(1, "sponge: {system.unquoted_line(mistake.text())}")
      else => io.report(2, "sponge: {e}")
    }
  }

  0
}
