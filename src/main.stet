// The command: reads a design, prints its measurements and saves what was asked for.
import cli
import error
import io
import system
import ./design { DesignError }
import ./render { render }
import ./report
import ./sample { Sample }
import ./sheet { sheet }
import ./survey { Survey }
import ./view { Cut, View }

type Turn = F64 where -360.0 <= it <= 360.0
type Tilt = F64 where -90.0 <= it <= 90.0
type Pixels = Int where 1 <= it <= 16_384

// Measures a spongelike lattice, finds the largest ball that can travel through it, and draws it.
data Options {
  design: cli.File,
  svg: cli.File?,      // save a sheet of views, with the measurements
  ppm: cli.File?,      // save a lit cutaway view
  route: cli.File?,    // save the route's cells as CSV
  cut: Cut = :wedge,   // what to cut away from the view
  turn: Turn?,         // look from this far counterclockwise from the front, and not at the doorway
  tilt: Tilt = 22.0,   // look from this far above the horizon
  size: Pixels = 800,  // the view's width and height
}

Options is cli.Cli {
  design as "DESIGN",
  svg as "--svg FILE",
  ppm as "--ppm FILE",
  route as "--route FILE",
  cut as "--cut",
  turn as "--turn DEGREES",
  tilt as "--tilt DEGREES",
  size as "--size PIXELS"
}

fn run(options: Options) {
  source = options.design.path()
  protect(source, options.svg?.path())
  protect(source, options.ppm?.path())
  protect(source, options.route?.path())

  plan = design.parse(io.read_text(source))
  sample = Sample(plan)
  survey = Survey(sample.solid(), sample.outside, plan.through)
  io.write_stdout(report.text(report.lines(plan, sample.scale, survey)))

  view = View { cut: options.cut, turn: options.turn, tilt: options.tilt }
  if options.route is some(file) { save(file.path(), report.route_table(sample.scale, survey)) }
  if options.svg is some(file) {
    save(file.path(), sheet(plan, sample, survey, view, options.size))
  }

  if options.ppm is some(file) {
    save(file.path(), render(sample.field, survey, view, options.size).ppm())
  }
}

fn protect(source: Path, output: Path?) {
  if output is some(path) and io.is_same_file(path, source) {
    fail error.other("an output would overwrite the design")
  }
}

fn save(path: Path, contents: [u8]) { io.save_or_print(path, add => add(contents)) }

fn main() -> u8 {
  options = cli.read<Options>("sponge") catch e { return cli.report(e) }
  run(options) catch e {
    return match e {
      DesignError(mistake) => io.report(1, "sponge: {system.unquoted_line(mistake.text())}")
      else => io.report(2, "sponge: {e}")
    }
  }

  0
}
