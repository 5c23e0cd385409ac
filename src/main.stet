// The command: reads a design, prints its measurements and saves what was asked for.
import cli
import error
import io
import system
import ./design { DesignError }
import ./report
import ./sample { Sample }
import ./survey { Survey }

// Measures a spongelike lattice, and finds the largest ball that can travel through it.
data Options {
  design: cli.File,
  route: cli.File?,  // save the route's cells as CSV
}

Options is cli.Cli { design as "DESIGN", route as "--route FILE" }

fn run(options: Options) {
  if options.route is some(file) and io.is_same_file(file.path(), options.design.path()) {
    fail error.other("--route would overwrite the design")
  }

  plan = design.parse(io.read_text(options.design.path()))
  sample = Sample(plan)
  survey = Survey(sample.solid(), sample.outside, plan.through)
  io.write_stdout(report.text(report.lines(plan, sample.scale, survey)))
  if options.route is some(file) {
    io.save_or_print(file.path(), add => add(report.route_table(sample.scale, survey)))
  }
}

fn main() -> u8 {
  options = cli.read<Options>("sponge") catch e { return cli.report(e) }
  run(options) catch e {
    return match e {
      DesignError(mistake) => io.report(1, "sponge: {system.unquoted_line(mistake.text())}")
      else => io.report(2, "sponge: {e}")
    }
  }

  0
}
