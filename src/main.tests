// Runs the real main on a simulated machine. The tests that do so are in command/, by subject.
import server/scenarios { CommandResult, run_command, write_file }

// A square tube, whose bore is 4 mm across.
pub const tube = "shape box 8 8 10\nsurface gyroid 40\nwall 100\nhollow 2\ncell 1\n"

pub fn with_tool(scene: fn()) {
  scenarios.run(main, autostart: false, files: [("tube", tube)], scene)
}

pub fn report_of(text: Str) -> Text {
  write_file("design", text)
  run_command("design").stdout
}

pub fn expect_report(text: Str, expected: Str) {
  with_tool(() => {
    write_file("design", text)
    expect run_command("design") == CommandResult { stdout: expected }
    expect run_command("design --stl model") == CommandResult { stdout: expected }
  })
}
