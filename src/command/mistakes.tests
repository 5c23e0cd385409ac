// What the command refuses, and how it then exits.
import server/scenarios { CommandResult, read_file, read_file_bytes, run_command, write_file }
import ../main { tube, with_tool }

test "a mistake in the design exits with 1, and any other with 2" with scenarios {
  with_tool(() => {
    write_file("bad", "rim")
    expect run_command("bad")
      == CommandResult { exit_code: 1, stderr: "sponge: line 1: expected one value\n" }
    expect run_command("x")
      == CommandResult { exit_code: 2, stderr: "sponge: \"x\": no such file or folder\n" }
    expect run_command("tube --route ./tube").exit_code == 2 and read_file("tube") == tube
    expect run_command("tube --ppm tube").exit_code == 2 and read_file("tube") == tube
    expect run_command("tube --svg tube").exit_code == 2 and read_file("tube") == tube
    expect run_command("tube --stl tube").exit_code == 2 and read_file("tube") == tube
    expect run_command("tube --tilt 91").exit_code == 2
    expect run_command("--help").stdout.contains("usage")
  })
}

test "a limit of 0 is a mistake in the design" with scenarios {
  with_tool(() => {
    write_file("design", "shape sphere 20\nsurface gyroid 12\nwall 2\ncell 1\ndrop loose under 0\n")
    expect run_command("design --stl model") == CommandResult {
      exit_code: 1,
      stderr: "sponge: line 5: expected a number from 0.001 to 1000000, but found `0`\n",
    }

    expect read_file_bytes("model") is none
  })
}

test "a limit of 0 for whiskers is a mistake, and so is a second line" with scenarios {
  (lines, complaint) = each(
    ("trim whiskers under 0", "line 5: expected a number from 0.001 to 1000000, but found `0`"),
    ("trim whiskers\ntrim whiskers under 2", "line 6: `trim` is already set"),
  )

  with_tool(() => {
    write_file("design", "shape sphere 20\nsurface gyroid 12\nwall 2\ncell 1\n{lines}\n")
    expect run_command("design") == CommandResult { exit_code: 1, stderr: "sponge: {complaint}\n" }
  })
}

test "a design with no solid cell is a mistake" with scenarios {
  with_tool(() => {
    write_file("design", "shape sphere 20\nsurface gyroid 12 weight 0\nwall 2\ncell 1\n")
    expect run_command("design") == CommandResult {
      exit_code: 1,
      stderr: "sponge: no cell is solid: try a thicker wall or a smaller `cell`\n",
    }
  })
}
