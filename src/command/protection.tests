// No output replaces the design or another output.
import file_details
import io
import server/scenarios { CommandResult, read_file, read_file_bytes, run_command, write_file }
import ../main { tube, with_tool }

test "a model can't replace its design under another name" with scenarios {
  plan = "shape sphere 20\nsurface gyroid 12\nwall 2\ncell 1\n"
  with_tool(() => {
    write_file("design", plan)
    expect run_command("design --stl ./design")
      == CommandResult { exit_code: 2, stderr: "sponge: an output would overwrite the design\n" }
    expect read_file("design") == plan
  })
}

test "two outputs can't share a file" with scenarios {
  with_tool(() => {
    expect run_command("tube --svg out --ppm out --size 2").exit_code == 2
    expect run_command("tube --svg /dev/null --ppm /dev/null --size 2").exit_code == 0
  })
}

test "every output is kept, or the command is refused before it saves any" with scenarios {
  with_tool(() => {
    outputs = [("--svg", "<svg"), ("--ppm", "P6"), ("--route", "x,y,z"), ("--stl", "Through")]
    at = each(0..4)
    (first, second) = (outputs[at], outputs[(at + each(1..4)) % 4])
    before = if each(false, true) { "old" } else { none }
    if before is some(text) { write_file("out", text) }
    name = each("out", "./out", "out2")
    result = run_command("tube --size 2 {first.0} out {second.0} {name}")
    if name == "out2" {
      expect result.exit_code == 0
      expect (read_file_bytes("out") else []).starts_with(first.1)
      expect (read_file_bytes("out2") else []).starts_with(second.1)
    } else {
      expect result == CommandResult { exit_code: 2, stderr: "sponge: two outputs name one file\n" }
      expect read_file("out") == before
    }
  })
}

test "a link to an output that isn't there yet doesn't replace it" with scenarios {
  with_tool(() => {
    file_details.make_symlink("sheet.svg", "link")
    expect run_command("tube --svg sheet.svg --ppm link --size 2")
      == CommandResult { exit_code: 2, stderr: "sponge: an output is a link to nothing\n" }
    expect read_file("sheet.svg") is none
  })
}

test "a file's name with a slash after it isn't called a link" with scenarios {
  with_tool(() => {
    write_file("out", "old")
    result = run_command("tube --route out/")
    expect result.exit_code == 2
      and not result.stderr.contains("link")
      and read_file("out") == "old"
  })
}

// Ways to name an output, each with the file that it leads to, and whether it's a link itself.
table Name     | path: Str    | file: Str | is_link: Bool {
  plain        | "a"          | "a"       | false
  roundabout   | "sub/../a"   | "a"       | false
  by_folder    | "alias/../a" | "a"       | false
  link         | "to_a"       | "a"       | true
  link_to_link | "to_to_a"    | "a"       | true
  link_upward  | "sub/to_a"   | "a"       | true
  second       | "sub/b"      | "sub/b"   | false
  in_alias     | "alias/b"    | "sub/b"   | false
  link_down    | "to_b"       | "sub/b"   | true
  third        | "c"          | "c"       | false
  to_design    | "to_tube"    | "tube"    | true
}

fn make_links() {
  io.make_folders("sub")
  file_details.make_symlink("sub", "alias")
  file_details.make_symlink("a", "to_a")
  file_details.make_symlink("to_a", "to_to_a")
  file_details.make_symlink("../a", "sub/to_a")
  file_details.make_symlink("alias/b", "to_b")
  file_details.make_symlink("tube", "to_tube")
}

test "through any links, each output gets a file of its own, or none is saved" (
  names: [Name?; 4],
  are_there: Bool,
) with scenarios {
  with_tool(() => {
    make_links()
    files = ["a", "sub/b", "c"]
    if are_there {
      for file in files { write_file(file, "old") }
    }

    var command = "tube --size 2", taken = Set.of(["tube"]), is_safe = true
    for at, option in ["--route", "--svg", "--ppm", "--stl"] {
      name = names[at] else continue
      command.add(" {option} {name.path}")
      if not taken.add(name.file) or (name.is_link and not are_there) { is_safe = false }
    }

    expect run_command(command).exit_code == if is_safe { 0 } else { 2 }
    expect read_file("tube") == tube
    for file in files {
      if is_safe and names.find_where(name => name?.file == file) is some(at) {
        expect (read_file_bytes(file) else []).starts_with(["x,y,z", "<svg", "P6", "Through"][at])
      } else {
        expect read_file(file) == if are_there { "old" } else { none }
      }
    }
  })
}

test "on a disk that ignores case, no output replaces another or the design" with scenarios {
  with_tool(() => {
    scenarios.main_host().edit_disk(disk => { disk.ignores_case = true })
    is_there = each(false, true)
    if is_there { write_file("out", "old") }
    (first, second, start) = each(
      ("--route", "--svg", "x,y,z"),
      ("--route", "--ppm", "x,y,z"),
      ("--svg", "--ppm", "<svg"),
      ("--ppm", "--stl", "P6"),
    )
    result = run_command("tube --size 2 {first} out {second} OUT")
    expect (result.exit_code, result.stderr) == (2, "sponge: two outputs name one file\n")
    expect (read_file_bytes("out") else []).starts_with(if is_there { "old" } else { start })
    expect run_command("tube --size 2 {second} TUBE").exit_code == 2 and read_file("tube") == tube
  })
}
