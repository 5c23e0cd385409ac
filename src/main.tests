// These tests run the real main on a simulated machine.
import file_details
import server/scenarios { CommandResult, read_file, read_file_bytes, run_command, write_file }
import ./surface { Surface }

// A square tube, whose bore is 4 mm across.
const tube = "shape box 8 8 10\nsurface gyroid 40\nwall 100\nhollow 2\ncell 1\n"

fn with_tool(scene: fn()) {
  scenarios.run(main, autostart: false, files: [("tube", tube)], scene)
}

fn report_of(text: Str) -> Text {
  write_file("design", text)
  run_command("design").stdout
}

test "the report on a tube" with scenarios {
  expected = """
    Grid     10 x 10 x 12 cells of 1 mm
    Solid    480.00 mm³ in 480 cells
    Open     720 empty cells
    Sealed   no pockets
    Loose    no pieces
    Chamber  the largest holds a ball of 3.00 mm, at (-0.50, -0.50, 1.50)
    Route    a ball of 3.00 mm passes from bottom to top, by way of 12 cells
             the narrowest doorway is at (-0.50, -0.50, 0.50)

    """
  with_tool(() => {
    expect run_command("tube") == CommandResult { stdout: expected }
  })
}

test "the report on blocked routes, pockets, loose pieces and coarse cells" with scenarios {
  with_tool(() => {
    expect report_of(tube + "base 1\nthrough z").contains("no ball can pass from bottom to top")
    expect report_of(tube + "through y").contains("no ball can pass from front to back")
    expect report_of("shape sphere 7\nsurface gyroid 40\nwall 100\nhollow 3\ncell 1").contains(
      "Sealed   1 pocket, 1.00 mm³ in 1 cell\n         - 1.00 mm³ in 1 cell, around (0.00, 0.00, 3.50)"
    )

    bare = tube.replace("wall 100", "wall 0")
    expect report_of(bare + "base 1\nrim 1").contains("Loose    1 piece, 48.00 mm³ in 48 cells")
    tall = bare.replace("8 8 10", "8 8 20")
    expect report_of(tall + "base 1\nthrough x").contains("it's the outer shape that stops")
    expect report_of(tube.replace("wall 100", "wall 1.5")).contains("try `cell 0.75`")
  })
}

fn expect_report(text: Str, expected: Str) {
  with_tool(() => {
    write_file("design", text)
    expect run_command("design") == CommandResult { stdout: expected }
    expect run_command("design --stl model") == CommandResult { stdout: expected }
  })
}

test "a floor blocks the way from bottom to top, and the report says what to try" with scenarios {
  expected = """
    Grid     42 x 42 x 42 cells of 1 mm
    Solid    22.82 cm³ in 22,816 cells
    Open     51,272 empty cells
    Sealed   no pockets
    Loose    1 piece, 1.00 mm³ in 1 cell
             - 1.00 mm³ in 1 cell, around (19.50, 19.50, 39.50)
    Chamber  the largest holds a ball of 5.91 mm, at (-12.50, -10.50, 5.50)
    Route    no ball can pass from bottom to top
             it can't go around a base or a rim, so try `through x`

    """
  expect_report(
    "shape box 40 40 40\nsurface gyroid 20\nwall 2\nbase 2\ncell 1\nthrough z",
    expected,
  )
}

test "so does a lid" with scenarios {
  expected = """
    Grid     32 x 32 x 42 cells of 1 mm
    Solid    10.23 cm³ in 10,235 cells
    Open     32,773 empty cells
    Sealed   no pockets
    Loose    no pieces
    Chamber  the largest holds a ball of 5.91 mm, at (-2.50, -10.50, 4.50)
    Route    no ball can pass from bottom to top
             it can't go around a base or a rim, so try `through x`

    """
  expect_report(
    "shape cylinder 30 40\nsurface gyroid 20\nwall 2\nrim 2\ncell 1\nthrough z",
    expected,
  )
}

test "an open rim is passed only through its mouth" with scenarios {
  expected = """
    Grid     33 x 33 x 62 cells of 1 mm
    Solid    9.95 cm³ in 9,954 cells
    Open     57,564 empty cells
    Sealed   no pockets
    Loose    no pieces
    Chamber  the largest holds a ball of 9.94 mm, at (4.00, 2.00, 5.50)
    Route    a ball of 3.00 mm passes from bottom to top, by way of 62 cells
             the narrowest doorway is at (0.00, 0.00, 58.50)

    """
  expect_report(
    "shape cylinder 31 60\nsurface gyroid 30\nwall 2\nhollow 14\nrim 1\ncell 1\nthrough z",
    expected,
  )
}

test "a base that holds no layer's middle stops nothing" with scenarios {
  expected = """
    Grid     23 x 23 x 22 cells of 1 mm
    Solid    1.94 cm³ in 1,940 cells
    Open     9,698 empty cells
    Sealed   no pockets
    Loose    1 piece, 1.00 mm³ in 1 cell
             - 1.00 mm³ in 1 cell, around (5.00, -9.00, 0.50)
    Chamber  the largest holds a ball of 10.29 mm, at (0.00, 0.00, 7.50)
    Route    a ball of 9.89 mm passes from bottom to top, by way of 22 cells
             the narrowest doorway is at (0.00, 0.00, 2.50)
    Caution  these cells are coarse for this design, and may show false holes or pieces
             try `cell 0.20`

    """
  expect_report(
    "shape cylinder 21 20\nsurface gyroid 16\nwall 2\nhollow 5\nbase 0.2\ncell 1\nthrough z",
    expected,
  )
}

test "a design with a base is crossed from left to right" with scenarios {
  expected = """
    Grid     43 x 43 x 26 cells of 1 mm
    Solid    7.64 cm³ in 7,638 cells
    Open     40,436 empty cells
    Sealed   no pockets
    Loose    no pieces
    Chamber  the largest holds a ball of 6.55 mm, at (-3.00, -12.00, 5.50)
    Route    a ball of 3.31 mm passes from left to right, by way of 55 cells
             the narrowest doorway is at (-17.00, 7.00, 9.50)
             there it's the outer shape that stops a larger ball, and not the walls alone

    """
  expect_report("shape dome 41 24\nsurface gyroid 23\nwall 2\nbase 2\ncell 1", expected)
}

test "so is one with a rim" with scenarios {
  expected = """
    Grid     32 x 32 x 36 cells of 1 mm
    Solid    7.37 cm³ in 7,372 cells
    Open     29,492 empty cells
    Sealed   no pockets
    Loose    no pieces
    Chamber  the largest holds a ball of 7.14 mm, at (-8.50, -0.50, 5.50)
    Route    a ball of 5.83 mm passes from left to right, by way of 53 cells
             the narrowest doorway is at (8.50, 8.50, 9.50)
             there it's the outer shape that stops a larger ball, and not the walls alone

    """
  expect_report(
    "shape cylinder 30 34\nsurface gyroid 23\nwall 2\nrim 2\ncell 1\ntwist 10",
    expected,
  )
}

test "any other is crossed from bottom to top" with scenarios {
  expected = """
    Grid     33 x 33 x 35 cells of 1 mm
    Solid    5.64 cm³ in 5,644 cells
    Open     32,471 empty cells
    Sealed   no pockets
    Loose    no pieces
    Chamber  the largest holds a ball of 7.14 mm, at (0.00, -6.00, 8.50)
    Route    a ball of 5.91 mm passes from bottom to top, by way of 58 cells
             the narrowest doorway is at (-6.00, 2.00, 10.50)

    """
  expect_report("shape vase 31 27 33\nsurface gyroid 23\nwall 2\ncell 1\ntwist 10", expected)
}

test "there's nothing else to try when the way from left to right is blocked" with scenarios {
  expected = """
    Grid     22 x 22 x 22 cells of 1 mm
    Solid    8.00 cm³ in 8,000 cells
    Open     2,648 empty cells
    Sealed   no pockets
    Loose    no pieces
    Route    no ball can pass from left to right

    """
  expect_report("shape box 20 20 20\nsurface primitive 20\nwall 10\ncell 1\nbase 2", expected)
}

test "a base or a rim gives the report, the CSV and the pictures of `through x`" with scenarios {
  with_tool(() => {
    plan = "shape box 9 8 7\nsurface gyroid 9\nwall 1\ncell 1\n{each("base 1", "rim 1")}\n"
    var runs = List<(CommandResult, List<List<u8>?>)>()
    for line in ["", "through x"] {
      write_file("design", plan + line)
      result = run_command("design --route csv --svg svg --ppm ppm --size 8")
      expect result.exit_code == 0 and result.stdout.contains("passes from left to right")
      runs.push((result, ["csv", "svg", "ppm"].map(name => read_file_bytes(name))))
    }

    expect runs[0] == runs[1]
  })
}

test "the route is saved a cell to a line" with scenarios {
  with_tool(() => {
    expect run_command("tube --route way.csv").exit_code == 0
    saved = read_file("way.csv") else panic("it was saved")
    expect saved.starts_with("x,y,z,clearance\n-0.50,-0.50,-0.50,3.16\n-0.50,-0.50,0.50,3.00\n")
    expect saved.lines().size == 13
  })
}

test "each cut gives a picture of its own, and the same measurements" with scenarios {
  with_tool(() => {
    plain = run_command("tube --route plain.csv")
    var pictures = Set<List<u8>>()
    for view in ["wedge", "half", "top", "off", "wedge --turn 200 --tilt -90"] {
      expect run_command("tube --route way.csv --ppm view.ppm --size 8 --cut {view}") == plain
      expect read_file("way.csv") == read_file("plain.csv")
      picture = read_file_bytes("view.ppm") else panic("it was saved")
      expect picture.starts_with("P6\n8 8\n255\n") and picture.size == 11 + 8 * 8 * 3
      pictures.add(picture)
    }

    expect pictures.size == 5
  })
}

test "the view's options reach the picture" with scenarios {
  with_tool(() => {
    expect run_command("tube --ppm view.ppm --size 8 --cut half --turn 50 --tilt 40").exit_code == 0
    study = Study(design.parse(tube))
    view = View { cut: :half, turn: 50.0, tilt: 40.0 }
    expect read_file_bytes("view.ppm") == render(study.sample.field, study.survey, view, 8).ppm()
  })
}

test "the sheet has three pictures and the report, with a route or without" with scenarios {
  with_tool(() => {
    floor = each("", "base 1\nthrough z")
    write_file("design", tube + floor)
    printed = run_command("design --svg sheet.svg --size 8 --cut {each("wedge", "off")}")
    expect printed == run_command("design")
    svg = read_file("sheet.svg") else panic("it was saved")
    expect svg.starts_with("<svg ") and svg.count("data:image/png;base64,") == 3
    escaped = printed.stdout.replace("'", "&#39;")
    expect escaped.lines().all(line => svg.contains(">{line[9..]}</text>"))
    expect svg.contains("Clearance along the route") == floor.is_empty()
    expect not svg.contains("'NaN") and not svg.contains(",NaN")
  })
}

test "a mistake in the design exits with 1, and any other with 2" with scenarios {
  with_tool(() => {
    write_file("bad", "rim")
    expect run_command("bad")
      == CommandResult { exit_code: 1, stderr: "sponge: line 1: expected one value\n" }
    expect run_command("x")
      == CommandResult { exit_code: 2, stderr: "sponge: \"x\": no such file or folder\n" }
    expect run_command("tube --route ./tube").exit_code == 2 and read_file("tube") == tube
    expect run_command("tube --ppm tube").exit_code == 2 and read_file("tube") == tube
    expect run_command("tube --svg tube").exit_code == 2 and read_file("tube") == tube
    expect run_command("tube --stl tube").exit_code == 2 and read_file("tube") == tube
    expect run_command("tube --tilt 91").exit_code == 2
    expect run_command("--help").stdout.contains("usage")
  })
}

test "two outputs can't share a file" with scenarios {
  with_tool(() => {
    expect run_command("tube --svg out --ppm out --size 2").exit_code == 2
    expect run_command("tube --svg /dev/null --ppm /dev/null --size 2").exit_code == 0
  })
}

test "every output is kept, or the command is refused before it saves any" with scenarios {
  with_tool(() => {
    outputs = [("--svg", "<svg"), ("--ppm", "P6"), ("--route", "x,y,z"), ("--stl", "Through")]
    at = each(0..4)
    (first, second) = (outputs[at], outputs[(at + each(1..4)) % 4])
    before = if each(false, true) { "old" } else { none }
    if before is some(text) { write_file("out", text) }
    name = each("out", "./out", "out2")
    result = run_command("tube --size 2 {first.0} out {second.0} {name}")
    if name == "out2" {
      expect result.exit_code == 0
      expect (read_file_bytes("out") else []).starts_with(first.1)
      expect (read_file_bytes("out2") else []).starts_with(second.1)
    } else {
      expect result == CommandResult { exit_code: 2, stderr: "sponge: two outputs name one file\n" }
      expect read_file("out") == before
    }
  })
}

test "a link to an output that isn't there yet doesn't replace it" with scenarios {
  with_tool(() => {
    file_details.make_symlink("sheet.svg", "link")
    expect run_command("tube --svg sheet.svg --ppm link --size 2")
      == CommandResult { exit_code: 2, stderr: "sponge: an output is a link to nothing\n" }
    expect read_file("sheet.svg") is none
  })
}

test "a file's name with a slash after it isn't called a link" with scenarios {
  with_tool(() => {
    write_file("out", "old")
    result = run_command("tube --route out/")
    expect result.exit_code == 2
      and not result.stderr.contains("link")
      and read_file("out") == "old"
  })
}

// Ways to name an output, each with the file that it leads to, and whether it's a link itself.
table Name     | path: Str    | file: Str | is_link: Bool {
  plain        | "a"          | "a"       | false
  roundabout   | "sub/../a"   | "a"       | false
  by_folder    | "alias/../a" | "a"       | false
  link         | "to_a"       | "a"       | true
  link_to_link | "to_to_a"    | "a"       | true
  link_upward  | "sub/to_a"   | "a"       | true
  second       | "sub/b"      | "sub/b"   | false
  in_alias     | "alias/b"    | "sub/b"   | false
  link_down    | "to_b"       | "sub/b"   | true
  third        | "c"          | "c"       | false
  to_design    | "to_tube"    | "tube"    | true
}

fn make_links() {
  io.make_folders("sub")
  file_details.make_symlink("sub", "alias")
  file_details.make_symlink("a", "to_a")
  file_details.make_symlink("to_a", "to_to_a")
  file_details.make_symlink("../a", "sub/to_a")
  file_details.make_symlink("alias/b", "to_b")
  file_details.make_symlink("tube", "to_tube")
}

test "through any links, each output gets a file of its own, or none is saved" (
  names: [Name?; 4],
  are_there: Bool,
) with scenarios {
  with_tool(() => {
    make_links()
    files = ["a", "sub/b", "c"]
    if are_there {
      for file in files { write_file(file, "old") }
    }

    var command = "tube --size 2", taken = Set.of(["tube"]), is_safe = true
    for at, option in ["--route", "--svg", "--ppm", "--stl"] {
      name = names[at] else continue
      command.add(" {option} {name.path}")
      if not taken.add(name.file) or (name.is_link and not are_there) { is_safe = false }
    }

    expect run_command(command).exit_code == if is_safe { 0 } else { 2 }
    expect read_file("tube") == tube
    for file in files {
      if is_safe and names.find_where(name => name?.file == file) is some(at) {
        expect (read_file_bytes(file) else []).starts_with(["x,y,z", "<svg", "P6", "Through"][at])
      } else {
        expect read_file(file) == if are_there { "old" } else { none }
      }
    }
  })
}

test "on a disk that ignores case, no output replaces another or the design" with scenarios {
  with_tool(() => {
    scenarios.main_host().edit_disk(disk => { disk.ignores_case = true })
    is_there = each(false, true)
    if is_there { write_file("out", "old") }
    (first, second, start) = each(
      ("--route", "--svg", "x,y,z"),
      ("--route", "--ppm", "x,y,z"),
      ("--svg", "--ppm", "<svg"),
      ("--ppm", "--stl", "P6"),
    )
    result = run_command("tube --size 2 {first} out {second} OUT")
    expect (result.exit_code, result.stderr) == (2, "sponge: two outputs name one file\n")
    expect (read_file_bytes("out") else []).starts_with(if is_there { "old" } else { start })
    expect run_command("tube --size 2 {second} TUBE").exit_code == 2 and read_file("tube") == tube
  })
}

test "the crumbs of a wall that fades away are dropped" with scenarios {
  plan = """
    shape dome 27 20
    base 2
    surface gyroid 14
    wall 2 0 along z
    cell 1
    drop loose
    """
  expected = """
    Grid     29 x 29 x 22 cells of 1 mm
    Dropped  5 pieces, 8.00 mm³ in 8 cells
             - 2.00 mm³ in 2 cells, around (-7.00, 6.50, 14.00)
             - 2.00 mm³ in 2 cells, around (-2.00, -1.00, 18.00)
             - 2.00 mm³ in 2 cells, around (5.00, 1.00, 18.00)
             - and 2 more
    Solid    2.77 cm³ in 2,774 cells
    Open     15,728 empty cells
    Sealed   no pockets
    Loose    no pieces
    Chamber  the largest holds a ball of 4.35 mm, at (2.00, -9.00, 8.50)
    Route    a ball of 3.00 mm passes from left to right, by way of 44 cells
             the narrowest doorway is at (10.00, -4.00, 7.50)
             there it's the outer shape that stops a larger ball, and not the walls alone

    """
  expect_report(plan, expected)
}

test "a design that doesn't ask to be cleaned keeps the piece in its pocket" with scenarios {
  plan = """
    shape box 17 16 15
    surface gyroid 8
    wall 9
    wall 0 near 0.3 0.2 7.4 within 9
    wall 9 near 0.3 0.2 7.4 within 2
    cell 1
    """
  expected = """
    Grid     19 x 18 x 17 cells of 1 mm
    Solid    3.36 cm³ in 3,358 cells
    Open     1,734 empty cells
    Sealed   1 pocket, 722.00 mm³ in 722 cells
             - 722.00 mm³ in 722 cells, around (0.29, 0.20, 7.42)
    Loose    1 piece, 21.00 mm³ in 21 cells
             - 21.00 mm³ in 21 cells, around (0.14, 0.40, 7.40)
    Chamber  the largest holds a ball of 3.31 mm, at (2.00, 2.50, 9.50)
    Route    no ball can pass from bottom to top

    """
  expect_report(plan, expected)
}

test "a piece that's kept in a filled pocket joins what surrounds it" with scenarios {
  plan = """
    shape box 17 16 15
    surface gyroid 8
    wall 9
    wall 0 near 0.3 0.2 7.4 within 9
    wall 9 near 0.3 0.2 7.4 within 2
    cell 1
    fill sealed
    """
  expected = """
    Grid     19 x 18 x 17 cells of 1 mm
    Filled   1 pocket, 722.00 mm³ in 722 cells
             - 722.00 mm³ in 722 cells, around (0.29, 0.20, 7.42)
    Solid    4.08 cm³ in 4,080 cells
    Open     1,734 empty cells
    Sealed   no pockets
    Loose    no pieces
    Route    no ball can pass from bottom to top

    """
  expect_report(plan, expected)
}

test "a bubble in a dropped piece is just part of the air around it" with scenarios {
  plan = """
    shape box 20 17 21
    base 4
    surface gyroid 8
    wall 0
    wall 9 near 0.3 0.2 12.9 within 5.5
    wall 0 near 0.3 0.2 12.7 within 3
    cell 1
    drop loose
    fill sealed
    """
  expected = """
    Grid     22 x 19 x 23 cells of 1 mm
    Dropped  1 piece, 442.00 mm³ in 442 cells
             - 442.00 mm³ in 442 cells, around (0.35, 0.17, 12.97)
    Filled   no pockets
    Solid    1.36 cm³ in 1,360 cells
    Open     8,254 empty cells
    Sealed   no pockets
    Loose    no pieces
    Chamber  the largest holds a ball of 17.00 mm, at (-1.50, 0.00, 12.50)
    Route    a ball of 17.00 mm passes from left to right, by way of 22 cells
             the narrowest doorway is at (-9.50, 0.00, 12.50)
             there it's the outer shape that stops a larger ball, and not the walls alone

    """
  expect_report(plan, expected)
}

test "a piece or a pocket that's exactly at its limit stays" with scenarios {
  plan = """
    shape box 7 7 8
    surface primitive 5
    surface gyroid 5 weight 0 1 along x
    wall 2.2 0 along x
    cell 0.3
    drop loose under 0.054
    fill sealed under 0.081
    """
  expected = """
    Grid     25 x 25 x 29 cells of 0.3 mm
    Dropped  3 pieces, 0.08 mm³ in 3 cells
             - 0.03 mm³ in 1 cell, around (3.30, 3.30, 2.80)
             - 0.03 mm³ in 1 cell, around (3.30, -1.80, 7.90)
             - 0.03 mm³ in 1 cell, around (3.30, 3.30, 7.90)
    Filled   1 pocket, 0.05 mm³ in 2 cells
             - 0.05 mm³ in 2 cells, around (-2.70, -2.40, 4.75)
    Solid    212.81 mm³ in 7,882 cells
    Open     10,225 empty cells
    Sealed   3 pockets, 0.49 mm³ in 18 cells
             - 0.22 mm³ in 8 cells, around (-2.25, -0.15, 2.35)
             - 0.19 mm³ in 7 cells, around (-2.27, -0.17, 7.34)
             - 0.08 mm³ in 3 cells, around (-2.70, 2.60, 4.80)
    Loose    1 piece, 0.05 mm³ in 2 cells
             - 0.05 mm³ in 2 cells, around (3.30, 1.05, 5.80)
    Chamber  the largest holds a ball of 2.12 mm, at (2.10, 2.10, 2.50)
    Route    a ball of 0.94 mm passes from bottom to top, by way of 31 cells
             the narrowest doorway is at (2.10, -2.10, 4.00)
    Caution  a wall is over a quarter of the shortest period
             it may come out much too thick, and seal passages

    """
  expect_report(plan, expected)
}

test "dropping comes first, so a pocket can outgrow its limit" with scenarios {
  plan = """
    fill sealed under 730
    shape box 17 16 15
    surface gyroid 8
    wall 9
    wall 0 near 0.3 0.2 7.4 within 9
    wall 9 near 0.3 0.2 7.4 within 2
    cell 1
    drop loose
    """
  expected = """
    Grid     19 x 18 x 17 cells of 1 mm
    Dropped  1 piece, 21.00 mm³ in 21 cells
             - 21.00 mm³ in 21 cells, around (0.14, 0.40, 7.40)
    Filled   no pockets
    Solid    3.34 cm³ in 3,337 cells
    Open     1,734 empty cells
    Sealed   1 pocket, 743.00 mm³ in 743 cells
             - 743.00 mm³ in 743 cells, around (0.28, 0.21, 7.42)
    Loose    no pieces
    Chamber  the largest holds a ball of 7.68 mm, at (0.00, 0.50, 7.50)
    Route    no ball can pass from bottom to top

    """
  expect_report(plan, expected)
}

test "a limit of 0 is a mistake in the design" with scenarios {
  with_tool(() => {
    write_file("design", "shape sphere 20\nsurface gyroid 12\nwall 2\ncell 1\ndrop loose under 0\n")
    expect run_command("design --stl model") == CommandResult {
      exit_code: 1,
      stderr: "sponge: line 5: expected a number from 0.001 to 1000000, but found `0`\n",
    }

    expect read_file_bytes("model") is none
  })
}

test "a cleaned print is drawn, and its route listed, as one that never had the flaw"
    with scenarios {
  (sound, flaw) = each(
    ("shape box 20 20 15\nbase 3\nsurface gyroid 80 weight 0\nwall 0", "rim 2\ndrop loose"),
    ("shape sphere 16\nsurface gyroid 8\nwall 9", "hollow 3\nfill sealed"),
  )

  with_tool(() => {
    var pictures = List<List<u8>>(), routes = List<Text?>()
    for lines in ["", flaw] {
      write_file("design", "{sound}\ncell 1\n{lines}")
      expect run_command("design --route csv --ppm ppm --size 40").exit_code == 0
      pictures.push(read_file_bytes("ppm") else panic("it was saved"))
      routes.push(read_file("csv"))
    }

    // The soft light is an estimate, but a dropped lid's shadow would be far darker than this.
    expect pictures[0].size == pictures[1].size and routes[0] == routes[1]
    for at, level in pictures[0] { expect (Int(level) - Int(pictures[1][at])).abs() <= 6 }
  })
}

test "the model is of the whole cleaned print, whatever the view" with scenarios {
  with_tool(() => {
    plan =
      "shape box 7 7 8\nsurface gyroid 5\nwall 2.2 0 0 along z\nbase 2\nrim 1\ncell 1\ndrop loose"
    write_file("design", plan)
    study = Study(design.parse(plan))
    expect not study.dropped.is_empty()
    var expected = List<u8>()
    stl.write(Model.of(study), piece => expected.extend(piece))

    view = each("", "--ppm view --cut half --size 8", "--svg view --size 3 --turn 70 --tilt -9")
    expect run_command("design --stl model {view}".trim()) == run_command("design")
    expect read_file_bytes("model") == expected
  })
}

test "the three largest whiskers are listed, and the rest are counted" with scenarios {
  plan = """
    shape dome 27 20
    surface gyroid 17
    wall 2 0.5 along z
    cell 1
    trim whiskers under 3
    """
  expected = """
    Grid     29 x 29 x 22 cells of 1 mm
    Trimmed  9 whiskers, 10.00 mm³ in 10 cells
             - 2.00 mm³ in 2 cells, around (1.50, 7.00, 16.50)
             - 1.00 mm³ in 1 cell, around (9.00, 9.00, 6.50)
             - 1.00 mm³ in 1 cell, around (9.00, -2.00, 14.50)
             - and 6 more
    Solid    1.98 cm³ in 1,975 cells
    Open     16,527 empty cells
    Sealed   no pockets
    Loose    no pieces
    Chamber  the largest holds a ball of 5.19 mm, at (0.00, -4.00, 6.50)
    Route    a ball of 4.24 mm passes from bottom to top, by way of 37 cells
             the narrowest doorway is at (-6.00, -2.00, 0.50)
    Caution  these cells are coarse for this design, and may show false holes or pieces
             try `cell 0.25`

    """
  expect_report(plan, expected)
}

test "a design with nothing to trim says so" with scenarios {
  plan = """
    shape sphere 21
    surface primitive 14
    wall 2.2
    cell 1
    trim whiskers under 3
    """
  expected = """
    Grid     23 x 23 x 23 cells of 1 mm
    Trimmed  no whiskers
    Solid    1.96 cm³ in 1,960 cells
    Open     10,207 empty cells
    Sealed   no pockets
    Loose    no pieces
    Chamber  the largest holds a ball of 7.68 mm, at (0.00, 0.00, 13.50)
    Route    a ball of 4.24 mm passes from bottom to top, by way of 23 cells
             the narrowest doorway is at (0.00, 0.00, 5.50)

    """
  expect_report(plan, expected)
}

test "a loose piece is trimmed too, down to its largest part" with scenarios {
  plan = """
    shape cylinder 19 16
    surface gyroid 15
    wall 2.2
    cell 1
    trim whiskers
    base 1
    through z
    """
  expected = """
    Grid     21 x 21 x 18 cells of 1 mm
    Trimmed  3 whiskers, 3.00 mm³ in 3 cells
             - 1.00 mm³ in 1 cell, around (-7.00, 6.00, 15.50)
             - 1.00 mm³ in 1 cell, around (-6.00, 7.00, 15.50)
             - 1.00 mm³ in 1 cell, around (-5.00, 8.00, 15.50)
    Solid    2.16 cm³ in 2,161 cells
    Open     5,777 empty cells
    Sealed   no pockets
    Loose    1 piece, 1.00 mm³ in 1 cell
             - 1.00 mm³ in 1 cell, around (-8.00, 5.00, 15.50)
    Chamber  the largest holds a ball of 3.31 mm, at (2.00, 0.00, 3.50)
    Route    no ball can pass from bottom to top
             it can't go around a base or a rim, so try `through x`

    """
  expect_report(plan, expected)
}

test "the whiskers of a dropped piece go with it, and aren't listed" with scenarios {
  plan = """
    trim whiskers
    shape cylinder 19 16
    surface gyroid 15
    wall 2.2
    cell 1
    drop loose
    base 1
    through z
    """
  expected = """
    Grid     21 x 21 x 18 cells of 1 mm
    Dropped  1 piece, 4.00 mm³ in 4 cells
             - 4.00 mm³ in 4 cells, around (-6.50, 6.50, 15.50)
    Trimmed  no whiskers
    Solid    2.16 cm³ in 2,160 cells
    Open     5,778 empty cells
    Sealed   no pockets
    Loose    no pieces
    Chamber  the largest holds a ball of 3.31 mm, at (2.00, 0.00, 3.50)
    Route    no ball can pass from bottom to top
             it can't go around a base or a rim, so try `through x`

    """
  expect_report(plan, expected)
}

test "trimming comes before filling, whatever the order of the lines" with scenarios {
  plan = """
    fill sealed
    shape cylinder 19 16
    surface diamond 12
    wall 4 0 along x
    cell 1
    trim whiskers under 3
    """
  expected = """
    Grid     21 x 21 x 18 cells of 1 mm
    Trimmed  1 whisker, 1.00 mm³ in 1 cell
             - 1.00 mm³ in 1 cell, around (3.00, 9.00, 0.50)
    Filled   14 pockets, 28.00 mm³ in 28 cells
             - 2.00 mm³ in 2 cells, around (-6.00, -6.00, 3.00)
             - 2.00 mm³ in 2 cells, around (-6.00, 0.00, 3.00)
             - 2.00 mm³ in 2 cells, around (-6.00, 6.00, 3.00)
             - and 11 more
    Solid    2.83 cm³ in 2,832 cells
    Open     5,106 empty cells
    Sealed   no pockets
    Loose    no pieces
    Chamber  the largest holds a ball of 3.00 mm, at (8.00, 1.00, 1.50)
    Route    a ball of 1.41 mm passes from bottom to top, by way of 23 cells
             the narrowest doorway is at (8.00, -1.00, 3.50)
             there it's the outer shape that stops a larger ball, and not the walls alone
    Caution  a wall is over a quarter of the shortest period
             it may come out much too thick, and seal passages

    """
  expect_report(plan, expected)
}

test "Trimmed is after Dropped and before Filled" with scenarios {
  plan = """
    shape cylinder 19 16
    surface gyroid 13
    wall 2.2
    cell 1
    fill sealed
    trim whiskers under 2
    drop loose
    base 1
    through z
    """
  expected = """
    Grid     21 x 21 x 18 cells of 1 mm
    Dropped  1 piece, 1.00 mm³ in 1 cell
             - 1.00 mm³ in 1 cell, around (9.00, -3.00, 15.50)
    Trimmed  1 whisker, 1.00 mm³ in 1 cell
             - 1.00 mm³ in 1 cell, around (-3.00, -9.00, 15.50)
    Filled   no pockets
    Solid    2.51 cm³ in 2,510 cells
    Open     5,428 empty cells
    Sealed   no pockets
    Loose    no pieces
    Chamber  the largest holds a ball of 3.16 mm, at (5.00, 6.00, 3.50)
    Route    no ball can pass from bottom to top
             it can't go around a base or a rim, so try `through x`

    """
  expect_report(plan, expected)
}

test "a limit of 0 for whiskers is a mistake, and so is a second line" with scenarios {
  (lines, complaint) = each(
    ("trim whiskers under 0", "line 5: expected a number from 0.001 to 1000000, but found `0`"),
    ("trim whiskers\ntrim whiskers under 2", "line 6: `trim` is already set"),
  )

  with_tool(() => {
    write_file("design", "shape sphere 20\nsurface gyroid 12\nwall 2\ncell 1\n{lines}\n")
    expect run_command("design") == CommandResult { exit_code: 1, stderr: "sponge: {complaint}\n" }
  })
}

test "`drop loose` leaves nothing loose, not even what trimming cuts off" with scenarios {
  plan = "shape dome 13 9\nsurface gyroid 13\nwall 2 0 along z\ncell 1\ntrim whiskers under 2\n"
  piece =
    "1 piece, 2.00 mm³ in 2 cells\n         - 2.00 mm³ in 2 cells, around (-1.50, -2.00, 7.50)"
  with_tool(() => {
    expect report_of(plan).contains("Loose    {piece}\n")
    printed = report_of(plan + "drop loose")
    expect printed.contains("Dropped  {piece}\nTrimmed  6 whiskers, 6.00 mm³ in 6 cells\n")
    expect printed.contains("Solid    227.00 mm³") and printed.contains("Loose    no pieces")
  })
}

test "a trimmed whisker is air in the CSV, the picture and the model" with scenarios {
  // A stud of one cell stands on the base, and the whisker hangs by its corner.
  sound = "shape box 8 8 6\nbase 3\nsurface gyroid 80\nwall 0\nwall 99 near 0.5 0.5 3.5 within 0.9"
  whisker = "wall 99 near 1.5 -0.5 4.5 within 0.9"
  with_tool(() => {
    var runs = List<List<List<u8>>>()
    for lines in ["", "{whisker}\ntrim whiskers", whisker] {
      write_file("design", "{sound}\ncell 1\n{lines}")
      expect run_command("design --route csv --stl stl --ppm ppm --size 40 --cut off").exit_code
        == 0
      runs.push(["csv", "stl", "ppm"].map(name => read_file_bytes(name) else panic("it was saved")))
    }

    [plain, trimmed, untrimmed] = runs else panic("there are three")
    expect trimmed[..2] == plain[..2] and untrimmed[0] != plain[0] and untrimmed[1] != plain[1]

    // The soft light is an estimate, and one ray only just grazes the far edge of the base.
    expect plain[2].size == trimmed[2].size == untrimmed[2].size
    expect pixels_that_differ(trimmed[2], plain[2]).all(place => place == (16, 14))
    expect pixels_that_differ(untrimmed[2], plain[2]).size > 20
  })
}

// The places where two PPMs of 40 by 40 pixels visibly differ.
fn pixels_that_differ(a: [u8], b: [u8]) -> List<(Int, Int)> {
  start = a.size - 40 * 40 * 3
  var places = List<(Int, Int)>()
  for at in 0..40 * 40 * 3 {
    if (Int(a[start + at]) - Int(b[start + at])).abs() > 6 {
      places.push_unique((at / 3 % 40, at / 120))
    }
  }

  places
}

test "weights that fade out at a layer's middle leave no lid" with scenarios {
  plan = """
    shape box 13 13 42
    surface gyroid 17 weight 1 1 1 0 0 along z
    wall 2
    cell 0.6
    """
  expected = """
    Grid     24 x 24 x 72 cells of 0.6 mm
    Solid    1.99 cm³ in 9,209 cells
    Open     32,263 empty cells
    Sealed   no pockets
    Loose    no pieces
    Chamber  the largest holds a ball of 10.78 mm, at (-0.90, -0.90, 36.30)
    Route    a ball of 3.00 mm passes from bottom to top, by way of 91 cells
             the narrowest doorway is at (-5.10, 0.30, 4.50)
             there it's the outer shape that stops a larger ball, and not the walls alone

    """
  expect_report(plan, expected)
}

test "nor do they along x" with scenarios {
  plan = """
    shape box 42 11 11
    surface primitive 16 weight 1 1 1 0 0 along x
    wall 2
    cell 0.6
    through x
    twist 10
    """
  expected = """
    Grid     72 x 20 x 20 cells of 0.6 mm
    Solid    1.17 cm³ in 5,423 cells
    Open     23,377 empty cells
    Sealed   no pockets
    Loose    1 piece, 3.24 mm³ in 15 cells
             - 3.24 mm³ in 15 cells, around (9.74, 2.34, 10.48)
    Chamber  the largest holds a ball of 10.20 mm, at (15.30, -0.30, 5.20)
    Route    a ball of 2.54 mm passes from left to right, by way of 73 cells
             the narrowest doorway is at (-9.30, -0.30, 1.60)
             there it's the outer shape that stops a larger ball, and not the walls alone

    """
  expect_report(plan, expected)
}

test "the layer where the weights reach 0 is empty, and hides no loose piece" with scenarios {
  with_tool(() => {
    printed =
      report_of("shape box 20 20 42\nsurface gyroid 20 weight 1 1 1 0 0 along z\nwall 2\ncell 0.6")
    expect printed.contains(" in 17,190 cells\nOpen") and printed.contains("Loose    2 pieces")
    expect printed.contains("a ball of 5.19 mm passes")
  })
}

test "a wall over a quarter of the shortest period gets a caution, after that for coarse cells"
    with scenarios {
  plan = """
    shape cylinder 17 15
    surface gyroid 23
    surface fischer_koch 7 weight 0.2
    wall 2.5
    cell 1
    """
  expected = """
    Grid     19 x 19 x 17 cells of 1 mm
    Solid    1.53 cm³ in 1,531 cells
    Open     4,581 empty cells
    Sealed   19 pockets, 25.00 mm³ in 25 cells
             - 4.00 mm³ in 4 cells, around (-4.25, -1.50, 6.75)
             - 2.00 mm³ in 2 cells, around (5.50, -3.00, 3.50)
             - 2.00 mm³ in 2 cells, around (-4.00, 1.00, 4.00)
             - and 16 more
    Loose    3 pieces, 5.00 mm³ in 5 cells
             - 2.00 mm³ in 2 cells, around (1.50, 8.00, 0.50)
             - 2.00 mm³ in 2 cells, around (-7.00, 3.50, 14.50)
             - 1.00 mm³ in 1 cell, around (-6.00, -6.00, 0.50)
    Chamber  the largest holds a ball of 5.09 mm, at (2.00, -3.00, 8.50)
    Route    a ball of 3.00 mm passes from bottom to top, by way of 24 cells
             the narrowest doorway is at (6.00, -2.00, 13.50)
             there it's the outer shape that stops a larger ball, and not the walls alone
    Caution  these cells are coarse for this design, and may show false holes or pieces
             try `cell 0.43`
    Caution  a wall is over a quarter of the shortest period
             it may come out much too thick, and seal passages

    """
  expect_report(plan, expected)
}

test "a wall of just a quarter or just half of the period gets none" with scenarios {
  plan = """
    shape cylinder 21 20
    surface primitive 16
    wall 4 2 along z
    wall 8 near 3 2 9 within 4
    cell 1
    """
  expected = """
    Grid     23 x 23 x 22 cells of 1 mm
    Solid    3.43 cm³ in 3,426 cells
    Open     8,212 empty cells
    Sealed   no pockets
    Loose    no pieces
    Chamber  the largest holds a ball of 7.68 mm, at (0.00, -1.00, 15.50)
    Route    a ball of 3.00 mm passes from bottom to top, by way of 22 cells
             the narrowest doorway is at (-1.00, 0.00, 6.50)

    """
  expect_report(plan, expected)
}

test "a layer whose middle is at the top of the base isn't in it" with scenarios {
  plan = """
    shape box 12 10 20
    surface primitive 14
    wall 2
    cell 0.4
    base 1
    twist 10
    """
  expected = """
    Grid     32 x 27 x 52 cells of 0.4 mm
    Solid    997.12 mm³ in 15,580 cells
    Open     29,348 empty cells
    Sealed   no pockets
    Loose    no pieces
    Chamber  the largest holds a ball of 9.00 mm, at (-0.20, 0.00, 13.80)
    Route    a ball of 4.41 mm passes from left to right, by way of 36 cells
             the narrowest doorway is at (-5.80, -0.80, 14.20)

    """
  expect_report(plan, expected)
}

test "so a base of half a cell stops no ball" with scenarios {
  plan = """
    shape box 12 10 10
    surface gyroid 15
    wall 2
    cell 0.4
    base 0.2
    through z
    twist 10
    """
  expected = """
    Grid     32 x 27 x 27 cells of 0.4 mm
    Solid    487.62 mm³ in 7,619 cells
    Open     15,709 empty cells
    Sealed   no pockets
    Loose    no pieces
    Chamber  the largest holds a ball of 4.28 mm, at (1.80, 0.00, 3.80)
    Route    a ball of 2.82 mm passes from bottom to top, by way of 35 cells
             the narrowest doorway is at (4.20, -0.40, 9.80)
             there it's the outer shape that stops a larger ball, and not the walls alone
    Caution  these cells are coarse for this design, and may show false holes or pieces
             try `cell 0.20`

    """
  expect_report(plan, expected)
}

test "a layer whose middle is at the bottom of the rim isn't in it" with scenarios {
  plan = """
    shape box 12 10 34
    surface gyroid 15
    wall 2
    cell 0.4
    rim 5
    twist 20
    """
  expected = """
    Grid     32 x 27 x 87 cells of 0.4 mm
    Solid    2.00 cm³ in 31,285 cells
    Open     43,883 empty cells
    Sealed   no pockets
    Loose    no pieces
    Chamber  the largest holds a ball of 4.43 mm, at (-3.40, -2.40, 15.00)
    Route    a ball of 2.33 mm passes from left to right, by way of 37 cells
             the narrowest doorway is at (-4.20, 3.60, 15.40)
             there it's the outer shape that stops a larger ball, and not the walls alone

    """
  expect_report(plan, expected)
}

test "a cell whose middle is at a box's `hollow` depth is hollowed out" with scenarios {
  plan = """
    shape box 12 12 8
    surface gyroid 16
    wall 2
    hollow 1
    cell 0.4
    through z
    """
  expected = """
    Grid     32 x 32 x 22 cells of 0.4 mm
    Solid    121.34 mm³ in 1,896 cells
    Open     20,632 empty cells
    Sealed   no pockets
    Loose    no pieces
    Chamber  the largest holds a ball of 7.60 mm, at (-1.80, -1.40, 3.80)
    Route    a ball of 10.07 mm passes from bottom to top, by way of 23 cells
             the narrowest doorway is at (-0.20, 0.20, 0.20)

    """
  expect_report(plan, expected)
}

fn picture_of(plan: Str, view: Str) -> List<u8> {
  write_file("design", plan)
  expect run_command("design --ppm ppm --size 40 --cut off {view}").exit_code == 0
  read_file_bytes("ppm") else panic("it was saved")
}

test "a wall of 0 is drawn as a weight of 0 is" with scenarios {
  plan = "shape box 40 40 40\ncell 2\nbase 2\nthrough z\nsurface gyroid 20"
  with_tool(() => {
    slab = picture_of("{plan} weight 0\nwall 2", "--tilt 60")
    expect pixels_that_differ(picture_of("{plan}\nwall 0", "--tilt 60"), slab) == []
  })
}

type Period = Int where 1 <= it <= 30

test "a bare slab has one picture, whatever lattice it lacks and however it lacks it" (
  surface: Surface,
  period: Period,
) with scenarios {
  set_time_limit(120s)
  plan = "shape box 8 7 9\ncell 1\nbase 2\nthrough z"
  lack = each("\nwall 0", "weight 0\nwall 2", "\nwall 2\nwall 0 near 0 0 4 within 20")
  with_tool(() => {
    expect picture_of("{plan}\nsurface {surface.name} {period} {lack}", "--tilt 60")
      == picture_of("{plan}\nsurface gyroid 999 weight 0\nwall 0", "--tilt 60")
  })
}
