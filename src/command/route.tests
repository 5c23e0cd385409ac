// Which way the ball goes, what a base or a rim does to it, and the route's CSV.
import server/scenarios { CommandResult, read_file, read_file_bytes, run_command, write_file }
import ../main { expect_report, with_tool }

test "a design with a base is crossed from left to right" with scenarios {
  expected = """
    Grid     43 x 43 x 26 cells of 1 mm
    Solid    7.64 cm³ in 7,638 cells
    Open     40,436 empty cells
    Sealed   no pockets
    Loose    no pieces
    Chamber  the largest holds a ball of 6.55 mm, at (-3.00, -12.00, 5.50)
    Route    a ball of 3.31 mm passes from left to right, by way of 55 cells
             the narrowest doorway is at (-17.00, 7.00, 9.50)
             there it's the outer shape that stops a larger ball, and not the walls alone

    """
  expect_report("shape dome 41 24\nsurface gyroid 23\nwall 2\nbase 2\ncell 1", expected)
}

test "a design with a rim is crossed from left to right" with scenarios {
  expected = """
    Grid     32 x 32 x 36 cells of 1 mm
    Solid    7.37 cm³ in 7,372 cells
    Open     29,492 empty cells
    Sealed   no pockets
    Loose    no pieces
    Chamber  the largest holds a ball of 7.14 mm, at (-8.50, -0.50, 5.50)
    Route    a ball of 5.83 mm passes from left to right, by way of 53 cells
             the narrowest doorway is at (8.50, 8.50, 9.50)
             there it's the outer shape that stops a larger ball, and not the walls alone

    """
  expect_report(
    "shape cylinder 30 34\nsurface gyroid 23\nwall 2\nrim 2\ncell 1\ntwist 10",
    expected,
  )
}

test "a design with no base or rim is crossed from bottom to top" with scenarios {
  expected = """
    Grid     33 x 33 x 35 cells of 1 mm
    Solid    5.64 cm³ in 5,644 cells
    Open     32,471 empty cells
    Sealed   no pockets
    Loose    no pieces
    Chamber  the largest holds a ball of 7.14 mm, at (0.00, -6.00, 8.50)
    Route    a ball of 5.91 mm passes from bottom to top, by way of 58 cells
             the narrowest doorway is at (-6.00, 2.00, 10.50)

    """
  expect_report("shape vase 31 27 33\nsurface gyroid 23\nwall 2\ncell 1\ntwist 10", expected)
}

test "a base or a rim gives the report, the CSV and the pictures of `through x`" with scenarios {
  with_tool(() => {
    plan = "shape box 9 8 7\nsurface gyroid 9\nwall 1\ncell 1\n{each("base 1", "rim 1")}\n"
    var runs = List<(CommandResult, List<List<u8>?>)>()
    for line in ["", "through x"] {
      write_file("design", plan + line)
      result = run_command("design --route csv --svg svg --ppm ppm --size 8")
      expect result.exit_code == 0 and result.stdout.contains("passes from left to right")
      runs.push((result, ["csv", "svg", "ppm"].map(name => read_file_bytes(name))))
    }

    expect runs[0] == runs[1]
  })
}

test "a floor blocks the way from bottom to top, and the report says what to try" with scenarios {
  expected = """
    Grid     42 x 42 x 42 cells of 1 mm
    Solid    22.82 cm³ in 22,816 cells
    Open     51,272 empty cells
    Sealed   no pockets
    Loose    1 piece, 1.00 mm³ in 1 cell
             - 1.00 mm³ in 1 cell, around (19.50, 19.50, 39.50)
    Chamber  the largest holds a ball of 5.91 mm, at (-12.50, -10.50, 5.50)
    Route    no ball can pass from bottom to top
             it can't go around a base or a rim, so try `through x`

    """
  expect_report(
    "shape box 40 40 40\nsurface gyroid 20\nwall 2\nbase 2\ncell 1\nthrough z",
    expected,
  )
}

test "a lid blocks the way from bottom to top" with scenarios {
  expected = """
    Grid     32 x 32 x 42 cells of 1 mm
    Solid    10.23 cm³ in 10,235 cells
    Open     32,773 empty cells
    Sealed   no pockets
    Loose    no pieces
    Chamber  the largest holds a ball of 5.91 mm, at (-2.50, -10.50, 4.50)
    Route    no ball can pass from bottom to top
             it can't go around a base or a rim, so try `through x`

    """
  expect_report(
    "shape cylinder 30 40\nsurface gyroid 20\nwall 2\nrim 2\ncell 1\nthrough z",
    expected,
  )
}

test "an open rim is passed only through its mouth" with scenarios {
  expected = """
    Grid     33 x 33 x 62 cells of 1 mm
    Solid    9.95 cm³ in 9,954 cells
    Open     57,564 empty cells
    Sealed   no pockets
    Loose    no pieces
    Chamber  the largest holds a ball of 9.94 mm, at (4.00, 2.00, 5.50)
    Route    a ball of 3.00 mm passes from bottom to top, by way of 62 cells
             the narrowest doorway is at (0.00, 0.00, 58.50)

    """
  expect_report(
    "shape cylinder 31 60\nsurface gyroid 30\nwall 2\nhollow 14\nrim 1\ncell 1\nthrough z",
    expected,
  )
}

test "a base that holds no layer's middle stops nothing" with scenarios {
  expected = """
    Grid     23 x 23 x 22 cells of 1 mm
    Solid    1.94 cm³ in 1,940 cells
    Open     9,698 empty cells
    Sealed   no pockets
    Loose    1 piece, 1.00 mm³ in 1 cell
             - 1.00 mm³ in 1 cell, around (5.00, -9.00, 0.50)
    Chamber  the largest holds a ball of 10.29 mm, at (0.00, 0.00, 7.50)
    Route    a ball of 9.89 mm passes from bottom to top, by way of 22 cells
             the narrowest doorway is at (0.00, 0.00, 2.50)
    Caution  these cells are coarse for this design, and may show false holes or pieces
             try `cell 0.20`

    """
  expect_report(
    "shape cylinder 21 20\nsurface gyroid 16\nwall 2\nhollow 5\nbase 0.2\ncell 1\nthrough z",
    expected,
  )
}

test "a ball goes around a floor that's made by `wall`" with scenarios {
  plan = """
    shape box 9 8 22
    surface gyroid 9
    wall 1000 2 2 2 2 2 2 2 2 2 2 2 2 2 2 2 2 2 2 2 2 2 2 along z
    cell 1
    """
  expected = """
    Grid     11 x 10 x 24 cells of 1 mm
    Solid    1.02 cm³ in 1,022 cells
    Open     1,618 empty cells
    Sealed   no pockets
    Loose    no pieces
    Chamber  the largest holds a ball of 1.41 mm, at (1.00, -0.50, 2.50)
    Route    a ball of 1.00 mm passes from bottom to top, by way of 34 cells
             the narrowest doorway is at (-5.00, 0.50, 0.50)
             there it's the outer shape that stops a larger ball, and not the walls alone

    """
  expect_report(plan, expected)
}

test "there's nothing else to try when the way from left to right is blocked" with scenarios {
  expected = """
    Grid     22 x 22 x 22 cells of 1 mm
    Solid    8.00 cm³ in 8,000 cells
    Open     2,648 empty cells
    Sealed   no pockets
    Loose    no pieces
    Route    no ball can pass from left to right

    """
  expect_report("shape box 20 20 20\nsurface primitive 20\nwall 10\ncell 1\nbase 2", expected)
}

test "the route is saved a cell to a line" with scenarios {
  with_tool(() => {
    expect run_command("tube --route way.csv").exit_code == 0
    saved = read_file("way.csv") else panic("it was saved")
    expect saved.starts_with("x,y,z,clearance\n-0.50,-0.50,-0.50,3.16\n-0.50,-0.50,0.50,3.00\n")
    expect saved.lines().size == 13
  })
}
