// The report's entries and its cautions.
import server/scenarios { CommandResult, run_command, write_file }
import ../main { expect_report, report_of, tube, with_tool }

test "the report on a tube" with scenarios {
  expected = """
    Grid     10 x 10 x 12 cells of 1 mm
    Solid    480.00 mm³ in 480 cells
    Open     720 empty cells
    Sealed   no pockets
    Loose    no pieces
    Chamber  the largest holds a ball of 3.00 mm, at (-0.50, -0.50, 1.50)
    Route    a ball of 3.00 mm passes from bottom to top, by way of 12 cells
             the narrowest doorway is at (-0.50, -0.50, 0.50)

    """
  with_tool(() => {
    expect run_command("tube") == CommandResult { stdout: expected }
  })
}

test "the report on blocked routes, pockets, loose pieces and coarse cells" with scenarios {
  with_tool(() => {
    expect report_of(tube + "base 1\nthrough z").contains("no ball can pass from bottom to top")
    expect report_of(tube + "through y").contains("no ball can pass from front to back")
    expect report_of("shape sphere 7\nsurface gyroid 40\nwall 100\nhollow 3\ncell 1").contains(
      "Sealed   1 pocket, 1.00 mm³ in 1 cell\n         - 1.00 mm³ in 1 cell, around (0.00, 0.00, 3.50)"
    )

    bare = tube.replace("wall 100", "wall 0")
    expect report_of(bare + "base 1\nrim 1").contains("Loose    1 piece, 48.00 mm³ in 48 cells")
    tall = bare.replace("8 8 10", "8 8 20")
    expect report_of(tall + "base 1\nthrough x").contains("it's the outer shape that stops")
    expect report_of(tube.replace("wall 100", "wall 1.5")).contains("try `cell 0.75`")
  })
}

test "the report on a twisted blend, written with comments and CR LF" with scenarios {
  plan = """
    # A bead
    shape sphere 21
    surface neovius 18 weight 1 0 along radius  # the core
    surface iwp 19 weight 0 1 along radius
    wall 2.6 2 along y
    twist 35
    wall 3 near 2 -1 8 within 6
    cell 1
    through y
    """
  expected = """
    Grid     23 x 23 x 23 cells of 1 mm
    Solid    2.08 cm³ in 2,081 cells
    Open     10,086 empty cells
    Sealed   no pockets
    Loose    no pieces
    Chamber  the largest holds a ball of 7.07 mm, at (0.00, 0.00, 16.50)
    Route    a ball of 1.41 mm passes from front to back, by way of 28 cells
             the narrowest doorway is at (0.00, -4.00, 9.50)

    """
  with_tool(() => {
    write_file("design", "{plan}\n".replace("\n", "\r\n"))
    expect run_command("design --ppm ppm --cut top --turn 40 --tilt 50 --size 32")
      == CommandResult { stdout: expected }
  })
}

test "the report on cells of under 0.1 mm has more decimal places" with scenarios {
  plan = """
    shape box 1.1 0.9 1.3
    surface gyroid 0.83
    wall 0.13
    cell 0.06
    """
  expected = """
    Grid     20 x 17 x 24 cells of 0.06 mm
    Solid    0.588 mm³ in 2,722 cells
    Open     5,438 empty cells
    Sealed   no pockets
    Loose    no pieces
    Chamber  the largest holds a ball of 0.198 mm, at (0.090, -0.120, 0.320)
    Route    a ball of 0.103 mm passes from bottom to top, by way of 38 cells
             the narrowest doorway is at (-0.270, -0.060, 0.080)

    """
  with_tool(() => {
    write_file("design", plan)
    expect run_command("design --route csv") == CommandResult { stdout: expected }
  })
}

test "a wall over a quarter of the shortest period gets a caution, after that for coarse cells"
    with scenarios {
  plan = """
    shape cylinder 17 15
    surface gyroid 23
    surface fischer_koch 7 weight 0.2
    wall 2.5
    cell 1
    """
  expected = """
    Grid     19 x 19 x 17 cells of 1 mm
    Solid    1.53 cm³ in 1,531 cells
    Open     4,581 empty cells
    Sealed   19 pockets, 25.00 mm³ in 25 cells
             - 4.00 mm³ in 4 cells, around (-4.25, -1.50, 6.75)
             - 2.00 mm³ in 2 cells, around (5.50, -3.00, 3.50)
             - 2.00 mm³ in 2 cells, around (-4.00, 1.00, 4.00)
             - and 16 more
    Loose    3 pieces, 5.00 mm³ in 5 cells
             - 2.00 mm³ in 2 cells, around (1.50, 8.00, 0.50)
             - 2.00 mm³ in 2 cells, around (-7.00, 3.50, 14.50)
             - 1.00 mm³ in 1 cell, around (-6.00, -6.00, 0.50)
    Chamber  the largest holds a ball of 5.09 mm, at (2.00, -3.00, 8.50)
    Route    a ball of 3.00 mm passes from bottom to top, by way of 24 cells
             the narrowest doorway is at (6.00, -2.00, 13.50)
             there it's the outer shape that stops a larger ball, and not the walls alone
    Caution  these cells are coarse for this design, and may show false holes or pieces
             try `cell 0.43`
    Caution  a wall is over a quarter of the shortest period
             it may come out much too thick, and seal passages

    """
  expect_report(plan, expected)
}

test "a wall of just a quarter or just half of the period gets no caution" with scenarios {
  plan = """
    shape cylinder 21 20
    surface primitive 16
    wall 4 2 along z
    wall 8 near 3 2 9 within 4
    cell 1
    """
  expected = """
    Grid     23 x 23 x 22 cells of 1 mm
    Solid    3.43 cm³ in 3,426 cells
    Open     8,212 empty cells
    Sealed   no pockets
    Loose    no pieces
    Chamber  the largest holds a ball of 7.68 mm, at (0.00, -1.00, 15.50)
    Route    a ball of 3.00 mm passes from bottom to top, by way of 22 cells
             the narrowest doorway is at (-1.00, 0.00, 6.50)

    """
  expect_report(plan, expected)
}
