// Reports on designs that drop loose pieces, trim whiskers or fill pockets.
import server/scenarios
import ../main { expect_report, report_of, with_tool }

test "a design that doesn't ask to be cleaned keeps the piece in its pocket" with scenarios {
  plan = """
    shape box 17 16 15
    surface gyroid 8
    wall 9
    wall 0 near 0.3 0.2 7.4 within 9
    wall 9 near 0.3 0.2 7.4 within 2
    cell 1
    """
  expected = """
    Grid     19 x 18 x 17 cells of 1 mm
    Solid    3.36 cm³ in 3,358 cells
    Open     1,734 empty cells
    Sealed   1 pocket, 722.00 mm³ in 722 cells
             - 722.00 mm³ in 722 cells, around (0.29, 0.20, 7.42)
    Loose    1 piece, 21.00 mm³ in 21 cells
             - 21.00 mm³ in 21 cells, around (0.14, 0.40, 7.40)
    Chamber  the largest holds a ball of 3.31 mm, at (2.00, 2.50, 9.50)
    Route    no ball can pass from bottom to top

    """
  expect_report(plan, expected)
}

test "the loose pieces of a wall that fades away are dropped" with scenarios {
  plan = """
    shape dome 27 20
    base 2
    surface gyroid 14
    wall 2 0 along z
    cell 1
    drop loose
    """
  expected = """
    Grid     29 x 29 x 22 cells of 1 mm
    Dropped  5 pieces, 8.00 mm³ in 8 cells
             - 2.00 mm³ in 2 cells, around (-7.00, 6.50, 14.00)
             - 2.00 mm³ in 2 cells, around (-2.00, -1.00, 18.00)
             - 2.00 mm³ in 2 cells, around (5.00, 1.00, 18.00)
             - and 2 more
    Solid    2.77 cm³ in 2,774 cells
    Open     15,728 empty cells
    Sealed   no pockets
    Loose    no pieces
    Chamber  the largest holds a ball of 4.35 mm, at (2.00, -9.00, 8.50)
    Route    a ball of 3.00 mm passes from left to right, by way of 44 cells
             the narrowest doorway is at (10.00, -4.00, 7.50)
             there it's the outer shape that stops a larger ball, and not the walls alone

    """
  expect_report(plan, expected)
}

test "a piece that's kept in a filled pocket joins what surrounds it" with scenarios {
  plan = """
    shape box 17 16 15
    surface gyroid 8
    wall 9
    wall 0 near 0.3 0.2 7.4 within 9
    wall 9 near 0.3 0.2 7.4 within 2
    cell 1
    fill sealed
    """
  expected = """
    Grid     19 x 18 x 17 cells of 1 mm
    Filled   1 pocket, 722.00 mm³ in 722 cells
             - 722.00 mm³ in 722 cells, around (0.29, 0.20, 7.42)
    Solid    4.08 cm³ in 4,080 cells
    Open     1,734 empty cells
    Sealed   no pockets
    Loose    no pieces
    Route    no ball can pass from bottom to top

    """
  expect_report(plan, expected)
}

test "a pocket in a dropped piece is just part of the air around it" with scenarios {
  plan = """
    shape box 20 17 21
    base 4
    surface gyroid 8
    wall 0
    wall 9 near 0.3 0.2 12.9 within 5.5
    wall 0 near 0.3 0.2 12.7 within 3
    cell 1
    drop loose
    fill sealed
    """
  expected = """
    Grid     22 x 19 x 23 cells of 1 mm
    Dropped  1 piece, 442.00 mm³ in 442 cells
             - 442.00 mm³ in 442 cells, around (0.35, 0.17, 12.97)
    Filled   no pockets
    Solid    1.36 cm³ in 1,360 cells
    Open     8,254 empty cells
    Sealed   no pockets
    Loose    no pieces
    Chamber  the largest holds a ball of 17.00 mm, at (-1.50, 0.00, 12.50)
    Route    a ball of 17.00 mm passes from left to right, by way of 22 cells
             the narrowest doorway is at (-9.50, 0.00, 12.50)
             there it's the outer shape that stops a larger ball, and not the walls alone

    """
  expect_report(plan, expected)
}

test "a piece or a pocket that's exactly at its limit stays" with scenarios {
  plan = """
    shape box 7 7 8
    surface primitive 5
    surface gyroid 5 weight 0 1 along x
    wall 2.2 0 along x
    cell 0.3
    drop loose under 0.054
    fill sealed under 0.081
    """
  expected = """
    Grid     25 x 25 x 29 cells of 0.3 mm
    Dropped  3 pieces, 0.08 mm³ in 3 cells
             - 0.03 mm³ in 1 cell, around (3.30, 3.30, 2.80)
             - 0.03 mm³ in 1 cell, around (3.30, -1.80, 7.90)
             - 0.03 mm³ in 1 cell, around (3.30, 3.30, 7.90)
    Filled   1 pocket, 0.05 mm³ in 2 cells
             - 0.05 mm³ in 2 cells, around (-2.70, -2.40, 4.75)
    Solid    212.81 mm³ in 7,882 cells
    Open     10,225 empty cells
    Sealed   3 pockets, 0.49 mm³ in 18 cells
             - 0.22 mm³ in 8 cells, around (-2.25, -0.15, 2.35)
             - 0.19 mm³ in 7 cells, around (-2.27, -0.17, 7.34)
             - 0.08 mm³ in 3 cells, around (-2.70, 2.60, 4.80)
    Loose    1 piece, 0.05 mm³ in 2 cells
             - 0.05 mm³ in 2 cells, around (3.30, 1.05, 5.80)
    Chamber  the largest holds a ball of 2.12 mm, at (2.10, 2.10, 2.50)
    Route    a ball of 0.94 mm passes from bottom to top, by way of 31 cells
             the narrowest doorway is at (2.10, -2.10, 4.00)
    Caution  a wall is over a quarter of the shortest period
             it may come out much too thick, and seal passages

    """
  expect_report(plan, expected)
}

test "dropping comes first, so a pocket can outgrow its limit" with scenarios {
  plan = """
    fill sealed under 730
    shape box 17 16 15
    surface gyroid 8
    wall 9
    wall 0 near 0.3 0.2 7.4 within 9
    wall 9 near 0.3 0.2 7.4 within 2
    cell 1
    drop loose
    """
  expected = """
    Grid     19 x 18 x 17 cells of 1 mm
    Dropped  1 piece, 21.00 mm³ in 21 cells
             - 21.00 mm³ in 21 cells, around (0.14, 0.40, 7.40)
    Filled   no pockets
    Solid    3.34 cm³ in 3,337 cells
    Open     1,734 empty cells
    Sealed   1 pocket, 743.00 mm³ in 743 cells
             - 743.00 mm³ in 743 cells, around (0.28, 0.21, 7.42)
    Loose    no pieces
    Chamber  the largest holds a ball of 7.68 mm, at (0.00, 0.50, 7.50)
    Route    no ball can pass from bottom to top

    """
  expect_report(plan, expected)
}

test "the three largest whiskers are listed, and the rest are counted" with scenarios {
  plan = """
    shape dome 27 20
    surface gyroid 17
    wall 2 0.5 along z
    cell 1
    trim whiskers under 3
    """
  expected = """
    Grid     29 x 29 x 22 cells of 1 mm
    Trimmed  9 whiskers, 10.00 mm³ in 10 cells
             - 2.00 mm³ in 2 cells, around (1.50, 7.00, 16.50)
             - 1.00 mm³ in 1 cell, around (9.00, 9.00, 6.50)
             - 1.00 mm³ in 1 cell, around (9.00, -2.00, 14.50)
             - and 6 more
    Solid    1.98 cm³ in 1,975 cells
    Open     16,527 empty cells
    Sealed   no pockets
    Loose    no pieces
    Chamber  the largest holds a ball of 5.19 mm, at (0.00, -4.00, 6.50)
    Route    a ball of 4.24 mm passes from bottom to top, by way of 37 cells
             the narrowest doorway is at (-6.00, -2.00, 0.50)
    Caution  these cells are coarse for this design, and may show false holes or pieces
             try `cell 0.25`

    """
  expect_report(plan, expected)
}

test "a design with nothing to trim says so" with scenarios {
  plan = """
    shape sphere 21
    surface primitive 14
    wall 2.2
    cell 1
    trim whiskers under 3
    """
  expected = """
    Grid     23 x 23 x 23 cells of 1 mm
    Trimmed  no whiskers
    Solid    1.96 cm³ in 1,960 cells
    Open     10,207 empty cells
    Sealed   no pockets
    Loose    no pieces
    Chamber  the largest holds a ball of 7.68 mm, at (0.00, 0.00, 13.50)
    Route    a ball of 4.24 mm passes from bottom to top, by way of 23 cells
             the narrowest doorway is at (0.00, 0.00, 5.50)

    """
  expect_report(plan, expected)
}

test "a loose piece is trimmed too, down to its largest part" with scenarios {
  plan = """
    shape cylinder 19 16
    surface gyroid 15
    wall 2.2
    cell 1
    trim whiskers
    base 1
    through z
    """
  expected = """
    Grid     21 x 21 x 18 cells of 1 mm
    Trimmed  3 whiskers, 3.00 mm³ in 3 cells
             - 1.00 mm³ in 1 cell, around (-7.00, 6.00, 15.50)
             - 1.00 mm³ in 1 cell, around (-6.00, 7.00, 15.50)
             - 1.00 mm³ in 1 cell, around (-5.00, 8.00, 15.50)
    Solid    2.16 cm³ in 2,161 cells
    Open     5,777 empty cells
    Sealed   no pockets
    Loose    1 piece, 1.00 mm³ in 1 cell
             - 1.00 mm³ in 1 cell, around (-8.00, 5.00, 15.50)
    Chamber  the largest holds a ball of 3.31 mm, at (2.00, 0.00, 3.50)
    Route    no ball can pass from bottom to top
             it can't go around a base or a rim, so try `through x`

    """
  expect_report(plan, expected)
}

test "the whiskers of a dropped piece go with it, and aren't listed" with scenarios {
  plan = """
    trim whiskers
    shape cylinder 19 16
    surface gyroid 15
    wall 2.2
    cell 1
    drop loose
    base 1
    through z
    """
  expected = """
    Grid     21 x 21 x 18 cells of 1 mm
    Dropped  1 piece, 4.00 mm³ in 4 cells
             - 4.00 mm³ in 4 cells, around (-6.50, 6.50, 15.50)
    Trimmed  no whiskers
    Solid    2.16 cm³ in 2,160 cells
    Open     5,778 empty cells
    Sealed   no pockets
    Loose    no pieces
    Chamber  the largest holds a ball of 3.31 mm, at (2.00, 0.00, 3.50)
    Route    no ball can pass from bottom to top
             it can't go around a base or a rim, so try `through x`

    """
  expect_report(plan, expected)
}

test "trimming comes before filling, whatever the order of the lines" with scenarios {
  plan = """
    fill sealed
    shape cylinder 19 16
    surface diamond 12
    wall 4 0 along x
    cell 1
    trim whiskers under 3
    """
  expected = """
    Grid     21 x 21 x 18 cells of 1 mm
    Trimmed  1 whisker, 1.00 mm³ in 1 cell
             - 1.00 mm³ in 1 cell, around (3.00, 9.00, 0.50)
    Filled   14 pockets, 28.00 mm³ in 28 cells
             - 2.00 mm³ in 2 cells, around (-6.00, -6.00, 3.00)
             - 2.00 mm³ in 2 cells, around (-6.00, 0.00, 3.00)
             - 2.00 mm³ in 2 cells, around (-6.00, 6.00, 3.00)
             - and 11 more
    Solid    2.83 cm³ in 2,832 cells
    Open     5,106 empty cells
    Sealed   no pockets
    Loose    no pieces
    Chamber  the largest holds a ball of 3.00 mm, at (8.00, 1.00, 1.50)
    Route    a ball of 1.41 mm passes from bottom to top, by way of 23 cells
             the narrowest doorway is at (8.00, -1.00, 3.50)
             there it's the outer shape that stops a larger ball, and not the walls alone
    Caution  a wall is over a quarter of the shortest period
             it may come out much too thick, and seal passages

    """
  expect_report(plan, expected)
}

test "Trimmed is after Dropped and before Filled" with scenarios {
  plan = """
    shape cylinder 19 16
    surface gyroid 13
    wall 2.2
    cell 1
    fill sealed
    trim whiskers under 2
    drop loose
    base 1
    through z
    """
  expected = """
    Grid     21 x 21 x 18 cells of 1 mm
    Dropped  1 piece, 1.00 mm³ in 1 cell
             - 1.00 mm³ in 1 cell, around (9.00, -3.00, 15.50)
    Trimmed  1 whisker, 1.00 mm³ in 1 cell
             - 1.00 mm³ in 1 cell, around (-3.00, -9.00, 15.50)
    Filled   no pockets
    Solid    2.51 cm³ in 2,510 cells
    Open     5,428 empty cells
    Sealed   no pockets
    Loose    no pieces
    Chamber  the largest holds a ball of 3.16 mm, at (5.00, 6.00, 3.50)
    Route    no ball can pass from bottom to top
             it can't go around a base or a rim, so try `through x`

    """
  expect_report(plan, expected)
}

test "`drop loose` leaves nothing loose, not even what trimming cuts off" with scenarios {
  plan = "shape dome 13 9\nsurface gyroid 13\nwall 2 0 along z\ncell 1\ntrim whiskers under 2\n"
  piece =
    "1 piece, 2.00 mm³ in 2 cells\n         - 2.00 mm³ in 2 cells, around (-1.50, -2.00, 7.50)"
  with_tool(() => {
    expect report_of(plan).contains("Loose    {piece}\n")
    printed = report_of(plan + "drop loose")
    expect printed.contains("Dropped  {piece}\nTrimmed  6 whiskers, 6.00 mm³ in 6 cells\n")
    expect printed.contains("Solid    227.00 mm³") and printed.contains("Loose    no pieces")
  })
}

test "pieces that are dropped before and after trimming are listed together" with scenarios {
  plan = """
    shape box 9 8 7
    surface gyroid 8
    wall 2 0 along z
    cell 1
    trim whiskers under 2
    drop loose
    through x
    """
  expected = """
    Grid     11 x 10 x 9 cells of 1 mm
    Dropped  3 pieces, 5.00 mm³ in 5 cells
             - 2.00 mm³ in 2 cells, around (-1.00, -3.00, 5.50)
             - 2.00 mm³ in 2 cells, around (3.00, 3.00, 5.50)
             - 1.00 mm³ in 1 cell, around (4.00, -3.50, 0.50)
    Trimmed  22 whiskers, 22.00 mm³ in 22 cells
             - 1.00 mm³ in 1 cell, around (0.00, -3.50, 4.50)
             - 1.00 mm³ in 1 cell, around (1.00, -2.50, 4.50)
             - 1.00 mm³ in 1 cell, around (-1.00, -1.50, 4.50)
             - and 19 more
    Solid    167.00 mm³ in 167 cells
    Open     823 empty cells
    Sealed   no pockets
    Loose    no pieces
    Chamber  the largest holds a ball of 3.00 mm, at (-3.00, -2.50, 5.50)
    Route    a ball of 1.41 mm passes from left to right, by way of 16 cells
             the narrowest doorway is at (0.00, 2.50, 5.50)
             there it's the outer shape that stops a larger ball, and not the walls alone

    """
  expect_report(plan, expected)
}
