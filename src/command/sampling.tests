// Reports on designs whose weights fade out, or that have a face at the middles of a layer.
import server/scenarios
import ../main { expect_report, report_of, with_tool }

test "weights that fade out at a layer's middle leave no lid" with scenarios {
  plan = """
    shape box 13 13 42
    surface gyroid 17 weight 1 1 1 0 0 along z
    wall 2
    cell 0.6
    """
  expected = """
    Grid     24 x 24 x 72 cells of 0.6 mm
    Solid    1.99 cm³ in 9,209 cells
    Open     32,263 empty cells
    Sealed   no pockets
    Loose    no pieces
    Chamber  the largest holds a ball of 10.78 mm, at (-0.90, -0.90, 36.30)
    Route    a ball of 3.00 mm passes from bottom to top, by way of 91 cells
             the narrowest doorway is at (-5.10, 0.30, 4.50)
             there it's the outer shape that stops a larger ball, and not the walls alone

    """
  expect_report(plan, expected)
}

test "weights that fade out along x leave no wall across the way" with scenarios {
  plan = """
    shape box 42 11 11
    surface primitive 16 weight 1 1 1 0 0 along x
    wall 2
    cell 0.6
    through x
    twist 10
    """
  expected = """
    Grid     72 x 20 x 20 cells of 0.6 mm
    Solid    1.17 cm³ in 5,423 cells
    Open     23,377 empty cells
    Sealed   no pockets
    Loose    1 piece, 3.24 mm³ in 15 cells
             - 3.24 mm³ in 15 cells, around (9.74, 2.34, 10.48)
    Chamber  the largest holds a ball of 10.20 mm, at (15.30, -0.30, 5.20)
    Route    a ball of 2.54 mm passes from left to right, by way of 73 cells
             the narrowest doorway is at (-9.30, -0.30, 1.60)
             there it's the outer shape that stops a larger ball, and not the walls alone

    """
  expect_report(plan, expected)
}

test "the layer where the weights reach 0 is empty, and hides no loose piece" with scenarios {
  with_tool(() => {
    printed =
      report_of("shape box 20 20 42\nsurface gyroid 20 weight 1 1 1 0 0 along z\nwall 2\ncell 0.6")
    expect printed.contains(" in 17,190 cells\nOpen") and printed.contains("Loose    2 pieces")
    expect printed.contains("a ball of 5.19 mm passes")
  })
}

test "weights that are 0 at just one layer part the print in two" with scenarios {
  plan = """
    shape cylinder 17 21
    surface gyroid 13 weight 1 0 1 along z
    wall 2
    cell 1
    """
  expected = """
    Grid     19 x 19 x 23 cells of 1 mm
    Solid    2.01 cm³ in 2,013 cells
    Open     6,290 empty cells
    Sealed   no pockets
    Loose    2 pieces, 997.00 mm³ in 997 cells
             - 996.00 mm³ in 996 cells, around (-0.11, 0.11, 4.97)
             - 1.00 mm³ in 1 cell, around (6.00, -6.00, 0.50)
    Chamber  the largest holds a ball of 3.16 mm, at (-5.00, -1.00, 2.50)
    Route    a ball of 1.73 mm passes from bottom to top, by way of 43 cells
             the narrowest doorway is at (-5.00, -1.00, 1.50)

    """
  expect_report(plan, expected)
}

test "a surface that fades out over a much fainter one narrows the passages" with scenarios {
  plan = """
    shape box 13 13 42
    surface gyroid 17 weight 1 1 1 0 0 along z
    surface diamond 19 weight 0.01
    wall 2
    cell 0.6
    """
  expected = """
    Grid     24 x 24 x 72 cells of 0.6 mm
    Solid    2.75 cm³ in 12,741 cells
    Open     28,731 empty cells
    Sealed   no pockets
    Loose    1 piece, 0.22 mm³ in 1 cell
             - 0.22 mm³ in 1 cell, around (-6.30, 6.30, 31.50)
    Chamber  the largest holds a ball of 4.91 mm, at (2.10, 0.30, 3.90)
    Route    a ball of 2.54 mm passes from bottom to top, by way of 109 cells
             the narrowest doorway is at (-0.30, 0.30, 31.50)

    """
  expect_report(plan, expected)
}

test "a layer whose middle is at the top of the base isn't in it" with scenarios {
  plan = """
    shape box 12 10 20
    surface primitive 14
    wall 2
    cell 0.4
    base 1
    twist 10
    """
  expected = """
    Grid     32 x 27 x 52 cells of 0.4 mm
    Solid    997.12 mm³ in 15,580 cells
    Open     29,348 empty cells
    Sealed   no pockets
    Loose    no pieces
    Chamber  the largest holds a ball of 9.00 mm, at (-0.20, 0.00, 13.80)
    Route    a ball of 4.41 mm passes from left to right, by way of 36 cells
             the narrowest doorway is at (-5.80, -0.80, 14.20)

    """
  expect_report(plan, expected)
}

test "a base of half a cell stops no ball" with scenarios {
  plan = """
    shape box 12 10 10
    surface gyroid 15
    wall 2
    cell 0.4
    base 0.2
    through z
    twist 10
    """
  expected = """
    Grid     32 x 27 x 27 cells of 0.4 mm
    Solid    487.62 mm³ in 7,619 cells
    Open     15,709 empty cells
    Sealed   no pockets
    Loose    no pieces
    Chamber  the largest holds a ball of 4.28 mm, at (1.80, 0.00, 3.80)
    Route    a ball of 2.82 mm passes from bottom to top, by way of 35 cells
             the narrowest doorway is at (4.20, -0.40, 9.80)
             there it's the outer shape that stops a larger ball, and not the walls alone
    Caution  these cells are coarse for this design, and may show false holes or pieces
             try `cell 0.20`

    """
  expect_report(plan, expected)
}

test "a layer whose middle is at the bottom of the rim isn't in it" with scenarios {
  plan = """
    shape box 12 10 34
    surface gyroid 15
    wall 2
    cell 0.4
    rim 5
    twist 20
    """
  expected = """
    Grid     32 x 27 x 87 cells of 0.4 mm
    Solid    2.00 cm³ in 31,285 cells
    Open     43,883 empty cells
    Sealed   no pockets
    Loose    no pieces
    Chamber  the largest holds a ball of 4.43 mm, at (-3.40, -2.40, 15.00)
    Route    a ball of 2.33 mm passes from left to right, by way of 37 cells
             the narrowest doorway is at (-4.20, 3.60, 15.40)
             there it's the outer shape that stops a larger ball, and not the walls alone

    """
  expect_report(plan, expected)
}

test "a cell whose middle is at a box's `hollow` depth is hollowed out" with scenarios {
  plan = """
    shape box 12 12 8
    surface gyroid 16
    wall 2
    hollow 1
    cell 0.4
    through z
    """
  expected = """
    Grid     32 x 32 x 22 cells of 0.4 mm
    Solid    121.34 mm³ in 1,896 cells
    Open     20,632 empty cells
    Sealed   no pockets
    Loose    no pieces
    Chamber  the largest holds a ball of 7.60 mm, at (-1.80, -1.40, 3.80)
    Route    a ball of 10.07 mm passes from bottom to top, by way of 23 cells
             the narrowest doorway is at (-0.20, 0.20, 0.20)

    """
  expect_report(plan, expected)
}
