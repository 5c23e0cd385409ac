# Notes

## Rules that must always hold
1. The route is connected: it leads from one side to the other a cell at a time, and the reported
   ball fits at every cell of it.
2. No route that's allowed on the sampled grid lets a bigger ball through, or the same ball in fewer
   cells. If none is reported, there is none.
3. Every empty cell is either open or sealed, and it's open just when air can reach it from outside.
4. A cell's clearance is its true distance to the nearest solid cell, no more and no less.
5. Cutting the view open, or turning it, never changes the measurements.
6. Every piece that isn't joined to the body of the print is reported as loose, and nothing else is.
7. No route from bottom to top goes around a base or a rim.
8. No output ever replaces the design or another output of the same run. The printed report isn't
   one of those outputs.
9. Cleaning changes only the cells of the pieces, whiskers and pockets that it reports, and leaves
   none that its lines ask to be rid of. Rules 1 to 7 hold of the cleaned print.
10. The model is watertight, and is the print that was measured: a cell's middle is inside it just
    when that cell is solid, and it has one closed surface for the body, one for each loose piece
    and one for each pocket, and no others. The view never changes it.
11. No wall appears just because the weights all fade to 0. Where one surface fades out over a much
    fainter one, the walls are the blend's own.
12. Rounding never adds a layer to a base, a rim or a box's shell.

## Other rules
Designs:
- A design is refused if no cell is solid, if a length isn't from 0.001 to 1,000,000 mm, or if its
  grid is too large for 32-bit distances and counts: 16,384 cells on a side, or 4 billion in all.
- A `wall … near` has its own thickness out to half its radius, and later ones go over earlier ones.
- Only the ratios of the weights matter. A middle counts as at a weight's 0 to within 1e-14 of the
  ramp's length.
- The report adds a caution if a written wall other than 0 or a hollow shell is under two cells
  thick, a base or a rim is under one, or a wave is under eight cells long where the twist shortens
  it most. The caution suggests a cell that would do, unless a design with that cell is refused.
  So a wall that fades to 0 gets no caution for that, though its thin edge sheds loose pieces.

The ball:
- Along z, the ball is held inside at the height of a base or a rim even if that has been dropped,
  but neither of those reaches a layer that's above or below the shape.
- A cell is next to the doorway if they share at least a corner. The report says that the outer
  shape or the grid's edge limits the ball when that keeps a larger one from such a cell.

Cleaning:
- Of pieces that are as large and reach as low, the body is the one whose lowest layer reaches
  farthest to the front, and then to the left. A piece's largest part is chosen in the same way. The
  body is chosen afresh after trimming and after filling, so if filling makes a kept piece the
  largest, the old body is reported as loose.
- A volume is compared with the limit of a `drop`, a `trim` or a `fill` in exact decimals, so two
  cells of 0.3 mm aren't under 0.054. Digits past a number's fifteenth may be rounded.
- A piece that's dropped after trimming is listed in order among the others, and the whiskers that
  it had already lost are listed under Trimmed.
- A piece or a whisker that's taken from a pocket which is then filled is listed as dropped or
  trimmed, and its cells are counted in the filled pocket too.

Outputs:
- Outputs that clash, or that are links to nothing, are refused before anything is saved. But if two
  names for a new file differ only in case, on a disk that ignores it, the first is saved and the
  second refused.
- On the sheet's map, the ball is at its true size, and is cut off just short of the title and key.
- With no route, the CSV has only its header.
- A model of more triangles than an STL can count, about 4.29 billion, is refused with 2.
