# Notes

## Rules that must always hold
1. The route is connected: it leads from one side to the other a cell at a time, and the reported
   ball fits at every cell of it.
2. No route that's allowed on the sampled grid lets a bigger ball through, or the same ball in fewer
   cells. If none is reported, there is none.
3. Every empty cell is either open or sealed, and it's open just when air can reach it from outside.
4. A cell's clearance is its true distance to the nearest solid cell, no more and no less.
5. Cutting the view open, or turning it, never changes the measurements.
6. Every piece that isn't joined to the body of the print is reported as loose, and nothing else is.
7. No route from bottom to top goes around a base or a rim.
8. No output ever replaces the design or another output of the same run. The printed report isn't
   one of those outputs.
9. Cleaning changes only the cells of the pieces, whiskers and pockets that it reports, and leaves
   none that its lines ask to be rid of. Rules 1 to 7 hold of the cleaned print.
10. The model is watertight, and is the print that was measured: a cell's middle is inside it just
    when that cell is solid, and it has one closed surface for the body, one for each loose piece
    and one for each pocket, and no others. The view never changes it.
11. No wall appears just because the weights all fade to 0. Where one surface fades out over a much
    fainter one, the walls are the blend's own.
12. Rounding never adds a layer to a base, a rim or a box's shell.

## Other rules
- A route "through" crosses the whole grid along one axis. The ball may be outside the outer shape
  only in the first and last tenth of the way, and along z not at a base or a rim.
- Air and the ball pass only between cells that share a face, and solid cells hold together if they
  share even a corner. So a crack along an edge doesn't open a pocket, and a piece that hangs by a
  hair isn't called loose.
- A wall's thickness is estimated from the formula's value and slope, and the report describes the
  cells as they were sampled, even where the estimate seals a neck or leaves a bubble in a wall.
- A wall that fades to 0 gets no caution. The crumbs that its thin edge sheds are reported as loose.
- The body is the solid piece with the most cells. If several tie, it's the one that reaches lowest,
  and then the one whose lowest layer reaches farthest to the front, and then to the left.
- A part is a set of solid cells that are joined face to face, and a whisker is any part but the
  largest of its piece, even of a loose one. If several tie, the largest is chosen as the body is.
- A whisker that's too large to trim, and hung only by one that was trimmed, is a loose piece.
- `drop loose` also takes what trimming leaves loose, before the filling. Such a piece is listed in
  order among the others, and the whiskers that it had already lost are listed under Trimmed.
- A layer whose middle is exactly at the top of the base, or at the bottom of the rim, is in
  neither, so the ball isn't held inside there. Nor is a layer above or below the shape.
- A cell whose middle is exactly the `hollow` depth from a box's nearest side is hollowed out. This
  tie and those of the base and the rim go by the numbers as written, with the default cell too.
- If no ball passes along z, any design with a `base` or a `rim` is told to try `through x`, even if
  that isn't what stops the ball.
- If several doorways are as narrow, the one named is the last that a larger ball can get up to, by
  a cell that shares at least a corner with it.
- If the outer shape or the grid's edge limits the ball at the doorway, and not the walls alone, the
  report says so. That's when it keeps a larger ball from a cell next to the doorway.
- A ball's diameter is rounded down. The largest chamber is wholly inside the outer shape.
- The report lists the three largest pockets and loose pieces, and counts the rest.
- The report adds a caution if a wall that the design names or a hollow shell is under two cells
  thick, a base or a rim is under one, or a wave is under eight cells long where the twist shortens
  it most. The caution suggests a cell that would do, unless a design with that cell is refused.
- A `wall … near` has its own thickness out to half its radius, and later ones go over earlier ones.
- Only the ratios of the weights matter. Where they're all 0, there's no lattice, even if that's
  only at the middle of one layer. A middle counts as at a ramp's 0 to within 1e-14 of its length.
- A wall of half a period or more fills the space.
- A design is refused if no cell is solid, if a length isn't from 0.001 to 1,000,000 mm, or if its
  grid is too large for 32-bit distances and counts: 16,384 cells on a side, or 4 billion in all.
  Memory, at about 20 bytes a cell, usually runs out first.
- An output that would overwrite the design or another output is refused, before anything is saved.
  So is any output that's a link to nothing, even if it's the only one. If two names for a new
  file differ only in case, on a disk that ignores it, the first is saved and the second refused.
- On the sheet's map, the ball is at its true size, and is cut off just short of the title and key.
- With no route, the CSV has only its header.
- A volume is compared with the limit of a `drop`, a `trim` or a `fill` in exact decimals, so two
  cells of 0.3 mm aren't under 0.054. Digits past a number's fifteenth may be rounded.
- The body that's never dropped is that of the design as sampled, and after trimming, the largest
  piece that's then left. If filling makes a kept piece larger than it, that piece is the body in
  the report, and the old body is loose.
- A piece or a whisker that's taken from a pocket which is then filled is listed as dropped or
  trimmed, and its cells are counted in the filled pocket too.
- Along z, the ball is held inside at the height of a base or a rim even if that has been dropped.
- A model of more triangles than an STL can count, about 4.29 billion, is refused with 2.
