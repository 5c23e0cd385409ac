# Through the Glass Sponge

This is a command for someone who designs 3D-printed lamps and aquarium shelters out of spongelike
lattices, and wants to check a design before printing it. You describe an outer shape and the
repeating surfaces that fill it, in a few lines of text. The command divides that into small cubic
cells, and finds the largest ball that can travel through it, the pockets that are sealed inside it
and the pieces that would fall off. It can also draw the lattice cut open, clean those flaws away
and save a model to print.

## Checking a design
Here is the whole design of a lamp, from examples/lamp.sponge:

    # A table lamp. Its gyroid twists as it rises, and thins to let more light out at the top.
    shape vase 56 84 72 54 66 140
    hollow 11
    base 4
    rim 2.5
    twist 50
    surface gyroid 19
    wall 2.8 1.4 along z
    cell 0.6
    through x

Build the command, and run it on that design:

    stet build -o tmp/sponge
    tmp/sponge examples/lamp.sponge --svg tmp/lamp.svg --stl tmp/lamp.stl

In a few seconds, it saves a sheet of pictures and a model, and prints this report:

    Grid     142 x 142 x 235 cells of 0.6 mm
    Solid    107.55 cm³ in 497,931 cells
    Open     4,240,609 empty cells
    Sealed   no pockets
    Loose    no pieces
    Chamber  the largest holds a ball of 59.91 mm, at (-0.30, -0.30, 37.60)
    Route    a ball of 4.60 mm passes from left to right, by way of 264 cells
             the narrowest doorway is at (-27.90, -20.70, 46.60)

An empty cell is open if air can reach it from outside, and is otherwise in a sealed pocket. The
largest solid piece is the body of the print, and any other piece is loose. The lamp has neither
flaw. Its largest chamber holds a ball of 59.91 mm, but the largest ball that the command can get in
at one side and out at the other is 4.60 mm across. The doorway is the place that stops a larger
one. A ball's diameter is always rounded down.

There are two more examples. The first has pockets and loose pieces, and the second is a shelter.

    tmp/sponge examples/flawed.sponge --ppm tmp/flawed.ppm --cut half --size 1200
    tmp/sponge examples/shelter.sponge --route tmp/route.csv

## Options
| Option | Meaning |
|-|-|
| `--svg FILE` | A sheet with a cutaway, the whole object, a map and a chart of clearance, and the report |
| `--ppm FILE` | The lit view alone |
| `--route FILE` | The route's cells as CSV, with the diameter of the ball that clears the walls at each |
| `--stl FILE` | The whole print as a binary STL, in millimeters, at the design's own coordinates |
| `--cut wedge`, `half`, `top` or `off` | What's cut away. The cut passes through the doorway |
| `--turn DEGREES`, `--tilt DEGREES` | Look from elsewhere. A wedge or a half turns with the camera |
| `--size PIXELS` | The view's width and height, 800 by default |

The route is gold, the ball in its narrowest doorway green, sealed pockets violet and loose pieces
red. They all show faintly through whatever hides them.

A mistake in the design exits with 1, and other errors with 2. Those include an output that would
replace the design or another output, or that's a link to nothing.

## Writing a design
A design is a text file. It needs a `shape`, a `surface` and a `wall`, and `#` starts a comment.
Lengths are in millimeters. The shape stands on the origin, with x to the right, y away and z up.

| Line | Meaning |
|-|-|
| `shape box 60 40 30` | Or `sphere DIAMETER`, `dome DIAMETER HEIGHT`, `cylinder DIAMETER HEIGHT`, or `vase` with its diameters from the bottom up and then its height |
| `surface gyroid 20` | A surface and its period. The others are `primitive`, `diamond`, `neovius`, `iwp` and `fischer_koch`. Several lines make a blend |
| `surface diamond 25 weight 0 1 along z` | Its share of the blend, as one number or a ramp |
| `wall 2` or `wall 3 1.5 2 along radius` | The wall's thickness, as one number or a ramp |
| `wall 5 near 0 -30 80 within 25` | Another thickness around a point. 0 opens a window |
| `hollow 10` | Keep only this depth of lattice. A flat top or bottom is left open |
| `base 4`, `rim 3` | A solid floor, and a solid band around the top. Without `hollow`, the band is a lid |
| `twist 50` | Turn the lattice by this many degrees as it rises |
| `cell 0.5` | The size of a cell. By default the longest side has 160 |
| `through x` | The axis that the ball travels along. By default it's `x` with a `base` or a `rim`, and `z` without |
| `drop loose` or `drop loose under 5` | Remove every loose piece, or those of less than 5 mm³. The largest piece, which is the body, stays |
| `trim whiskers` or `trim whiskers under 2` | Remove every whisker, which hangs on only by edges or corners of cells, or those of less than 2 mm³ |
| `fill sealed` or `fill sealed under 5` | Make every sealed pocket solid, or those of less than 5 mm³ |

A ramp is several values and a direction. The values are spread evenly along `x`, `y`, `z` or
`radius`, and joined smoothly. Where the weights are all 0, there's no lattice.

## Cleaning and printing
Dropping comes first, whatever the order of the lines, then trimming, and filling sees the pockets
as they then are. A limit is from 0.001 to 1,000,000 mm³, and what's exactly at it stays. After
Grid, the report lists what was Dropped, Trimmed and Filled, if the design has those lines.
Everything else is of the cleaned print: the other measurements, the route, the CSV, the pictures
and the model.

A part is a set of solid cells that are joined face to face, and a whisker is any part but the
largest of its piece. The whiskers of a piece that's dropped first go with it, and aren't listed.
Trimming can cut loose a whisker that's too large to trim, or shrink a piece to under the limit of
`drop loose under`. If the design asks to be rid of such a piece, it's dropped after the trimming,
and is listed under Dropped at the size that it then has. Otherwise it's reported as loose.

Where a wall is thinner than a cell, much of it can hang together only by edges. Then
`trim whiskers` with no limit takes large parts too, so read the Trimmed entry before you print.

The model is watertight. It holds the middles of just the solid cells, and has one closed surface
for the body, one for each loose piece and one for each pocket. Its corners are on the design's
smooth surface, to within 1/64 of a cell, and the shape's flat faces are flat. A sharp edge is
beveled by up to a cell, and where two cells share only a corner, the neck between them can be far
too thin to print. `trim whiskers` removes what hangs only by such necks. The lamp's model is 45 MB,
and cells of half the size make it four times that.

## Known limits
- A real ball can be larger than the reported one, so the report doesn't show that a fish is kept
  out. Cells count as whole cubes, so expect the ball to come out up to three cells too small. A
  square bore of 4 mm gets a ball of 3.00 mm with `cell 1`.
- A ball can go around a floor that's made by `wall`, in the first or last tenth of its way. A floor
  that's made by `base` stops it.
- Thick walls can come out much too thick, and seal passages. The report's caution about that can
  miss, and can be a false alarm. "Thick walls" below has examples.
- Where one surface fades out over a much fainter one, the walls are the blend's own, and may narrow
  the passages.
- A tiny flaw can be listed as 0.00 mm³.
- `--cut top` can cut away nearly everything, and the lit views can crop a very large ball.
- `--route out > out` loses the printed report.
- Running out of memory doesn't exit with 2, but with 102, unless the system kills the run first.
  A run needs 20 to 25 bytes a cell. With `cell 0.25`, the lamp has 65 million cells, and takes
  1.3 GB and about a minute on four cores. Cleaning it and saving every output takes 1.6 GB, and
  about half a minute more.

## Finer points
### Where the ball may go
So that it can't just go around, the ball has to stay inside the outer shape, except in the first
and last tenth of its way. Along z, it also has to stay inside in each layer of cells that's in the
base or the rim. So a base or a lid stops it, and it passes an open rim only through the mouth. Its
middle always stays on the grid, which goes a cell beyond the shape. The report says when the outer
shape or the grid's edge limits the ball.

### Ties
A cell is judged by its middle. One whose middle is exactly at the top of the base, at the bottom of
the rim or at a box's `hollow` depth isn't in that base, rim or shell. That goes by the numbers as
they're written, with the default cell too. A layer whose middle is exactly where the weights are
all 0 is empty, so `weight 1 0 1 along z` can part the print in two.

### Thick walls
A wall's thickness is estimated from its formula's value and slope, and the report describes the
cells as they were sampled. The error is small for a thin wall, and grows with its share of the
period. `gyroid 20` stays within about a tenth up to `wall 8`. `primitive 20` is about a tenth too
thick with `wall 4`, and over a quarter with `wall 6`. With `wall 8` it's about double or more,
which seals necks that ought to be open. A blend can also get pockets of a few cells inside a wall,
as both pockets of examples/shelter.sponge are.

So the report ends with a caution if any thickness that's written in a `wall` line, a ramp's or a
`near`'s too, is more than a quarter of the shortest period and less than half of the longest. Every
`surface` line counts, whatever its weight, since even a little of a fine surface swells the walls:
`gyroid 40` with `fischer_koch 5 weight 0.2` and `wall 4` is 92% solid, where true walls would make
about 45%. The rule only reads those numbers, and measures nothing, so it can be wrong:
- It can warn of a wall that's sound, such as `gyroid 20` with `wall 6`, or of a surface or a `near`
  that has no effect on the print.
- A thinner wall can swell with no caution. `wall 5` seals the passages of `neovius 20`, and makes a
  solid block of `fischer_koch 20`. A twist shortens the waves too, and isn't counted.
- A wall of half the longest period or more fills the space, and is taken to be meant to. The
  thicknesses that a ramp or a `near` only passes through aren't counted.

## What's proved, and what's only tested
In short, it's proved that the route is the widest on the grid, that every pocket and loose piece is
found, and that cleaning changes only what it lists. Turning a design into cells, writing out the
numbers, drawing the pictures and making the model are only tested. `stet prove` checks the proofs,
and `stet test --scripts` runs the tests, among them the examples at the top of this page.

The proofs are about the sampled cells, and not the smooth design. In all of them, a ball is centered
on the middle of a cell, so a real ball may fit where the report's doesn't.

This is proved of the ball:
- Each cell's clearance is exactly the largest ball there that overlaps no solid cell.
- The route goes from the first layer of cells to the last, face to face, and its ball fits at every
  cell. It keeps inside the outer shape, as "Writing a design" describes.
- No such route lets a larger ball through, or the same ball in fewer cells. If none is reported,
  there is none.
- A route from bottom to top is inside the outer shape in every layer of the base and the rim, and
  there's no route if one of those layers is solid right across.
- At the doorway, the walls or the outer shape leave no room for a larger ball. If the route has
  several such cells, it's the last that a larger ball can get next to, or else the route's first
  cell. From there on, a larger ball can't join the route.
- The chamber's ball is the largest that fits among the walls and inside the outer shape.

This is proved of pockets and loose pieces:
- An empty cell is open if a path of empty cells leads to it from the grid's border, face to face,
  and is sealed otherwise.
- Each sealed cell is in just one pocket, with all the sealed cells that it's joined to face to
  face. There are no pockets just when no cell is sealed.
- Solid cells that share even a corner are in one piece. The body is the piece with the most cells,
  or of those, one that reaches lowest. Every other piece is loose, even a single cell, and nothing
  else is.
- Each pocket and loose piece is counted once, with its true number of cells, the largest first.

This is proved of cleaning:
- It drops just the loose pieces that are under their limit, and then trims just the whiskers that
  are under theirs. If it trimmed any, it drops again. Last, it fills just the pockets that are under
  their limit. It changes no other cell, and all the measurements above are of the cleaned cells.
- Dropping spares the piece that's largest at the time, and trimming spares each piece's largest
  part. But with both lines, some of the first body can still be dropped, even its largest part,
  once trimming has split or shrunk it. That can be half of the print, so read the Dropped entry.
- No loose piece, whisker or pocket under its limit is left, and none at all by a line that has no
  limit.

This is proved of the report:
- A run that succeeds prints it, and it depends on the design's text alone, whatever the cut or the
  camera.
- Its lines are made from the measurements above: the solid and open cells, the pockets, the loose
  pieces, what was dropped, trimmed and filled, and the route's ball, length and doorway. Each list
  has its number and total size, its three largest and how many more there are.
- With no route, it suggests `through x` just when the way is along z and the design has a base or a
  rim.
- The code that makes the pictures, the CSV and the model is given the same measurements. That they
  show them truly is only tested.

The proofs begin at the sampled cells, and end at numbers of cells. So a mistake in sampling gives a
true report of the wrong cells. These are only tested:
- Reading a design, sampling it into the cells that are solid or outside the outer shape, and
  finding the layers of its base and its rim. The cells of a base, a rim and a box's shell, and
  those where the weights run out, are compared with exact arithmetic.
- Turning a limit in mm³ into a number of cells.
- Which is the body, or a piece's largest part, of several that are as large and reach as low.
- Writing out a count, a size or a place, and finding the middle of a pocket, a piece or a whisker.
- The rest of the report: joining its lines into text, their order, that it has no other lines, the
  words for the grid and the chamber, the remark about what limits the ball, and the cautions. The
  CSV's rows are only tested too. Both are compared whole on small designs, with counts and groups
  from a slow search.
- That each output is saved in its own file, and none over the design.
- Which route is taken, of those that are as wide and as short.
- The pictures. Tests read the pixels to see that the green ball is in the doorway at its true size,
  that loose pieces are red where they are, and that small flaws are ringed. They check the sheet's
  marks for the doorway too, and that its disc is off the labels. They don't check the lighting,
  except that a dropped lid, a wall of 0 and a weight of 0 leave no shadow.
- The model and its file. The triangles between eight cells are tried for all 256 ways that those
  can be solid, against every neighbor that they can have. Whole models, of random cells and of
  designs, are checked for their edges, their surfaces and the middles that they hold. Tests also
  measure the sphere and the lamp's underside, and another program reads the saved files back.

It isn't proved that a run finishes. Indexes and sums that the compiler can't prove safe are checked
as the program runs, which stops if one is wrong.
