# Reviews

## 2027-01-07, of f4bee8f
Three bugs, of which the first matters most. In the designs below, `;` stands for a new line.

### Bugs
**1. Where the weights fade to 0, a false wall can close the whole print.**

    shape box 20 20 42
    surface gyroid 20 weight 1 1 1 0 0 along z
    wall 2
    cell 0.6

- Right: the lattice ends at z = 31.5 with its passages open, since NOTES.md says that there's no
  lattice where the weights are all 0, and nothing asks for a lid. With a height of 41.99 or 42.01,
  a ball of 5.19 mm passes, and the piece near (9.2, 8.7, 30.9) is reported as loose.
- Seen: "no ball can pass from bottom to top", with no caution, and that piece isn't reported. All
  1,089 cells at z = 31.5 are solid, against about 300 in each layer below. The STL has the lid too.
- It also happens along x, and at other round sizes. With `weight 1 1 1 1 0 0 along z`, 13 of the 46
  whole heights from 15 to 60 are blocked. `weight 1 0 0 0 0 along z` is at 20, with `cell 0.4`.

**2. A layer whose middle is exactly at the top of the base is often put in the base.**

    shape box 20 20 20; surface gyroid 20; wall 2; cell 0.4; base 3

- Right: 49,948 solid cells, as with `base 2.999`. NOTES.md says that the layer at z = 3 isn't in the
  base. `rim 3` does leave its layer out.
- Seen: 51,584 cells, as with `base 3.001`. So too with `base 1`, and with heights of 30 and 40.
- It can change the route. With `base 0.2; through z`, no layer is in the base, so a ball should
  pass, as one does with `cell 0.5; base 0.25`. It says "no ball can pass".

**3. Where the weights fade to 0, the pictures show teeth that the print doesn't have.**

    shape box 40 40 40; surface gyroid 20 weight 1 1 0 0 along z; wall 2

- Right, with `--svg FILE --cut off --tilt 40`: walls with smooth tops. That's how
  `shape box 40 40 26.75` is drawn with no weights, and it has the same 831,696 solid cells.
- Seen: the tops of several walls are cut into rows of saw teeth. The report isn't affected.

### For the owner to decide
- **Trimming specks can cost half of the print, with no caution.** This is NOTES.md's open question.
  `shape box 30 30 30; surface diamond 17; wall 2 0 2 along z; cell 1; drop loose; trim whiskers under 2`
  drops the whole lower half, 2,332 of 5,102 cells. It's listed under Dropped. The half that goes can
  even be the body's largest part, as with `shape box 9 9 16` and `diamond 13`, where the limit keeps
  the top and plain `trim whiskers` keeps the bottom.
- **A ball goes around a floor that's made by `wall`,** if that's in the first tenth of its way.
  `shape vase 20 50 50 60; surface gyroid 20; cell 0.5`, with `wall 12 12`, eighteen 2s and `along z`,
  has a solid bottom, but "a ball of 1.65 mm passes from bottom to top".
- **A thick wall's estimate can seal passages, with no caution.** README.md says so, but the report
  doesn't. `shape box 40 40 40; surface primitive 20; wall 8; cell 0.4` has 27 pockets and no route.
- **A ball can be larger than reported,** which matters if a shelter has to keep large fish out. The
  4 mm bore of `shape box 12 12 12; surface gyroid 20; wall 20; hollow 4; cell 1` gets a 3.00 mm ball.
- **`--route out.txt > out.txt` replaces the report with the CSV,** and exits with 0. Does rule 8
  count the report as an output?
- **A small flaw's volume can print as 0,** as in "0.00 mm³ in 3 cells" with `cell 0.1`. That's no
  help in choosing a limit for `under`.

### What else was tried, and held
- 2,500 random small designs, of every shape, with blends, ramps, spots and all three cleaning lines,
  against a separate program that began with the cells read back from the uncleaned STL. What was
  dropped, trimmed, filled, sealed and loose agreed, with its ties and exact limits. Each cleaned
  model was closed and held just the right cells, each CSV was connected and had the true clearances,
  and each SVG parsed. The 257 designs with no solid cell were refused.
- Models of boxes whose sides are a whole number of cells and a half.
- Outputs through hard and soft links, to pipes, folders, a full disk and the design itself. Designs
  from a pipe, empty, cut short, doubled, with CR LF or a byte-order mark, and with extreme numbers.
- 65 million cells took 32 s as a hollow sphere, and 72 s as a box that's mostly air. A lattice bar
  16,000 cells long took 4 s with a sheet and a model, and a nearly empty one 32 s with neither.
- The sheet of examples/flawed.sponge in a browser, the lamp's report, and both whisker counts.
