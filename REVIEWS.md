# Reviews

## 2027-01-07, of f4bee8f
Three bugs, of which the first matters most. In the designs below, `;` stands for a new line.

### Bugs
**1. Where the weights fade to 0, a false wall can close the whole print.**

    shape box 20 20 42
    surface gyroid 20 weight 1 1 1 0 0 along z
    wall 2
    cell 0.6

- Right: the lattice ends at z = 31.5 with its passages open, since NOTES.md says that there's no
  lattice where the weights are all 0, and nothing asks for a lid. With a height of 41.99 or 42.01,
  a ball of 5.19 mm passes, and the piece near (9.2, 8.7, 30.9) is reported as loose.
- Seen: "no ball can pass from bottom to top", with no caution, and that piece isn't reported. All
  1,089 cells at z = 31.5 are solid, against about 300 in each layer below. The STL has the lid too.
- It also happens along x, and at other round sizes. With `weight 1 1 1 1 0 0 along z`, 13 of the 46
  whole heights from 15 to 60 are blocked. `weight 1 0 0 0 0 along z` is at 20, with `cell 0.4`.

**2. A layer whose middle is exactly at the top of the base is often put in the base.**

    shape box 20 20 20; surface gyroid 20; wall 2; cell 0.4; base 3

- Right: 49,948 solid cells, as with `base 2.999`. NOTES.md says that the layer at z = 3 isn't in the
  base. `rim 3` does leave its layer out.
- Seen: 51,584 cells, as with `base 3.001`. So too with `base 1`, and with heights of 30 and 40.
- It can change the route. With `base 0.2; through z`, no layer is in the base, so a ball should
  pass, as one does with `cell 0.5; base 0.25`. It says "no ball can pass".

**3. Where the weights fade to 0, the pictures show teeth that the print doesn't have.**

    shape box 40 40 40; surface gyroid 20 weight 1 1 0 0 along z; wall 2

- Right, with `--svg FILE --cut off --tilt 40`: walls with smooth tops. That's how
  `shape box 40 40 26.75` is drawn with no weights, and it has the same 831,696 solid cells.
- Seen: the tops of several walls are cut into rows of saw teeth. The report isn't affected.

### For the owner to decide
- **Trimming specks can cost half of the print, with no caution.** This is NOTES.md's open question.
  `shape box 30 30 30; surface diamond 17; wall 2 0 2 along z; cell 1; drop loose; trim whiskers under 2`
  drops the whole lower half, 2,332 of 5,102 cells. It's listed under Dropped. The half that goes can
  even be the body's largest part, as with `shape box 9 9 16` and `diamond 13`, where the limit keeps
  the top and plain `trim whiskers` keeps the bottom.
- **A ball goes around a floor that's made by `wall`,** if that's in the first tenth of its way.
  `shape vase 20 50 50 60; surface gyroid 20; cell 0.5`, with `wall 12 12`, eighteen 2s and `along z`,
  has a solid bottom, but "a ball of 1.65 mm passes from bottom to top".
- **A thick wall's estimate can seal passages, with no caution.** README.md says so, but the report
  doesn't. `shape box 40 40 40; surface primitive 20; wall 8; cell 0.4` has 27 pockets and no route.
- **A ball can be larger than reported,** which matters if a shelter has to keep large fish out. The
  4 mm bore of `shape box 12 12 12; surface gyroid 20; wall 20; hollow 4; cell 1` gets a 3.00 mm ball.
- **`--route out.txt > out.txt` replaces the report with the CSV,** and exits with 0. Does rule 8
  count the report as an output?
- **A small flaw's volume can print as 0,** as in "0.00 mm³ in 3 cells" with `cell 0.1`. That's no
  help in choosing a limit for `under`.

### What else was tried, and held
- 2,500 random small designs, of every shape, with blends, ramps, spots and all three cleaning lines,
  against a separate program that began with the cells read back from the uncleaned STL. What was
  dropped, trimmed, filled, sealed and loose agreed, with its ties and exact limits. Each cleaned
  model was closed and held just the right cells, each CSV was connected and had the true clearances,
  and each SVG parsed. The 257 designs with no solid cell were refused.
- Models of boxes whose sides are a whole number of cells and a half.
- Outputs through hard and soft links, to pipes, folders, a full disk and the design itself. Designs
  from a pipe, empty, cut short, doubled, with CR LF or a byte-order mark, and with extreme numbers.
- 65 million cells took 32 s as a hollow sphere, and 72 s as a box that's mostly air. A lattice bar
  16,000 cells long took 4 s with a sheet and a model, and a nearly empty one 32 s with neither.
- The sheet of examples/flawed.sponge in a browser, the lamp's report, and both whisker counts.

## 2027-01-07, a second review, of a69acdf
The code is as it was, so the three bugs above stand. This review looked at the pictures, the sheet
and the sampling, and found three more, all small. As above, `;` stands for a new line.

### Bugs
**4. A layer whose middle is exactly at the bottom of the rim is sometimes put in the rim.**

    shape box 20 20 32; surface gyroid 20; wall 2; cell 0.4; rim 3

- Right: 72,924 solid cells, as with `rim 2.999`. NOTES.md says that the layer at z = 29 isn't in the
  rim.
- Seen: 74,728 cells, as with `rim 3.001`. So bug 2 isn't the base's alone, though it's rarer here:
  11 of the 329 such ties that I tried, among them heights of 34 and 36 with `rim 5`.

**5. A wall of 0 still casts shadows, and leaves marks on the base.**

    shape box 40 40 40; surface gyroid 20; wall 0; base 2; through z

- Right, with `--ppm FILE --cut off --tilt 60`: a plain flat slab, since that's the whole print. With
  `surface gyroid 20 weight 0`, the STL is the same byte for byte, and the slab is drawn plain.
- Seen: the slab is dim, and has the gyroid's pattern on it, as if carved. A faint shadow of the
  missing lattice lies on the floor.
- A window does it too. With `wall 2; wall 0 near 0 -20 0 within 36` in place of `wall 0`, and
  `--cut off --turn 0 --tilt 30`, the bare base in the window looks rippled. The report isn't affected.

**6. On the sheet, a large ball spills out of the slice and over the next figure's words.**

    shape cylinder 40 40; surface gyroid 15; wall 20; hollow 3

- Right, with `--svg FILE`: each figure keeps to its own panel, and its labels can be read.
- Seen: the slice's green disc runs behind the color key and into the chart below. The key's
  "33.32 mm ball", the chart's title and its "49.98 mm or more" are partly pale on bright green, and
  hard to read. The two lit views cut off the bottom of the ball.
- An ordinary lampshade's disc crosses into the chart too:
  `shape cylinder 60 60; surface gyroid 15; wall 2; hollow 5; rim 3; through z`.

### For the owner to decide
- **A little of a fine surface, blended in as a texture, makes the walls far too thick,** with no
  caution. Take `shape box 40 40 40; surface gyroid 40; surface fischer_koch 5 weight 0.2; wall 4`.
  What's within 2 mm of that blend's surface is 29.8 cm³, by a separate program. The report has
  59.10 cm³ of the box's 64, 24,190 pockets and a ball of 0.25 mm. With `wall 6` it's a solid block,
  against 39.1 cm³. With no texture, the two programs agree to 0.3%. README.md says that the error
  grows with a wall's share of "the period", and NOTES.md that half "a period" fills the space. Neither
  says that in a blend, a short period counts even at a small weight. Should the report caution?
- **`--cut top` can cut away nearly the whole print.** A hollow vase that widens upward has its doorway
  at the bottom, so `shape vase 30 60 60; surface gyroid 15; wall 2; hollow 5` is drawn as a ball and a
  few slivers. That's as README.md says, but there's no way to choose the cut's height.
- **Does the rule for a tie at the base or the rim hold for `hollow`?** NOTES.md doesn't say.
  `shape box 20 20 20; surface gyroid 20; wall 20; hollow 3; cell 0.4` is 7 cells thick on two sides
  and 8 on the others. It has 63,750 cells, against 60,200 with `hollow 2.999`.

### What else was tried, and held
- 1,200 random designs, of every shape, each also with its lines shuffled, its surfaces given twice,
  and its weights scaled. The counts of cells never changed. With all lengths ten times as large, 14
  did. I didn't trace each, but 12 have a base, a rim or `hollow`, and the other two moved 2 and 6 cells.
- 639 of those designs with the cell that their caution suggests. Each ran, with no caution.
- A wall of exactly half a period, for every pair of surfaces at two sizes of cell. It filled the box.
- 24 lit views of hollow, flat, flared, windowed and cleaned prints, and three sheets in a browser.
- `-`, an empty name and another option in place of a file, the design as /dev/stdin and as an output,
  other spellings of its path, `--turn nan`, a comment that isn't UTF-8, and a picture of one pixel.
- A sheet with 73,298 loose pieces took 11 s, and one at `--size 5000` 32 s and 125 MB. A hollow vase
  of 140 diameters and 14 million cells took 33 s with its model, against 9 s with 5 diameters.
