#!/bin/sh
# Draws a fine grid with the built program, and checks that the view changes nothing but the picture.
set -eu

cat > flawed.sponge <<'END'
shape box 64 52 46
surface primitive 20 weight 1 1 0 0 along x
surface gyroid 24 weight 0 0.2 1 1 along x
wall 8.6 6 2 1.8 along x
cell 0.32
END

"$PROGRAM" flawed.sponge --route first.csv --svg sheet.svg --size 300 > first
"$PROGRAM" flawed.sponge --route second.csv --ppm view.ppm --size 300 --cut top --turn 130 > second
cmp first second
cmp first.csv second.csv
grep -q '^Sealed   [0-9]* pockets' first
grep -q '^Loose    [0-9]* pieces' first
[ "$(wc -c < view.ppm)" -eq $((15 + 300 * 300 * 3)) ]

# Another program's readers accept the sheet, and the three PNGs in it.
python3 - <<'END'
import base64, struct, zlib
from xml.etree import ElementTree

images = ElementTree.parse("sheet.svg").findall(".//{*}image")
assert len(images) == 3
for image in images:
    png = base64.b64decode(image.get("href").split(",")[1])
    width, height = struct.unpack(">II", png[16:24])
    assert len(zlib.decompress(png[41:-16])) == height * (1 + 3 * width)
END
