#!/bin/sh
# Saves models with the built program, and reads the files back as a slicer would.
set -eu

python3 - <<'END'
import math, os, re, struct, subprocess

def cross(a, b, c):
    u, v = [q - p for p, q in zip(a, b)], [q - p for p, q in zip(a, c)]
    return u[1] * v[2] - u[2] * v[1], u[2] * v[0] - u[0] * v[2], u[0] * v[1] - u[1] * v[0]

def dot(a, b):
    return a[0] * b[0] + a[1] * b[1] + a[2] * b[2]

def count(report, label):
    word = re.search(rf"^{label} +(\S+)", report, re.M)[1]
    return 0 if word == "no" else int(word.replace(",", ""))

# Returns a design's report, and the normal and the three corners of each triangle of its model.
def save(design):
    with open("design.sponge", "w") as file:
        file.write(design)
    command = [os.environ["PROGRAM"], "design.sponge", "--stl", "model.stl"]
    report = subprocess.run(command, check=True, capture_output=True, encoding="utf-8").stdout
    with open("model.stl", "rb") as file:
        saved = file.read()
    assert len(saved) == 84 + 50 * struct.unpack_from("<I", saved, 80)[0]
    return report, [(n[0:3], n[3:6], n[6:9], n[9:12]) for n in struct.iter_unpack("<12fH", saved[84:])]

# Checks a design's model against its report, and returns the report.
def check(design):
    report, records = save(design)
    triangles, owners = [], {}
    for normal, a, b, c in records:
        by_order = cross(a, b, c)
        assert dot(normal, by_order) > 0.9999 * math.hypot(*by_order) > 0
        owners[a, b] = owners[b, c] = owners[c, a] = len(triangles)
        triangles.append((a, b, c))
    assert len(owners) == 3 * len(triangles)

    # A surface that faces the air has a positive volume around a piece, and not around a pocket.
    volumes, unseen = [], set(range(len(triangles)))
    while unseen:
        waiting, volume = [unseen.pop()], 0
        while waiting:
            a, b, c = triangles[waiting.pop()]
            volume += dot(a, cross(a, b, c)) / 6
            found = {owners[b, a], owners[c, b], owners[a, c]} & unseen
            unseen -= found
            waiting += found
        volumes.append(volume)
    assert sum(volume > 0 for volume in volumes) == 1 + count(report, "Loose")
    assert sum(volume < 0 for volume in volumes) == count(report, "Sealed")
    print(f"{len(triangles)} triangles in {len(volumes)} surfaces")
    return report

flawed = """shape box 64 52 46
surface primitive 20 weight 1 1 0 0 along x
surface gyroid 24 weight 0 0.2 1 1 along x
wall 8.6 6 2 1.8 along x
cell 0.8
"""
before = check(flawed)
after = check(flawed + "drop loose\nfill sealed\n")
assert count(after, "Dropped") == count(before, "Loose") > 0 == count(after, "Loose")
assert count(after, "Filled") == count(before, "Sealed") > 0 == count(after, "Sealed")

# Trimming cuts some of this one's larger whiskers loose.
frayed = "shape box 9 8 7\nsurface gyroid 8\nwall 2 0 along z\ncell 1\ntrim whiskers under 2\n"
assert count(check(frayed), "Loose") == count(check(frayed + "drop loose\n"), "Dropped") == 3

lamp_design = """shape vase 56 84 72 54 66 140
hollow 11
base 4
rim 2.5
twist 50
surface gyroid 19
wall 2.8 1.4 along z
cell 0.6
"""
report, _ = save(lamp_design + "trim whiskers\n")
assert count(report, "Trimmed") == 153 and count(report, "Loose") == 0

# The lamp stands on a disk 56 mm across, and has nothing below that.
_, lamp = save(lamp_design)
assert min(z for _, *corners in lamp for _, _, z in corners) == 0
flat = sum(-cross(*corners)[2] / 2 for _, *corners in lamp if all(z == 0 for _, _, z in corners))
assert math.pi * 27.4**2 < flat < math.pi * 28.01**2
END
