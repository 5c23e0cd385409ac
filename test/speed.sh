#!/bin/sh
# Compares the built program's processor time on jobs that ought to take about as long as each other.
set -eu

python3 - <<'END'
import itertools, os, resource, subprocess

def seconds(design, *options):
    with open("design.sponge", "w") as file:
        file.write(design)
    before = resource.getrusage(resource.RUSAGE_CHILDREN).ru_utime
    command = [os.environ["PROGRAM"], "design.sponge", *options]
    subprocess.run(command, check=True, stdout=subprocess.DEVNULL)
    return resource.getrusage(resource.RUSAGE_CHILDREN).ru_utime - before

def compare(name, taken, usual):
    print(f"{name}: {taken:.1f} s, against {usual:.1f} s")
    assert taken < 4 * usual, name

# Each of these has about a million cells.
lattice = "\nsurface primitive 20\nwall 2\ncell 1\n"
cube = seconds("shape box 100 100 100" + lattice)
for sides in ([7000, 10, 10], [500, 500, 2], [2500, 70, 4]):
    for order in sorted(set(itertools.permutations(sides))):
        box = "shape box {} {} {}".format(*order)
        compare(box, seconds(box + lattice), cube)

# A few loose pieces in one corner are far from most of the cells.
chipped = "shape box 500 500 12" + lattice + "base 1\nwall 0.05 near 250 250 0 within 40\n"
compare("cleaning", seconds(chipped + "drop loose\nfill sealed\n"), seconds(chipped))

# A wall of half a cell falls into tens of thousands of parts.
frayed = "shape box 100 100 100\ncell 1\nsurface gyroid 7.3\nwall 0.4\n"
compare("trimming", seconds(frayed + "drop loose\ntrim whiskers under 3\n"), seconds(frayed))

# Thin walls leave thousands of loose pieces, and thick ones pockets, each with a ring around it.
picture = ["--ppm", "view.ppm", "--size", "300"]
sound = seconds("shape box 100 100 100" + lattice, *picture)
for flaws, lines in (("pieces", "gyroid 7.3\nwall 0.08"), ("pockets", "gyroid 3.3\nwall 1.4")):
    design = f"shape box 100 100 100\ncell 1\nsurface {lines}\n"
    compare(f"a picture of {flaws}", seconds(design, *picture), sound)
END
