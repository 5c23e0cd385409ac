#!/bin/sh
# Runs the examples of README.md as they're shown there, and checks the page's figures.
set -eu

project=$(dirname "$0")/..
mkdir examples tmp
cp "$project"/README.md .
cp "$project"/examples/*.sponge examples

python3 - <<'END'
import os, re, subprocess, textwrap
from pathlib import Path

page = Path("README.md").read_text("utf-8")

def run(*args):
    command = [os.environ["PROGRAM"], *args]
    return subprocess.run(command, check=True, capture_output=True, encoding="utf-8").stdout

def report_of(*lines):
    Path("design.sponge").write_text("\n".join(lines))
    return run("design.sponge")

# Whether the text is the whole of one of the page's indented blocks.
def is_shown(text):
    return "\n\n" + textwrap.indent(text, "    ") + "\n" in page

lamp, flawed, shelter = [run(*line.split()) for line in re.findall(r"\n    tmp/sponge (.*)", page)]
assert is_shown(Path("examples/lamp.sponge").read_text("utf-8"))
assert is_shown(lamp), lamp
assert sorted(os.listdir("tmp")) == ["flawed.ppm", "lamp.stl", "lamp.svg", "route.csv"]
assert f"model is {os.path.getsize('tmp/lamp.stl') / 1e6:.0f} MB" in page
assert "no pockets" not in flawed and "no pieces" not in flawed

# These are the examples under "Thick walls".
assert re.search(r"Sealed   2 pockets, .* in 3 cells", shelter)
box = "shape box 40 40 40"
textured = report_of(box, "surface gyroid 40", "surface fischer_koch 5 weight 0.2", "wall 4")
volume = float(re.search(r"Solid +(\S+) cm³", textured)[1])
assert f"is {volume / 64:.0%} solid" in page and "Caution" in textured

coarse_box = box + "\ncell 0.5"
assert "no ball can pass" in report_of(coarse_box, "surface primitive 20", "wall 8")
assert "Caution  a wall" in report_of(coarse_box, "surface gyroid 20", "wall 6")
sealed = report_of(coarse_box, "surface neovius 20", "wall 5")
assert "no ball can pass" in sealed and "Caution" not in sealed
block = report_of(coarse_box, "surface fischer_koch 20", "wall 5")
assert "Solid    64.00 cm³" in block and "Caution" not in block
END
