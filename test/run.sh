#!/bin/sh
# Runs the built program, $PROGRAM, at its usual resolution.
set -eu

printf 'shape box 40 40 40\nsurface gyroid 20\nwall 2\n' > gyroid.sponge
"$PROGRAM" gyroid.sponge --route route.csv > report
cat report
grep -q '^Sealed   no pockets' report

# A gyroid's channels are about 0.43 of its period across. The wall takes 2 mm from that, and the
# cells up to two of their own widths.
ball=$(sed -n 's/^Route    a ball of \([0-9.]*\) mm.*/\1/p' report)
awk -v ball="$ball" 'BEGIN { exit !(ball > 6.1 && ball < 6.7) }'

# The saved route goes from below the box to above it, a cell at a time, with room for that ball.
awk -F, -v ball="$ball" '
  NR == 2 && $3 >= 0 { bad = 1 }
  NR > 1 && $4 < ball { bad = 1 }
  NR > 2 {
    step = sqrt(($1 - x) ^ 2 + ($2 - y) ^ 2 + ($3 - z) ^ 2)
    if (step < 0.23 || step > 0.27) bad = 1
  }
  { x = $1; y = $2; z = $3 }
  END { exit bad || z <= 40 }
' route.csv
