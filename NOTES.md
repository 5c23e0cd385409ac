# Notes

## Open questions about the spec
- **What is a route "through"?** The widest way past any object is around it, and the spec doesn't
  say what rules that out. Here a route crosses the whole grid along an axis that the design picks.
  The ball may be outside the outer shape only in the first and last tenth of the way.
- **Which cells touch?** The spec doesn't say. Here air and the ball pass only between cells that
  share a face, and solid cells hold together if they share even a corner. So a crack along an edge
  doesn't open a pocket, and a piece that hangs by a hair isn't called loose.

## Rules that must always hold
1. The route is connected: it leads from one side to the other a cell at a time, and the reported
   ball fits at every cell of it.
2. No route on the sampled grid lets a bigger ball through. If none is reported, there is none.
3. Every empty cell is either open or sealed, and it's open just when air can reach it from outside.
4. A cell's clearance is its true distance to the nearest solid cell, no more and no less.
5. Cutting the view open, or turning it, never changes the measurements.
6. Every piece that isn't joined to the body of the print is reported as loose, and nothing else is.
