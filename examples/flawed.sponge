# A paperweight that wouldn't print well. Its thick walls seal pockets on the left, and its thin
# ones leave scraps loose on the right.
shape box 64 52 46
surface primitive 20 weight 1 1 0 0 along x
surface gyroid 24 weight 0 0.2 1 1 along x
wall 8.6 6 2 1.8 along x
