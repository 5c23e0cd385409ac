# A paperweight that wouldn't print: thick walls seal its cells, and its corners fall off.
shape box 64 64 56
surface neovius 24 weight 1 0 along z
surface iwp 24 weight 0 1 along z
wall 4.6 1.6 along z
