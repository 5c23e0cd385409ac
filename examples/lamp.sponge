# A table lamp. Its gyroid twists as it rises, and thins to let more light out at the top.
shape vase 56 84 72 54 66 140
hollow 11
base 4
rim 2.5
twist 50
surface gyroid 19
wall 2.8 1.4 along z
cell 0.6
through x
