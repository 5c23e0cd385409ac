# An aquarium shelter, with wide tunnels on the left for adults and a nursery on the right.
shape dome 130 70
base 3
surface gyroid 46 weight 1 1 0.2 0 along x
surface diamond 36 weight 0 0 0.8 1 along x
wall 3.4 2.2 along z
cell 0.7
through x
