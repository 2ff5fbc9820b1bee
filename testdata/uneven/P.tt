# Cells and times of very different sizes, none of them wrong.
distances 0 1e-9 0.1 0.3 20015.1
depths -8.848 0 1e-7 700
0 0 0 0
1e-320 0 5e-324 0.1
0.1 0.1 0.1 0.1
1e15 0.3 1e-15 1234.5678
0.7 1e100 3600.001 3600.002
