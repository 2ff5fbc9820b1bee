distances 0 10
depths 0
0
2
