distances 0 10 20
depths 0 5
0 1
2 3
