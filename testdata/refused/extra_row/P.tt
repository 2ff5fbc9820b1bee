distances 0 10
depths 0 5
0 1
2 3
4 5
