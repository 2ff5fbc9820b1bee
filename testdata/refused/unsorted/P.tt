distances 0 20 10
depths 0 5
0 1
2 3
4 5
