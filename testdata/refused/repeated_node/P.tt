distances 0 10
depths 5 5
1 1
2 2
