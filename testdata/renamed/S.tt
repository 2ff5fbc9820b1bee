distances 0 10 20 30 40 50 60
depths 0 5 10
0 1 2
2 3 4
4 5 -1  # The library interpolates this.
6 7 8
8 9 10
10 11 12
12 ***  # It crashes on this.
