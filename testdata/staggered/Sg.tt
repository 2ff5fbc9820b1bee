distances 0 20 40 60 100
depths -2 0 1.5
0.571 0.000 0.429
5.743 5.714 5.730
11.443 11.429 11.437
17.152 17.143 17.148
28.577 28.571 28.575
