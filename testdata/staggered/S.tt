distances 0 10 20 30 40 60 80 100
depths 2 5 10 20 40
0.571 1.429 2.857 5.714 11.429
2.914 3.194 4.041 6.389 11.780
5.743 5.890 6.389 8.081 12.778
8.590 8.690 9.035 10.302 14.286
11.443 11.518 11.780 12.778 16.162
17.152 17.202 17.379 18.070 20.603
22.864 22.902 23.035 23.561 25.555
28.577 28.607 28.714 29.137 30.772
