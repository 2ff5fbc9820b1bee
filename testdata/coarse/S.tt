distances 0 10 20 30 40 60 80 100
depths 0 5 10 20 40
0.000 1.429 2.857 5.714 11.429
2.857 3.194 4.041 6.389 11.780
5.714 5.890 6.389 8.081 12.778
8.571 8.690 9.035 10.302 14.286
11.429 11.518 11.780 12.778 16.162
17.143 17.202 17.379 18.070 20.603
22.857 22.902 23.035 23.561 25.555
28.571 28.607 28.714 29.137 30.772
