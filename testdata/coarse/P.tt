distances 0 10 20 30 40 60 80 100
depths 0 5 10 20 40
0.000 0.833 1.667 3.333 6.667
1.667 1.863 2.357 3.727 6.872
3.333 3.436 3.727 4.714 7.454
5.000 5.069 5.270 6.009 8.333
6.667 6.719 6.872 7.454 9.428
10.000 10.035 10.138 10.541 12.019
13.333 13.359 13.437 13.744 14.907
16.667 16.687 16.750 16.997 17.951
