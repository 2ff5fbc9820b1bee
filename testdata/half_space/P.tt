# Straight rays through uniform rock, at 6.0 km/s.
distances 0 5 10 15 20 30 40 50 60 70 80 90 100 110 120 130 140 150 160 170 180 190 200
depths 0 2.5 5 10 15 20 30 40
 0.000  0.417  0.833  1.667  2.500  3.333  5.000  6.667  # 0 km
 0.833  0.932  1.179  1.863  2.635  3.436  5.069  6.719  # 5 km
 1.667  1.718  1.863  2.357  3.005  3.727  5.270  6.872  # 10 km
 2.500  2.534  2.635  3.005  3.536  4.167  5.590  7.120  # 15 km
 3.333  3.359  3.436  3.727  4.167  4.714  6.009  7.454  # 20 km
 5.000  5.017  5.069  5.270  5.590  6.009  7.071  8.333  # 30 km
 6.667  6.680  6.719  6.872  7.120  7.454  8.333  9.428  # 40 km
 8.333  8.344  8.375  8.498  8.700  8.975  9.718 10.672  # 50 km
10.000 10.009 10.035 10.138 10.308 10.541 11.180 12.019  # 60 km
11.667 11.674 11.696 11.785 11.932 12.134 12.693 13.437  # 70 km
13.333 13.340 13.359 13.437 13.566 13.744 14.240 14.907  # 80 km
15.000 15.006 15.023 15.092 15.207 15.366 15.811 16.415  # 90 km
16.667 16.672 16.687 16.750 16.853 16.997 17.401 17.951  # 100 km
18.333 18.338 18.352 18.409 18.503 18.634 19.003 19.508  # 110 km
20.000 20.004 20.017 20.069 20.156 20.276 20.616 21.082  # 120 km
21.667 21.671 21.683 21.731 21.810 21.922 22.236 22.669  # 130 km
23.333 23.337 23.348 23.393 23.467 23.570 23.863 24.267  # 140 km
25.000 25.003 25.014 25.055 25.125 25.221 25.495 25.874  # 150 km
26.667 26.670 26.680 26.719 26.784 26.874 27.131 27.487  # 160 km
28.333 28.336 28.346 28.382 28.443 28.529 28.771 29.107  # 170 km
30.000 30.003 30.012 30.046 30.104 30.185 30.414 30.732  # 180 km
31.667 31.669 31.678 31.710 31.765 31.842 32.059 32.361  # 190 km
33.333 33.336 33.344 33.375 33.427 33.500 33.706 33.993  # 200 km
