# Straight rays through uniform rock, at 3.5 km/s.
distances 0 5 10 15 20 30 40 50 60 70 80 90 100 110 120 130 140 150 160 170 180 190 200
depths 0 2.5 5 10 15 20 30 40
 0.000  0.714  1.429  2.857  4.286  5.714  8.571 11.429  # 0 km
 1.429  1.597  2.020  3.194  4.518  5.890  8.690 11.518  # 5 km
 2.857  2.945  3.194  4.041  5.151  6.389  9.035 11.780  # 10 km
 4.286  4.345  4.518  5.151  6.061  7.143  9.583 12.206  # 15 km
 5.714  5.759  5.890  6.389  7.143  8.081 10.302 12.778  # 20 km
 8.571  8.601  8.690  9.035  9.583 10.302 12.122 14.286  # 30 km
11.429 11.451 11.518 11.780 12.206 12.778 14.286 16.162  # 40 km
14.286 14.304 14.357 14.569 14.915 15.386 16.660 18.295  # 50 km
17.143 17.158 17.202 17.379 17.670 18.070 19.166 20.603  # 60 km
20.000 20.013 20.051 20.203 20.454 20.800 21.759 23.035  # 70 km
22.857 22.868 22.902 23.035 23.255 23.561 24.411 25.555  # 80 km
25.714 25.724 25.754 25.873 26.069 26.342 27.105 28.140  # 90 km
28.571 28.580 28.607 28.714 28.891 29.137 29.829 30.772  # 100 km
31.429 31.437 31.461 31.558 31.719 31.944 32.576 33.442  # 110 km
34.286 34.293 34.315 34.405 34.553 34.759 35.341 36.140  # 120 km
37.143 37.150 37.170 37.253 37.389 37.580 38.119 38.861  # 130 km
40.000 40.006 40.026 40.102 40.229 40.406 40.908 41.601  # 140 km
42.857 42.863 42.881 42.952 43.071 43.236 43.706 44.355  # 150 km
45.714 45.720 45.737 45.803 45.915 46.070 46.511 47.121  # 160 km
48.571 48.577 48.592 48.655 48.760 48.906 49.322 49.898  # 170 km
51.429 51.434 51.448 51.508 51.607 51.745 52.138 52.683  # 180 km
54.286 54.290 54.305 54.361 54.455 54.586 54.958 55.476  # 190 km
57.143 57.147 57.161 57.214 57.303 57.428 57.782 58.275  # 200 km
