distances 0 10 20 30 40 50 60 70 80 90 100 110 120
depths 0 2 4 6 8 10 12 16 20
0.000 0.400 0.800 1.179 1.497 1.814 2.132 2.767 3.364
2.000 2.040 2.154 2.263 2.373 2.549 2.763 3.255 3.755
4.000 4.020 4.026 3.845 3.882 3.962 4.077 4.392 4.729
6.000 5.857 5.614 5.432 5.453 5.500 5.573 5.786 5.993
7.688 7.444 7.201 7.019 7.033 7.067 7.119 7.270 7.384
9.275 9.032 8.788 8.606 8.617 8.643 8.683 8.762 8.830
10.862 10.619 10.376 10.193 10.202 10.223 10.256 10.255 10.300
12.450 12.206 11.963 11.781 11.788 11.806 11.834 11.747 11.781
14.037 13.793 13.550 13.368 13.374 13.390 13.414 13.240 13.266
15.624 15.381 15.137 14.955 14.961 14.974 14.948 14.732 14.754
17.211 16.968 16.725 16.542 16.548 16.549 16.441 16.225 16.243
18.799 18.555 18.312 18.130 18.134 18.042 17.933 17.717 17.733
20.386 20.143 19.899 19.717 19.642 19.534 19.426 19.210 19.224
