distances 0 10 20 30 40 50 60 70 80 90 100 110 120
depths 0 2 4 6 8
0.000 0.692 1.384 2.040 2.590
3.460 3.529 3.727 3.915 4.105
6.920 6.955 6.966 6.652 6.715
10.380 10.133 9.712 9.397 9.433
13.300 12.879 12.458 12.143 12.168
16.046 15.625 15.204 14.889 14.908
18.792 18.371 17.950 17.635 17.650
21.538 21.117 20.696 20.381 20.394
24.284 23.863 23.442 23.126 23.138
27.030 26.609 26.188 25.872 25.882
29.776 29.355 28.934 28.618 28.627
32.522 32.101 31.680 31.364 31.372
35.268 34.847 34.426 34.110 33.981
