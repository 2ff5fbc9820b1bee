distances 0 10 20 30 40 50 60 70 80 90 100 110 120
depths 0 2 4 6 8 10 12 16 20
0.000 0.692 1.384 2.040 2.590 3.139 3.688 4.786 5.819
3.460 3.529 3.727 3.915 4.105 4.410 4.779 5.631 6.496
6.920 6.955 6.966 6.652 6.715 6.853 7.054 7.599 8.182
10.380 10.133 9.712 9.397 9.433 9.516 9.642 10.010 10.368
13.300 12.879 12.458 12.143 12.168 12.226 12.316 12.576 12.774
16.046 15.625 15.204 14.889 14.908 14.953 15.022 15.159 15.276
18.792 18.371 17.950 17.635 17.650 17.686 17.743 17.741 17.819
21.538 21.117 20.696 20.381 20.394 20.424 20.472 20.323 20.381
24.284 23.863 23.442 23.126 23.138 23.164 23.205 22.905 22.950
27.030 26.609 26.188 25.872 25.882 25.906 25.861 25.487 25.524
29.776 29.355 28.934 28.618 28.627 28.630 28.443 28.069 28.101
32.522 32.101 31.680 31.364 31.372 31.212 31.025 30.651 30.679
35.268 34.847 34.426 34.110 33.981 33.794 33.607 33.233 33.257
