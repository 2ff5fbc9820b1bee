distances 0 20 40 60 100
depths 8.3 15 30
1.383 2.500 5.000
3.609 4.167 6.009
6.809 7.120 8.333
10.095 10.308 11.180
16.724 16.853 17.401
