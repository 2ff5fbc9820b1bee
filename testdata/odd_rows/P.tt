distances 0 1 2 3 4 5 6 7 8
depths 0 5
+1.5	2e1
1
1 2 3
1 nan
1 1e999
1 2s
1.0-2.0
1,5 2
1 2# The only sound rows are this and the first.
