distances 0 5 10 15 20 25 30 35 40 45 50 55 60 65 70
depths 0 0.5 1 1.5 2 2.5 3 3.5 4 4.5 5 5.5 6 6.5 7 7.5 8 8.5 9 9.5 10 10.5 11 11.5 12 12.5 13 13.5 14 14.5 15 15.5 16 16.5 17 17.5 18 18.5 19 19.5 20
0.00 0.14 0.29 0.43 0.57 0.71 0.86 1.00 1.14 1.29 1.43 1.57 1.71 1.86 2.00 2.14 2.29 2.43 2.57 2.71 2.86 3.00 3.14 3.29 3.43 3.57 3.71 3.86 4.00 4.14 4.29 4.43 4.57 4.71 4.86 5.00 5.14 5.29 5.43 5.57 5.71
1.43 1.44 1.46 1.49 1.54 1.60 1.67 1.74 1.83 1.92 2.02 2.12 2.23 2.34 2.46 2.58 2.70 2.82 2.94 3.07 3.19 3.32 3.45 3.58 3.71 3.85 3.98 4.11 4.25 4.38 4.52 4.65 4.79 4.93 5.06 5.20 5.34 5.48 5.61 5.75 5.89
2.86 2.86 2.87 2.89 2.91 2.95 2.98 3.03 3.08 3.13 3.19 3.26 3.33 3.41 3.49 3.57 3.66 3.75 3.84 3.94 4.04 4.14 4.25 4.35 4.46 4.57 4.69 4.80 4.92 5.03 5.15 5.27 5.39 5.51 5.64 5.76 5.88 6.01 6.13 6.26 6.39
4.29 4.29 4.30 4.31 4.32 4.34 4.37 4.40 4.44 4.47 4.52 4.56 4.62 4.67 4.73 4.79 4.86 4.93 5.00 5.07 5.15 5.23 5.31 5.40 5.49 5.58 5.67 5.77 5.86 5.96 6.06 6.16 6.27 6.37 6.48 6.59 6.69 6.80 6.92 7.03 7.14
5.71 5.72 5.72 5.73 5.74 5.76 5.78 5.80 5.83 5.86 5.89 5.93 5.97 6.01 6.05 6.10 6.15 6.21 6.27 6.33 6.39 6.45 6.52 6.59 6.66 6.74 6.82 6.89 6.98 7.06 7.14 7.23 7.32 7.41 7.50 7.59 7.69 7.78 7.88 7.98 8.08
7.14 7.14 7.15 7.16 7.17 7.18 7.19 7.21 7.23 7.26 7.28 7.31 7.35 7.38 7.42 7.46 7.50 7.54 7.59 7.64 7.69 7.75 7.80 7.86 7.92 7.99 8.05 8.12 8.19 8.26 8.33 8.40 8.48 8.56 8.64 8.72 8.80 8.89 8.97 9.06 9.15
8.57 8.57 8.58 8.58 8.59 8.60 8.61 8.63 8.65 8.67 8.69 8.71 8.74 8.77 8.80 8.84 8.87 8.91 8.95 8.99 9.04 9.08 9.13 9.18 9.23 9.29 9.34 9.40 9.46 9.52 9.58 9.65 9.71 9.78 9.85 9.92 10.00 10.07 10.15 10.22 10.30
10.00 10.00 10.00 10.01 10.02 10.03 10.04 10.05 10.07 10.08 10.10 10.12 10.15 10.17 10.20 10.23 10.26 10.29 10.33 10.36 10.40 10.44 10.48 10.53 10.57 10.62 10.67 10.72 10.77 10.82 10.88 10.94 11.00 11.06 11.12 11.18 11.24 11.31 11.38 11.45 11.52
11.43 11.43 11.43 11.44 11.44 11.45 11.46 11.47 11.49 11.50 11.52 11.54 11.56 11.58 11.60 11.63 11.65 11.68 11.71 11.75 11.78 11.82 11.85 11.89 11.93 11.97 12.02 12.06 12.11 12.16 12.21 12.26 12.31 12.36 12.42 12.47 12.53 12.59 12.65 12.71 12.78
12.86 12.86 12.86 12.86 12.87 12.88 12.89 12.90 12.91 12.92 12.94 12.95 12.97 12.99 13.01 13.03 13.06 13.08 13.11 13.14 13.17 13.20 13.24 13.27 13.31 13.34 13.38 13.42 13.46 13.51 13.55 13.60 13.65 13.69 13.74 13.80 13.85 13.90 13.96 14.01 14.07
14.29 14.29 14.29 14.29 14.30 14.30 14.31 14.32 14.33 14.34 14.36 14.37 14.39 14.41 14.43 14.45 14.47 14.49 14.52 14.54 14.57 14.60 14.63 14.66 14.69 14.73 14.76 14.80 14.84 14.87 14.91 14.96 15.00 15.04 15.09 15.14 15.18 15.23 15.28 15.33 15.39
15.71 15.71 15.72 15.72 15.72 15.73 15.74 15.75 15.76 15.77 15.78 15.79 15.81 15.82 15.84 15.86 15.88 15.90 15.92 15.95 15.97 16.00 16.03 16.05 16.08 16.12 16.15 16.18 16.22 16.25 16.29 16.33 16.37 16.41 16.45 16.49 16.53 16.58 16.63 16.67 16.72
17.14 17.14 17.15 17.15 17.15 17.16 17.16 17.17 17.18 17.19 17.20 17.21 17.23 17.24 17.26 17.28 17.29 17.31 17.33 17.36 17.38 17.40 17.43 17.45 17.48 17.51 17.54 17.57 17.60 17.64 17.67 17.71 17.74 17.78 17.82 17.86 17.90 17.94 17.98 18.03 18.07
18.57 18.57 18.57 18.58 18.58 18.59 18.59 18.60 18.61 18.62 18.63 18.64 18.65 18.66 18.68 18.69 18.71 18.73 18.75 18.77 18.79 18.81 18.84 18.86 18.89 18.91 18.94 18.97 19.00 19.03 19.06 19.09 19.13 19.16 19.20 19.23 19.27 19.31 19.35 19.39 19.43
20.00 20.00 20.00 20.00 20.01 20.01 20.02 20.02 20.03 20.04 20.05 20.06 20.07 20.09 20.10 20.11 20.13 20.15 20.16 20.18 20.20 20.22 20.25 20.27 20.29 20.32 20.34 20.37 20.40 20.42 20.45 20.48 20.52 20.55 20.58 20.62 20.65 20.69 20.72 20.76 20.80
