distances 0 5 10 15 20 25 30 35 40 45 50 55 60 65 70
depths 0 0.5 1 1.5 2 2.5 3 3.5 4 4.5 5 5.5 6 6.5 7 7.5 8 8.5 9 9.5 10 10.5 11 11.5 12 12.5 13 13.5 14 14.5 15 15.5 16 16.5 17 17.5 18 18.5 19 19.5 20
0.00 0.08 0.17 0.25 0.33 0.42 0.50 0.58 0.67 0.75 0.83 0.92 1.00 1.08 1.17 1.25 1.33 1.42 1.50 1.58 1.67 1.75 1.83 1.92 2.00 2.08 2.17 2.25 2.33 2.42 2.50 2.58 2.67 2.75 2.83 2.92 3.00 3.08 3.17 3.25 3.33
0.83 0.84 0.85 0.87 0.90 0.93 0.97 1.02 1.07 1.12 1.18 1.24 1.30 1.37 1.43 1.50 1.57 1.64 1.72 1.79 1.86 1.94 2.01 2.09 2.17 2.24 2.32 2.40 2.48 2.56 2.64 2.71 2.79 2.87 2.95 3.03 3.11 3.19 3.27 3.36 3.44
1.67 1.67 1.67 1.69 1.70 1.72 1.74 1.77 1.80 1.83 1.86 1.90 1.94 1.99 2.03 2.08 2.13 2.19 2.24 2.30 2.36 2.42 2.48 2.54 2.60 2.67 2.73 2.80 2.87 2.94 3.00 3.07 3.14 3.22 3.29 3.36 3.43 3.50 3.58 3.65 3.73
2.50 2.50 2.51 2.51 2.52 2.53 2.55 2.57 2.59 2.61 2.64 2.66 2.69 2.72 2.76 2.80 2.83 2.87 2.92 2.96 3.00 3.05 3.10 3.15 3.20 3.25 3.31 3.36 3.42 3.48 3.54 3.59 3.66 3.72 3.78 3.84 3.91 3.97 4.03 4.10 4.17
3.33 3.33 3.34 3.34 3.35 3.36 3.37 3.38 3.40 3.42 3.44 3.46 3.48 3.50 3.53 3.56 3.59 3.62 3.66 3.69 3.73 3.76 3.80 3.85 3.89 3.93 3.98 4.02 4.07 4.12 4.17 4.22 4.27 4.32 4.37 4.43 4.48 4.54 4.60 4.66 4.71
4.17 4.17 4.17 4.17 4.18 4.19 4.20 4.21 4.22 4.23 4.25 4.27 4.28 4.31 4.33 4.35 4.37 4.40 4.43 4.46 4.49 4.52 4.55 4.59 4.62 4.66 4.70 4.74 4.78 4.82 4.86 4.90 4.95 4.99 5.04 5.09 5.13 5.18 5.23 5.28 5.34
5.00 5.00 5.00 5.01 5.01 5.02 5.02 5.03 5.04 5.06 5.07 5.08 5.10 5.12 5.13 5.15 5.17 5.20 5.22 5.24 5.27 5.30 5.33 5.35 5.39 5.42 5.45 5.48 5.52 5.55 5.59 5.63 5.67 5.71 5.75 5.79 5.83 5.87 5.92 5.96 6.01
5.83 5.83 5.84 5.84 5.84 5.85 5.85 5.86 5.87 5.88 5.89 5.90 5.92 5.93 5.95 5.97 5.98 6.00 6.02 6.04 6.07 6.09 6.11 6.14 6.17 6.19 6.22 6.25 6.28 6.31 6.35 6.38 6.41 6.45 6.49 6.52 6.56 6.60 6.64 6.68 6.72
6.67 6.67 6.67 6.67 6.67 6.68 6.69 6.69 6.70 6.71 6.72 6.73 6.74 6.75 6.77 6.78 6.80 6.82 6.83 6.85 6.87 6.89 6.91 6.94 6.96 6.98 7.01 7.04 7.06 7.09 7.12 7.15 7.18 7.21 7.24 7.28 7.31 7.35 7.38 7.42 7.45
7.50 7.50 7.50 7.50 7.51 7.51 7.52 7.52 7.53 7.54 7.55 7.56 7.57 7.58 7.59 7.60 7.62 7.63 7.65 7.67 7.68 7.70 7.72 7.74 7.76 7.78 7.81 7.83 7.85 7.88 7.91 7.93 7.96 7.99 8.02 8.05 8.08 8.11 8.14 8.17 8.21
8.33 8.33 8.33 8.34 8.34 8.34 8.35 8.35 8.36 8.37 8.37 8.38 8.39 8.40 8.41 8.43 8.44 8.45 8.47 8.48 8.50 8.52 8.53 8.55 8.57 8.59 8.61 8.63 8.65 8.68 8.70 8.72 8.75 8.78 8.80 8.83 8.86 8.89 8.91 8.94 8.98
9.17 9.17 9.17 9.17 9.17 9.18 9.18 9.19 9.19 9.20 9.20 9.21 9.22 9.23 9.24 9.25 9.26 9.28 9.29 9.30 9.32 9.33 9.35 9.36 9.38 9.40 9.42 9.44 9.46 9.48 9.50 9.52 9.55 9.57 9.59 9.62 9.65 9.67 9.70 9.73 9.75
10.00 10.00 10.00 10.00 10.01 10.01 10.01 10.02 10.02 10.03 10.03 10.04 10.05 10.06 10.07 10.08 10.09 10.10 10.11 10.12 10.14 10.15 10.17 10.18 10.20 10.21 10.23 10.25 10.27 10.29 10.31 10.33 10.35 10.37 10.39 10.42 10.44 10.46 10.49 10.51 10.54
10.83 10.83 10.83 10.84 10.84 10.84 10.84 10.85 10.85 10.86 10.87 10.87 10.88 10.89 10.90 10.91 10.92 10.93 10.94 10.95 10.96 10.97 10.99 11.00 11.02 11.03 11.05 11.06 11.08 11.10 11.12 11.14 11.16 11.18 11.20 11.22 11.24 11.26 11.29 11.31 11.33
11.67 11.67 11.67 11.67 11.67 11.67 11.68 11.68 11.69 11.69 11.70 11.70 11.71 11.72 11.72 11.73 11.74 11.75 11.76 11.77 11.79 11.80 11.81 11.82 11.84 11.85 11.87 11.88 11.90 11.91 11.93 11.95 11.97 11.99 12.01 12.03 12.05 12.07 12.09 12.11 12.13
