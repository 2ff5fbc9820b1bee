distances 0 5 10 15 20 25 30 35 40 45 50 55 60 65 70
depths -1 -0.9 -0.8 -0.7 -0.6 -0.5 -0.4 -0.3 -0.2 -0.1 0 0.1 0.2 0.3 0.4 0.5 0.6 0.7 0.8 0.9 1 1.1 1.2 1.3 1.4 1.5 1.6 1.7 1.8 1.9 2 2.1 2.2 2.3 2.4 2.5 2.6 2.7 2.8 2.9 3 3.1 3.2 3.3 3.4 3.5 3.6 3.7 3.8 3.9 4 4.1 4.2 4.3 4.4 4.5 4.6 4.7 4.8 4.9 5 5.1 5.2 5.3 5.4 5.5 5.6 5.7 5.8 5.9 6 6.1 6.2 6.3 6.4 6.5 6.6 6.7 6.8 6.9 7 7.1 7.2 7.3 7.4 7.5 7.6 7.7 7.8 7.9 8 8.1 8.2 8.3 8.4 8.5 8.6 8.7 8.8 8.9 9 9.1 9.2 9.3 9.4 9.5 9.6 9.7 9.8 9.9 10 10.1 10.2 10.3 10.4 10.5 10.6 10.7 10.8 10.9 11 11.1 11.2 11.3 11.4 11.5 11.6 11.7 11.8 11.9 12 12.1 12.2 12.3 12.4 12.5 12.6 12.7 12.8 12.9 13 13.1 13.2 13.3 13.4 13.5 13.6 13.7 13.8 13.9 14 14.1 14.2 14.3 14.4 14.5 14.6 14.7 14.8 14.9 15 15.1 15.2 15.3 15.4 15.5 15.6 15.7 15.8 15.9 16 16.1 16.2 16.3 16.4 16.5 16.6 16.7 16.8 16.9 17 17.1 17.2 17.3 17.4 17.5 17.6 17.7 17.8 17.9 18 18.1 18.2 18.3 18.4 18.5 18.6 18.7 18.8 18.9 19 19.1 19.2 19.3 19.4 19.5 19.6 19.7 19.8 19.9 20
0.167 0.150 0.133 0.117 0.100 0.083 0.067 0.050 0.033 0.017 0.000 0.017 0.033 0.050 0.067 0.083 0.100 0.117 0.133 0.150 0.167 0.183 0.200 0.217 0.233 0.250 0.267 0.283 0.300 0.317 0.333 0.350 0.367 0.383 0.400 0.417 0.433 0.450 0.467 0.483 0.500 0.517 0.533 0.550 0.567 0.583 0.600 0.617 0.633 0.650 0.667 0.683 0.700 0.717 0.733 0.750 0.767 0.783 0.800 0.817 0.833 0.850 0.867 0.883 0.900 0.917 0.933 0.950 0.967 0.983 1.000 1.017 1.033 1.050 1.067 1.083 1.100 1.117 1.133 1.150 1.167 1.183 1.200 1.217 1.233 1.250 1.267 1.283 1.300 1.317 1.333 1.350 1.367 1.383 1.400 1.417 1.433 1.450 1.467 1.483 1.500 1.517 1.533 1.550 1.567 1.583 1.600 1.617 1.633 1.650 1.667 1.683 1.700 1.717 1.733 1.750 1.767 1.783 1.800 1.817 1.833 1.850 1.867 1.883 1.900 1.917 1.933 1.950 1.967 1.983 2.000 2.017 2.033 2.050 2.067 2.083 2.100 2.117 2.133 2.150 2.167 2.183 2.200 2.217 2.233 2.250 2.267 2.283 2.300 2.317 2.333 2.350 2.367 2.383 2.400 2.417 2.433 2.450 2.467 2.483 2.500 2.517 2.533 2.550 2.567 2.583 2.600 2.617 2.633 2.650 2.667 2.683 2.700 2.717 2.733 2.750 2.767 2.783 2.800 2.817 2.833 2.850 2.867 2.883 2.900 2.917 2.933 2.950 2.967 2.983 3.000 3.017 3.033 3.050 3.067 3.083 3.100 3.117 3.133 3.150 3.167 3.183 3.200 3.217 3.233 3.250 3.267 3.283 3.300 3.317 3.333
0.850 0.847 0.844 0.841 0.839 0.837 0.836 0.835 0.834 0.833 0.833 0.833 0.834 0.835 0.836 0.837 0.839 0.841 0.844 0.847 0.850 0.853 0.857 0.861 0.865 0.870 0.875 0.880 0.886 0.891 0.898 0.904 0.910 0.917 0.924 0.932 0.939 0.947 0.955 0.963 0.972 0.981 0.989 0.998 1.008 1.017 1.027 1.037 1.047 1.057 1.067 1.078 1.088 1.099 1.110 1.121 1.132 1.144 1.155 1.167 1.179 1.190 1.202 1.214 1.227 1.239 1.251 1.264 1.276 1.289 1.302 1.315 1.327 1.341 1.354 1.367 1.380 1.393 1.407 1.420 1.434 1.447 1.461 1.475 1.488 1.502 1.516 1.530 1.544 1.558 1.572 1.586 1.601 1.615 1.629 1.644 1.658 1.672 1.687 1.701 1.716 1.731 1.745 1.760 1.775 1.789 1.804 1.819 1.834 1.848 1.863 1.878 1.893 1.908 1.923 1.938 1.953 1.968 1.984 1.999 2.014 2.029 2.044 2.059 2.075 2.090 2.105 2.121 2.136 2.151 2.167 2.182 2.197 2.213 2.228 2.244 2.259 2.275 2.290 2.306 2.321 2.337 2.353 2.368 2.384 2.399 2.415 2.431 2.446 2.462 2.478 2.493 2.509 2.525 2.541 2.556 2.572 2.588 2.604 2.619 2.635 2.651 2.667 2.683 2.699 2.714 2.730 2.746 2.762 2.778 2.794 2.810 2.826 2.842 2.858 2.873 2.889 2.905 2.921 2.937 2.953 2.969 2.985 3.001 3.017 3.033 3.049 3.065 3.081 3.098 3.114 3.130 3.146 3.162 3.178 3.194 3.210 3.226 3.242 3.258 3.274 3.291 3.307 3.323 3.339 3.355 3.371 3.387 3.404 3.420 3.436
1.675 1.673 1.672 1.671 1.670 1.669 1.668 1.667 1.667 1.667 1.667 1.667 1.667 1.667 1.668 1.669 1.670 1.671 1.672 1.673 1.675 1.677 1.679 1.681 1.683 1.685 1.688 1.691 1.693 1.696 1.700 1.703 1.707 1.710 1.714 1.718 1.722 1.726 1.731 1.735 1.740 1.745 1.750 1.755 1.760 1.766 1.771 1.777 1.783 1.789 1.795 1.801 1.808 1.814 1.821 1.828 1.835 1.842 1.849 1.856 1.863 1.871 1.879 1.886 1.894 1.902 1.910 1.918 1.927 1.935 1.944 1.952 1.961 1.970 1.979 1.988 1.997 2.006 2.015 2.025 2.034 2.044 2.054 2.064 2.073 2.083 2.093 2.104 2.114 2.124 2.134 2.145 2.155 2.166 2.177 2.187 2.198 2.209 2.220 2.231 2.242 2.253 2.265 2.276 2.287 2.299 2.310 2.322 2.334 2.345 2.357 2.369 2.381 2.393 2.405 2.417 2.429 2.441 2.453 2.465 2.478 2.490 2.502 2.515 2.527 2.540 2.553 2.565 2.578 2.591 2.603 2.616 2.629 2.642 2.655 2.668 2.681 2.694 2.707 2.720 2.734 2.747 2.760 2.773 2.787 2.800 2.813 2.827 2.840 2.854 2.867 2.881 2.895 2.908 2.922 2.936 2.949 2.963 2.977 2.991 3.005 3.019 3.032 3.046 3.060 3.074 3.088 3.102 3.116 3.131 3.145 3.159 3.173 3.187 3.201 3.216 3.230 3.244 3.258 3.273 3.287 3.302 3.316 3.330 3.345 3.359 3.374 3.388 3.403 3.417 3.432 3.446 3.461 3.476 3.490 3.505 3.520 3.534 3.549 3.564 3.578 3.593 3.608 3.623 3.638 3.652 3.667 3.682 3.697 3.712 3.727
2.506 2.504 2.504 2.503 2.502 2.501 2.501 2.500 2.500 2.500 2.500 2.500 2.500 2.500 2.501 2.501 2.502 2.503 2.504 2.504 2.506 2.507 2.508 2.509 2.511 2.512 2.514 2.516 2.518 2.520 2.522 2.524 2.527 2.529 2.532 2.534 2.537 2.540 2.543 2.546 2.550 2.553 2.556 2.560 2.563 2.567 2.571 2.575 2.579 2.583 2.587 2.592 2.596 2.601 2.605 2.610 2.615 2.620 2.625 2.630 2.635 2.641 2.646 2.651 2.657 2.663 2.669 2.674 2.680 2.686 2.693 2.699 2.705 2.712 2.718 2.725 2.731 2.738 2.745 2.752 2.759 2.766 2.773 2.780 2.788 2.795 2.803 2.810 2.818 2.826 2.833 2.841 2.849 2.857 2.865 2.873 2.882 2.890 2.898 2.907 2.915 2.924 2.933 2.942 2.950 2.959 2.968 2.977 2.986 2.995 3.005 3.014 3.023 3.033 3.042 3.052 3.061 3.071 3.081 3.090 3.100 3.110 3.120 3.130 3.140 3.150 3.160 3.171 3.181 3.191 3.202 3.212 3.222 3.233 3.244 3.254 3.265 3.276 3.287 3.297 3.308 3.319 3.330 3.341 3.352 3.363 3.375 3.386 3.397 3.408 3.420 3.431 3.443 3.454 3.466 3.477 3.489 3.500 3.512 3.524 3.536 3.547 3.559 3.571 3.583 3.595 3.607 3.619 3.631 3.643 3.655 3.667 3.680 3.692 3.704 3.717 3.729 3.741 3.754 3.766 3.779 3.791 3.804 3.816 3.829 3.841 3.854 3.867 3.880 3.892 3.905 3.918 3.931 3.944 3.957 3.970 3.982 3.995 4.008 4.022 4.035 4.048 4.061 4.074 4.087 4.100 4.114 4.127 4.140 4.153 4.167
3.337 3.337 3.336 3.335 3.335 3.334 3.334 3.334 3.333 3.333 3.333 3.333 3.333 3.334 3.334 3.334 3.335 3.335 3.336 3.337 3.337 3.338 3.339 3.340 3.341 3.343 3.344 3.345 3.347 3.348 3.350 3.352 3.353 3.355 3.357 3.359 3.361 3.364 3.366 3.368 3.371 3.373 3.376 3.378 3.381 3.384 3.387 3.390 3.393 3.396 3.399 3.403 3.406 3.410 3.413 3.417 3.420 3.424 3.428 3.432 3.436 3.440 3.444 3.448 3.453 3.457 3.462 3.466 3.471 3.475 3.480 3.485 3.490 3.495 3.500 3.505 3.510 3.515 3.521 3.526 3.532 3.537 3.543 3.548 3.554 3.560 3.566 3.572 3.578 3.584 3.590 3.596 3.603 3.609 3.615 3.622 3.628 3.635 3.642 3.648 3.655 3.662 3.669 3.676 3.683 3.690 3.697 3.705 3.712 3.719 3.727 3.734 3.742 3.749 3.757 3.765 3.773 3.780 3.788 3.796 3.804 3.812 3.820 3.829 3.837 3.845 3.853 3.862 3.870 3.879 3.887 3.896 3.905 3.913 3.922 3.931 3.940 3.949 3.958 3.967 3.976 3.985 3.994 4.003 4.012 4.022 4.031 4.040 4.050 4.059 4.069 4.078 4.088 4.098 4.107 4.117 4.127 4.137 4.147 4.157 4.167 4.177 4.187 4.197 4.207 4.217 4.227 4.238 4.248 4.258 4.269 4.279 4.290 4.300 4.311 4.321 4.332 4.343 4.353 4.364 4.375 4.386 4.396 4.407 4.418 4.429 4.440 4.451 4.462 4.473 4.485 4.496 4.507 4.518 4.529 4.541 4.552 4.563 4.575 4.586 4.598 4.609 4.621 4.632 4.644 4.655 4.667 4.679 4.691 4.702 4.714
4.170 4.169 4.169 4.168 4.168 4.167 4.167 4.167 4.167 4.167 4.167 4.167 4.167 4.167 4.167 4.167 4.168 4.168 4.169 4.169 4.170 4.171 4.171 4.172 4.173 4.174 4.175 4.176 4.177 4.179 4.180 4.181 4.183 4.184 4.186 4.187 4.189 4.191 4.193 4.195 4.197 4.199 4.201 4.203 4.205 4.207 4.210 4.212 4.215 4.217 4.220 4.222 4.225 4.228 4.231 4.234 4.237 4.240 4.243 4.246 4.249 4.252 4.256 4.259 4.263 4.266 4.270 4.274 4.277 4.281 4.285 4.289 4.293 4.297 4.301 4.305 4.309 4.314 4.318 4.322 4.327 4.331 4.336 4.341 4.345 4.350 4.355 4.360 4.365 4.370 4.375 4.380 4.385 4.390 4.396 4.401 4.406 4.412 4.417 4.423 4.428 4.434 4.440 4.446 4.451 4.457 4.463 4.469 4.475 4.481 4.488 4.494 4.500 4.506 4.513 4.519 4.526 4.532 4.539 4.545 4.552 4.559 4.566 4.573 4.579 4.586 4.593 4.600 4.607 4.615 4.622 4.629 4.636 4.644 4.651 4.658 4.666 4.673 4.681 4.689 4.696 4.704 4.712 4.720 4.727 4.735 4.743 4.751 4.759 4.767 4.776 4.784 4.792 4.800 4.808 4.817 4.825 4.834 4.842 4.851 4.859 4.868 4.876 4.885 4.894 4.903 4.911 4.920 4.929 4.938 4.947 4.956 4.965 4.974 4.983 4.992 5.002 5.011 5.020 5.029 5.039 5.048 5.058 5.067 5.077 5.086 5.096 5.105 5.115 5.125 5.134 5.144 5.154 5.164 5.174 5.183 5.193 5.203 5.213 5.223 5.233 5.244 5.254 5.264 5.274 5.284 5.295 5.305 5.315 5.326 5.336
5.003 5.002 5.002 5.001 5.001 5.001 5.000 5.000 5.000 5.000 5.000 5.000 5.000 5.000 5.000 5.001 5.001 5.001 5.002 5.002 5.003 5.003 5.004 5.005 5.005 5.006 5.007 5.008 5.009 5.010 5.011 5.012 5.013 5.015 5.016 5.017 5.019 5.020 5.022 5.023 5.025 5.027 5.028 5.030 5.032 5.034 5.036 5.038 5.040 5.042 5.044 5.046 5.049 5.051 5.053 5.056 5.058 5.061 5.064 5.066 5.069 5.072 5.075 5.077 5.080 5.083 5.086 5.089 5.093 5.096 5.099 5.102 5.106 5.109 5.113 5.116 5.120 5.123 5.127 5.131 5.134 5.138 5.142 5.146 5.150 5.154 5.158 5.162 5.166 5.170 5.175 5.179 5.183 5.188 5.192 5.197 5.201 5.206 5.211 5.215 5.220 5.225 5.230 5.235 5.240 5.245 5.250 5.255 5.260 5.265 5.270 5.276 5.281 5.286 5.292 5.297 5.303 5.309 5.314 5.320 5.326 5.331 5.337 5.343 5.349 5.355 5.361 5.367 5.373 5.379 5.385 5.391 5.398 5.404 5.410 5.417 5.423 5.430 5.436 5.443 5.449 5.456 5.463 5.469 5.476 5.483 5.490 5.497 5.504 5.511 5.518 5.525 5.532 5.539 5.546 5.553 5.561 5.568 5.575 5.583 5.590 5.598 5.605 5.613 5.620 5.628 5.636 5.643 5.651 5.659 5.667 5.675 5.682 5.690 5.698 5.706 5.714 5.722 5.731 5.739 5.747 5.755 5.763 5.772 5.780 5.789 5.797 5.805 5.814 5.822 5.831 5.840 5.848 5.857 5.866 5.874 5.883 5.892 5.901 5.910 5.918 5.927 5.936 5.945 5.954 5.963 5.973 5.982 5.991 6.000 6.009
5.836 5.835 5.835 5.834 5.834 5.834 5.834 5.834 5.833 5.833 5.833 5.833 5.833 5.834 5.834 5.834 5.834 5.834 5.835 5.835 5.836 5.836 5.837 5.837 5.838 5.839 5.839 5.840 5.841 5.842 5.843 5.844 5.845 5.846 5.847 5.848 5.849 5.851 5.852 5.853 5.855 5.856 5.858 5.859 5.861 5.862 5.864 5.866 5.868 5.869 5.871 5.873 5.875 5.877 5.879 5.881 5.883 5.886 5.888 5.890 5.893 5.895 5.897 5.900 5.902 5.905 5.908 5.910 5.913 5.916 5.918 5.921 5.924 5.927 5.930 5.933 5.936 5.939 5.942 5.946 5.949 5.952 5.955 5.959 5.962 5.966 5.969 5.973 5.976 5.980 5.984 5.988 5.991 5.995 5.999 6.003 6.007 6.011 6.015 6.019 6.023 6.027 6.031 6.036 6.040 6.044 6.049 6.053 6.058 6.062 6.067 6.071 6.076 6.081 6.085 6.090 6.095 6.100 6.105 6.110 6.115 6.120 6.125 6.130 6.135 6.140 6.145 6.151 6.156 6.161 6.167 6.172 6.178 6.183 6.189 6.194 6.200 6.205 6.211 6.217 6.223 6.229 6.234 6.240 6.246 6.252 6.258 6.264 6.270 6.277 6.283 6.289 6.295 6.301 6.308 6.314 6.321 6.327 6.333 6.340 6.346 6.353 6.360 6.366 6.373 6.380 6.387 6.393 6.400 6.407 6.414 6.421 6.428 6.435 6.442 6.449 6.456 6.463 6.471 6.478 6.485 6.492 6.500 6.507 6.514 6.522 6.529 6.537 6.544 6.552 6.560 6.567 6.575 6.583 6.590 6.598 6.606 6.614 6.622 6.630 6.637 6.645 6.653 6.661 6.669 6.678 6.686 6.694 6.702 6.710 6.719
6.669 6.668 6.668 6.668 6.667 6.667 6.667 6.667 6.667 6.667 6.667 6.667 6.667 6.667 6.667 6.667 6.667 6.668 6.668 6.668 6.669 6.669 6.670 6.670 6.671 6.671 6.672 6.673 6.673 6.674 6.675 6.676 6.677 6.678 6.679 6.680 6.681 6.682 6.683 6.684 6.685 6.687 6.688 6.689 6.691 6.692 6.694 6.695 6.697 6.698 6.700 6.702 6.703 6.705 6.707 6.709 6.711 6.713 6.714 6.717 6.719 6.721 6.723 6.725 6.727 6.729 6.732 6.734 6.736 6.739 6.741 6.744 6.746 6.749 6.751 6.754 6.757 6.760 6.762 6.765 6.768 6.771 6.774 6.777 6.780 6.783 6.786 6.789 6.792 6.795 6.799 6.802 6.805 6.809 6.812 6.816 6.819 6.823 6.826 6.830 6.833 6.837 6.841 6.844 6.848 6.852 6.856 6.860 6.864 6.868 6.872 6.876 6.880 6.884 6.888 6.893 6.897 6.901 6.905 6.910 6.914 6.919 6.923 6.928 6.932 6.937 6.941 6.946 6.951 6.955 6.960 6.965 6.970 6.975 6.980 6.985 6.990 6.995 7.000 7.005 7.010 7.015 7.020 7.026 7.031 7.036 7.041 7.047 7.052 7.058 7.063 7.069 7.074 7.080 7.086 7.091 7.097 7.103 7.108 7.114 7.120 7.126 7.132 7.138 7.144 7.150 7.156 7.162 7.168 7.174 7.180 7.186 7.193 7.199 7.205 7.212 7.218 7.224 7.231 7.237 7.244 7.250 7.257 7.263 7.270 7.277 7.283 7.290 7.297 7.304 7.311 7.317 7.324 7.331 7.338 7.345 7.352 7.359 7.366 7.373 7.381 7.388 7.395 7.402 7.409 7.417 7.424 7.431 7.439 7.446 7.454
7.502 7.501 7.501 7.501 7.501 7.500 7.500 7.500 7.500 7.500 7.500 7.500 7.500 7.500 7.500 7.500 7.501 7.501 7.501 7.501 7.502 7.502 7.503 7.503 7.504 7.504 7.505 7.505 7.506 7.507 7.507 7.508 7.509 7.510 7.511 7.512 7.513 7.513 7.515 7.516 7.517 7.518 7.519 7.520 7.521 7.523 7.524 7.525 7.527 7.528 7.530 7.531 7.533 7.534 7.536 7.537 7.539 7.541 7.543 7.544 7.546 7.548 7.550 7.552 7.554 7.556 7.558 7.560 7.562 7.564 7.566 7.569 7.571 7.573 7.575 7.578 7.580 7.583 7.585 7.588 7.590 7.593 7.595 7.598 7.601 7.603 7.606 7.609 7.612 7.615 7.618 7.621 7.624 7.627 7.630 7.633 7.636 7.639 7.642 7.645 7.649 7.652 7.655 7.658 7.662 7.665 7.669 7.672 7.676 7.679 7.683 7.687 7.690 7.694 7.698 7.701 7.705 7.709 7.713 7.717 7.721 7.725 7.729 7.733 7.737 7.741 7.745 7.749 7.754 7.758 7.762 7.766 7.771 7.775 7.780 7.784 7.788 7.793 7.798 7.802 7.807 7.811 7.816 7.821 7.825 7.830 7.835 7.840 7.845 7.850 7.855 7.860 7.865 7.870 7.875 7.880 7.885 7.890 7.895 7.900 7.906 7.911 7.916 7.922 7.927 7.932 7.938 7.943 7.949 7.954 7.960 7.966 7.971 7.977 7.983 7.988 7.994 8.000 8.006 8.011 8.017 8.023 8.029 8.035 8.041 8.047 8.053 8.059 8.065 8.072 8.078 8.084 8.090 8.096 8.103 8.109 8.115 8.122 8.128 8.135 8.141 8.148 8.154 8.161 8.167 8.174 8.181 8.187 8.194 8.201 8.207
8.335 8.335 8.334 8.334 8.334 8.334 8.334 8.333 8.333 8.333 8.333 8.333 8.333 8.333 8.334 8.334 8.334 8.334 8.334 8.335 8.335 8.335 8.336 8.336 8.337 8.337 8.338 8.338 8.339 8.339 8.340 8.341 8.341 8.342 8.343 8.344 8.345 8.345 8.346 8.347 8.348 8.349 8.350 8.351 8.353 8.354 8.355 8.356 8.357 8.359 8.360 8.361 8.363 8.364 8.366 8.367 8.369 8.370 8.372 8.373 8.375 8.377 8.378 8.380 8.382 8.384 8.385 8.387 8.389 8.391 8.393 8.395 8.397 8.399 8.401 8.403 8.406 8.408 8.410 8.412 8.415 8.417 8.419 8.422 8.424 8.427 8.429 8.432 8.434 8.437 8.439 8.442 8.445 8.447 8.450 8.453 8.456 8.459 8.461 8.464 8.467 8.470 8.473 8.476 8.479 8.482 8.486 8.489 8.492 8.495 8.498 8.502 8.505 8.508 8.512 8.515 8.519 8.522 8.526 8.529 8.533 8.536 8.540 8.543 8.547 8.551 8.555 8.558 8.562 8.566 8.570 8.574 8.578 8.582 8.586 8.590 8.594 8.598 8.602 8.606 8.610 8.615 8.619 8.623 8.627 8.632 8.636 8.640 8.645 8.649 8.654 8.658 8.663 8.667 8.672 8.677 8.681 8.686 8.691 8.695 8.700 8.705 8.710 8.715 8.720 8.725 8.730 8.734 8.740 8.745 8.750 8.755 8.760 8.765 8.770 8.775 8.781 8.786 8.791 8.796 8.802 8.807 8.813 8.818 8.824 8.829 8.835 8.840 8.846 8.851 8.857 8.863 8.868 8.874 8.880 8.885 8.891 8.897 8.903 8.909 8.915 8.921 8.927 8.933 8.939 8.945 8.951 8.957 8.963 8.969 8.975
9.168 9.168 9.168 9.167 9.167 9.167 9.167 9.167 9.167 9.167 9.167 9.167 9.167 9.167 9.167 9.167 9.167 9.167 9.168 9.168 9.168 9.168 9.169 9.169 9.170 9.170 9.171 9.171 9.172 9.172 9.173 9.173 9.174 9.175 9.175 9.176 9.177 9.178 9.179 9.179 9.180 9.181 9.182 9.183 9.184 9.185 9.186 9.187 9.189 9.190 9.191 9.192 9.193 9.195 9.196 9.197 9.199 9.200 9.202 9.203 9.204 9.206 9.208 9.209 9.211 9.212 9.214 9.216 9.217 9.219 9.221 9.223 9.225 9.227 9.229 9.230 9.232 9.234 9.236 9.239 9.241 9.243 9.245 9.247 9.249 9.252 9.254 9.256 9.258 9.261 9.263 9.266 9.268 9.270 9.273 9.275 9.278 9.281 9.283 9.286 9.289 9.291 9.294 9.297 9.300 9.302 9.305 9.308 9.311 9.314 9.317 9.320 9.323 9.326 9.329 9.332 9.335 9.339 9.342 9.345 9.348 9.351 9.355 9.358 9.362 9.365 9.368 9.372 9.375 9.379 9.382 9.386 9.389 9.393 9.397 9.400 9.404 9.408 9.412 9.415 9.419 9.423 9.427 9.431 9.435 9.439 9.443 9.447 9.451 9.455 9.459 9.463 9.467 9.471 9.476 9.480 9.484 9.488 9.493 9.497 9.501 9.506 9.510 9.515 9.519 9.524 9.528 9.533 9.537 9.542 9.547 9.551 9.556 9.561 9.566 9.570 9.575 9.580 9.585 9.590 9.595 9.599 9.604 9.609 9.614 9.619 9.625 9.630 9.635 9.640 9.645 9.650 9.656 9.661 9.666 9.671 9.677 9.682 9.687 9.693 9.698 9.704 9.709 9.715 9.720 9.726 9.731 9.737 9.743 9.748 9.754
10.001 10.001 10.001 10.001 10.000 10.000 10.000 10.000 10.000 10.000 10.000 10.000 10.000 10.000 10.000 10.000 10.000 10.001 10.001 10.001 10.001 10.002 10.002 10.002 10.003 10.003 10.004 10.004 10.004 10.005 10.006 10.006 10.007 10.007 10.008 10.009 10.009 10.010 10.011 10.012 10.012 10.013 10.014 10.015 10.016 10.017 10.018 10.019 10.020 10.021 10.022 10.023 10.024 10.026 10.027 10.028 10.029 10.031 10.032 10.033 10.035 10.036 10.037 10.039 10.040 10.042 10.043 10.045 10.047 10.048 10.050 10.052 10.053 10.055 10.057 10.059 10.060 10.062 10.064 10.066 10.068 10.070 10.072 10.074 10.076 10.078 10.080 10.082 10.084 10.086 10.088 10.091 10.093 10.095 10.098 10.100 10.102 10.105 10.107 10.109 10.112 10.114 10.117 10.119 10.122 10.125 10.127 10.130 10.133 10.135 10.138 10.141 10.143 10.146 10.149 10.152 10.155 10.158 10.161 10.164 10.167 10.170 10.173 10.176 10.179 10.182 10.185 10.188 10.192 10.195 10.198 10.201 10.205 10.208 10.211 10.215 10.218 10.222 10.225 10.229 10.232 10.236 10.239 10.243 10.246 10.250 10.254 10.257 10.261 10.265 10.269 10.272 10.276 10.280 10.284 10.288 10.292 10.296 10.300 10.304 10.308 10.312 10.316 10.320 10.324 10.328 10.332 10.337 10.341 10.345 10.349 10.354 10.358 10.362 10.367 10.371 10.376 10.380 10.385 10.389 10.394 10.398 10.403 10.407 10.412 10.417 10.421 10.426 10.431 10.436 10.440 10.445 10.450 10.455 10.460 10.465 10.469 10.474 10.479 10.484 10.489 10.494 10.500 10.505 10.510 10.515 10.520 10.525 10.530 10.536 10.541
10.835 10.834 10.834 10.834 10.834 10.834 10.834 10.833 10.833 10.833 10.833 10.833 10.833 10.833 10.834 10.834 10.834 10.834 10.834 10.834 10.835 10.835 10.835 10.835 10.836 10.836 10.837 10.837 10.837 10.838 10.838 10.839 10.840 10.840 10.841 10.841 10.842 10.843 10.843 10.844 10.845 10.846 10.846 10.847 10.848 10.849 10.850 10.851 10.852 10.853 10.854 10.855 10.856 10.857 10.858 10.859 10.860 10.862 10.863 10.864 10.865 10.867 10.868 10.869 10.871 10.872 10.873 10.875 10.876 10.878 10.879 10.881 10.883 10.884 10.886 10.887 10.889 10.891 10.892 10.894 10.896 10.898 10.900 10.901 10.903 10.905 10.907 10.909 10.911 10.913 10.915 10.917 10.919 10.921 10.923 10.926 10.928 10.930 10.932 10.934 10.937 10.939 10.941 10.944 10.946 10.948 10.951 10.953 10.956 10.958 10.961 10.963 10.966 10.969 10.971 10.974 10.976 10.979 10.982 10.985 10.987 10.990 10.993 10.996 10.999 11.002 11.004 11.007 11.010 11.013 11.016 11.019 11.023 11.026 11.029 11.032 11.035 11.038 11.041 11.045 11.048 11.051 11.054 11.058 11.061 11.065 11.068 11.071 11.075 11.078 11.082 11.085 11.089 11.092 11.096 11.100 11.103 11.107 11.111 11.114 11.118 11.122 11.126 11.129 11.133 11.137 11.141 11.145 11.149 11.153 11.157 11.161 11.165 11.169 11.173 11.177 11.181 11.185 11.189 11.194 11.198 11.202 11.206 11.210 11.215 11.219 11.223 11.228 11.232 11.237 11.241 11.246 11.250 11.254 11.259 11.264 11.268 11.273 11.277 11.282 11.287 11.291 11.296 11.301 11.306 11.310 11.315 11.320 11.325 11.330 11.335
11.668 11.668 11.667 11.667 11.667 11.667 11.667 11.667 11.667 11.667 11.667 11.667 11.667 11.667 11.667 11.667 11.667 11.667 11.667 11.668 11.668 11.668 11.668 11.669 11.669 11.669 11.670 11.670 11.671 11.671 11.671 11.672 11.672 11.673 11.674 11.674 11.675 11.675 11.676 11.677 11.677 11.678 11.679 11.680 11.680 11.681 11.682 11.683 11.684 11.685 11.686 11.687 11.688 11.689 11.690 11.691 11.692 11.693 11.694 11.695 11.696 11.698 11.699 11.700 11.701 11.703 11.704 11.705 11.707 11.708 11.709 11.711 11.712 11.714 11.715 11.717 11.718 11.720 11.722 11.723 11.725 11.727 11.728 11.730 11.732 11.733 11.735 11.737 11.739 11.741 11.743 11.745 11.746 11.748 11.750 11.752 11.754 11.756 11.758 11.761 11.763 11.765 11.767 11.769 11.771 11.774 11.776 11.778 11.780 11.783 11.785 11.787 11.790 11.792 11.795 11.797 11.800 11.802 11.805 11.807 11.810 11.812 11.815 11.818 11.820 11.823 11.826 11.829 11.831 11.834 11.837 11.840 11.843 11.845 11.848 11.851 11.854 11.857 11.860 11.863 11.866 11.869 11.872 11.875 11.879 11.882 11.885 11.888 11.891 11.894 11.898 11.901 11.904 11.908 11.911 11.914 11.918 11.921 11.925 11.928 11.932 11.935 11.939 11.942 11.946 11.949 11.953 11.957 11.960 11.964 11.968 11.971 11.975 11.979 11.983 11.986 11.990 11.994 11.998 12.002 12.006 12.010 12.014 12.018 12.022 12.026 12.030 12.034 12.038 12.042 12.046 12.050 12.055 12.059 12.063 12.067 12.071 12.076 12.080 12.084 12.089 12.093 12.098 12.102 12.106 12.111 12.115 12.120 12.124 12.129 12.134
