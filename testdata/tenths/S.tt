distances 0 5 10 15 20 25 30 35 40 45 50 55 60 65 70
depths -1 -0.9 -0.8 -0.7 -0.6 -0.5 -0.4 -0.3 -0.2 -0.1 0 0.1 0.2 0.3 0.4 0.5 0.6 0.7 0.8 0.9 1 1.1 1.2 1.3 1.4 1.5 1.6 1.7 1.8 1.9 2 2.1 2.2 2.3 2.4 2.5 2.6 2.7 2.8 2.9 3 3.1 3.2 3.3 3.4 3.5 3.6 3.7 3.8 3.9 4 4.1 4.2 4.3 4.4 4.5 4.6 4.7 4.8 4.9 5 5.1 5.2 5.3 5.4 5.5 5.6 5.7 5.8 5.9 6 6.1 6.2 6.3 6.4 6.5 6.6 6.7 6.8 6.9 7 7.1 7.2 7.3 7.4 7.5 7.6 7.7 7.8 7.9 8 8.1 8.2 8.3 8.4 8.5 8.6 8.7 8.8 8.9 9 9.1 9.2 9.3 9.4 9.5 9.6 9.7 9.8 9.9 10 10.1 10.2 10.3 10.4 10.5 10.6 10.7 10.8 10.9 11 11.1 11.2 11.3 11.4 11.5 11.6 11.7 11.8 11.9 12 12.1 12.2 12.3 12.4 12.5 12.6 12.7 12.8 12.9 13 13.1 13.2 13.3 13.4 13.5 13.6 13.7 13.8 13.9 14 14.1 14.2 14.3 14.4 14.5 14.6 14.7 14.8 14.9 15 15.1 15.2 15.3 15.4 15.5 15.6 15.7 15.8 15.9 16 16.1 16.2 16.3 16.4 16.5 16.6 16.7 16.8 16.9 17 17.1 17.2 17.3 17.4 17.5 17.6 17.7 17.8 17.9 18 18.1 18.2 18.3 18.4 18.5 18.6 18.7 18.8 18.9 19 19.1 19.2 19.3 19.4 19.5 19.6 19.7 19.8 19.9 20
0.286 0.257 0.229 0.200 0.171 0.143 0.114 0.086 0.057 0.029 0.000 0.029 0.057 0.086 0.114 0.143 0.171 0.200 0.229 0.257 0.286 0.314 0.343 0.371 0.400 0.429 0.457 0.486 0.514 0.543 0.571 0.600 0.629 0.657 0.686 0.714 0.743 0.771 0.800 0.829 0.857 0.886 0.914 0.943 0.971 1.000 1.029 1.057 1.086 1.114 1.143 1.171 1.200 1.229 1.257 1.286 1.314 1.343 1.371 1.400 1.429 1.457 1.486 1.514 1.543 1.571 1.600 1.629 1.657 1.686 1.714 1.743 1.771 1.800 1.829 1.857 1.886 1.914 1.943 1.971 2.000 2.029 2.057 2.086 2.114 2.143 2.171 2.200 2.229 2.257 2.286 2.314 2.343 2.371 2.400 2.429 2.457 2.486 2.514 2.543 2.571 2.600 2.629 2.657 2.686 2.714 2.743 2.771 2.800 2.829 2.857 2.886 2.914 2.943 2.971 3.000 3.029 3.057 3.086 3.114 3.143 3.171 3.200 3.229 3.257 3.286 3.314 3.343 3.371 3.400 3.429 3.457 3.486 3.514 3.543 3.571 3.600 3.629 3.657 3.686 3.714 3.743 3.771 3.800 3.829 3.857 3.886 3.914 3.943 3.971 4.000 4.029 4.057 4.086 4.114 4.143 4.171 4.200 4.229 4.257 4.286 4.314 4.343 4.371 4.400 4.429 4.457 4.486 4.514 4.543 4.571 4.600 4.629 4.657 4.686 4.714 4.743 4.771 4.800 4.829 4.857 4.886 4.914 4.943 4.971 5.000 5.029 5.057 5.086 5.114 5.143 5.171 5.200 5.229 5.257 5.286 5.314 5.343 5.371 5.400 5.429 5.457 5.486 5.514 5.543 5.571 5.600 5.629 5.657 5.686 5.714
1.457 1.452 1.447 1.443 1.439 1.436 1.433 1.431 1.430 1.429 1.429 1.429 1.430 1.431 1.433 1.436 1.439 1.443 1.447 1.452 1.457 1.463 1.469 1.476 1.484 1.491 1.500 1.509 1.518 1.528 1.539 1.549 1.561 1.572 1.585 1.597 1.610 1.624 1.637 1.651 1.666 1.681 1.696 1.712 1.728 1.744 1.760 1.777 1.794 1.812 1.829 1.847 1.866 1.884 1.903 1.922 1.941 1.961 1.980 2.000 2.020 2.041 2.061 2.082 2.103 2.124 2.145 2.166 2.188 2.210 2.231 2.254 2.276 2.298 2.320 2.343 2.366 2.389 2.412 2.435 2.458 2.481 2.505 2.528 2.552 2.575 2.599 2.623 2.647 2.671 2.695 2.720 2.744 2.768 2.793 2.818 2.842 2.867 2.892 2.917 2.942 2.967 2.992 3.017 3.042 3.067 3.093 3.118 3.143 3.169 3.194 3.220 3.246 3.271 3.297 3.323 3.349 3.374 3.400 3.426 3.452 3.478 3.504 3.531 3.557 3.583 3.609 3.635 3.662 3.688 3.714 3.741 3.767 3.794 3.820 3.847 3.873 3.900 3.926 3.953 3.980 4.006 4.033 4.060 4.086 4.113 4.140 4.167 4.194 4.221 4.247 4.274 4.301 4.328 4.355 4.382 4.409 4.436 4.463 4.490 4.518 4.545 4.572 4.599 4.626 4.653 4.680 4.708 4.735 4.762 4.789 4.817 4.844 4.871 4.899 4.926 4.953 4.981 5.008 5.035 5.063 5.090 5.118 5.145 5.173 5.200 5.228 5.255 5.283 5.310 5.338 5.365 5.393 5.420 5.448 5.475 5.503 5.531 5.558 5.586 5.613 5.641 5.669 5.696 5.724 5.752 5.779 5.807 5.835 5.862 5.890
2.871 2.869 2.866 2.864 2.862 2.861 2.859 2.858 2.858 2.857 2.857 2.857 2.858 2.858 2.859 2.861 2.862 2.864 2.866 2.869 2.871 2.874 2.878 2.881 2.885 2.889 2.893 2.898 2.903 2.908 2.914 2.919 2.925 2.932 2.938 2.945 2.952 2.959 2.967 2.975 2.983 2.991 3.000 3.009 3.018 3.027 3.037 3.046 3.056 3.067 3.077 3.088 3.099 3.110 3.121 3.133 3.145 3.157 3.169 3.182 3.194 3.207 3.220 3.234 3.247 3.261 3.275 3.289 3.303 3.317 3.332 3.347 3.362 3.377 3.392 3.408 3.423 3.439 3.455 3.471 3.488 3.504 3.521 3.537 3.554 3.571 3.589 3.606 3.624 3.641 3.659 3.677 3.695 3.713 3.731 3.750 3.768 3.787 3.806 3.825 3.844 3.863 3.882 3.902 3.921 3.941 3.961 3.980 4.000 4.020 4.041 4.061 4.081 4.102 4.122 4.143 4.164 4.184 4.205 4.226 4.247 4.269 4.290 4.311 4.333 4.354 4.376 4.397 4.419 4.441 4.463 4.485 4.507 4.529 4.551 4.574 4.596 4.618 4.641 4.663 4.686 4.709 4.731 4.754 4.777 4.800 4.823 4.846 4.869 4.892 4.916 4.939 4.962 4.986 5.009 5.033 5.056 5.080 5.103 5.127 5.151 5.175 5.198 5.222 5.246 5.270 5.294 5.318 5.342 5.367 5.391 5.415 5.439 5.464 5.488 5.513 5.537 5.561 5.586 5.611 5.635 5.660 5.684 5.709 5.734 5.759 5.784 5.808 5.833 5.858 5.883 5.908 5.933 5.958 5.983 6.008 6.034 6.059 6.084 6.109 6.135 6.160 6.185 6.211 6.236 6.261 6.287 6.312 6.338 6.363 6.389
4.295 4.293 4.292 4.290 4.289 4.288 4.287 4.287 4.286 4.286 4.286 4.286 4.286 4.287 4.287 4.288 4.289 4.290 4.292 4.293 4.295 4.297 4.299 4.302 4.304 4.307 4.310 4.313 4.316 4.320 4.324 4.328 4.332 4.336 4.340 4.345 4.350 4.355 4.360 4.365 4.371 4.376 4.382 4.388 4.394 4.401 4.407 4.414 4.421 4.428 4.435 4.443 4.451 4.458 4.466 4.474 4.483 4.491 4.500 4.509 4.518 4.527 4.536 4.545 4.555 4.565 4.575 4.585 4.595 4.605 4.616 4.627 4.637 4.648 4.660 4.671 4.682 4.694 4.706 4.717 4.729 4.742 4.754 4.766 4.779 4.792 4.804 4.817 4.831 4.844 4.857 4.871 4.884 4.898 4.912 4.926 4.940 4.954 4.969 4.983 4.998 5.013 5.028 5.043 5.058 5.073 5.088 5.104 5.119 5.135 5.151 5.167 5.183 5.199 5.215 5.231 5.248 5.264 5.281 5.298 5.315 5.332 5.349 5.366 5.383 5.400 5.418 5.435 5.453 5.471 5.488 5.506 5.524 5.542 5.561 5.579 5.597 5.616 5.634 5.653 5.671 5.690 5.709 5.728 5.747 5.766 5.785 5.804 5.824 5.843 5.862 5.882 5.902 5.921 5.941 5.961 5.981 6.001 6.021 6.041 6.061 6.081 6.101 6.122 6.142 6.163 6.183 6.204 6.225 6.245 6.266 6.287 6.308 6.329 6.350 6.371 6.392 6.414 6.435 6.456 6.478 6.499 6.521 6.542 6.564 6.585 6.607 6.629 6.651 6.673 6.694 6.716 6.738 6.761 6.783 6.805 6.827 6.849 6.872 6.894 6.916 6.939 6.961 6.984 7.006 7.029 7.052 7.074 7.097 7.120 7.143
5.721 5.720 5.719 5.718 5.717 5.716 5.715 5.715 5.715 5.714 5.714 5.714 5.715 5.715 5.715 5.716 5.717 5.718 5.719 5.720 5.721 5.723 5.725 5.726 5.728 5.730 5.733 5.735 5.737 5.740 5.743 5.746 5.749 5.752 5.755 5.759 5.762 5.766 5.770 5.774 5.778 5.783 5.787 5.792 5.796 5.801 5.806 5.811 5.817 5.822 5.827 5.833 5.839 5.845 5.851 5.857 5.863 5.870 5.877 5.883 5.890 5.897 5.904 5.912 5.919 5.926 5.934 5.942 5.950 5.958 5.966 5.974 5.983 5.991 6.000 6.008 6.017 6.026 6.036 6.045 6.054 6.064 6.073 6.083 6.093 6.103 6.113 6.123 6.133 6.144 6.154 6.165 6.176 6.187 6.198 6.209 6.220 6.232 6.243 6.255 6.266 6.278 6.290 6.302 6.314 6.326 6.338 6.351 6.363 6.376 6.389 6.402 6.415 6.428 6.441 6.454 6.467 6.481 6.494 6.508 6.522 6.535 6.549 6.563 6.577 6.592 6.606 6.620 6.635 6.649 6.664 6.679 6.694 6.708 6.723 6.739 6.754 6.769 6.784 6.800 6.815 6.831 6.847 6.862 6.878 6.894 6.910 6.926 6.943 6.959 6.975 6.992 7.008 7.025 7.041 7.058 7.075 7.092 7.109 7.126 7.143 7.160 7.177 7.195 7.212 7.229 7.247 7.265 7.282 7.300 7.318 7.336 7.354 7.372 7.390 7.408 7.426 7.444 7.463 7.481 7.500 7.518 7.537 7.555 7.574 7.593 7.612 7.631 7.650 7.669 7.688 7.707 7.726 7.745 7.765 7.784 7.804 7.823 7.843 7.862 7.882 7.901 7.921 7.941 7.961 7.981 8.001 8.021 8.041 8.061 8.081
7.149 7.147 7.147 7.146 7.145 7.144 7.144 7.143 7.143 7.143 7.143 7.143 7.143 7.143 7.144 7.144 7.145 7.146 7.147 7.147 7.149 7.150 7.151 7.153 7.154 7.156 7.157 7.159 7.161 7.163 7.166 7.168 7.170 7.173 7.176 7.178 7.181 7.184 7.188 7.191 7.194 7.198 7.201 7.205 7.209 7.213 7.217 7.221 7.225 7.229 7.234 7.238 7.243 7.248 7.253 7.258 7.263 7.268 7.273 7.279 7.284 7.290 7.296 7.302 7.308 7.314 7.320 7.326 7.333 7.339 7.346 7.352 7.359 7.366 7.373 7.380 7.388 7.395 7.402 7.410 7.418 7.425 7.433 7.441 7.449 7.457 7.466 7.474 7.482 7.491 7.500 7.508 7.517 7.526 7.535 7.544 7.554 7.563 7.572 7.582 7.592 7.601 7.611 7.621 7.631 7.641 7.651 7.662 7.672 7.683 7.693 7.704 7.714 7.725 7.736 7.747 7.758 7.770 7.781 7.792 7.804 7.815 7.827 7.839 7.850 7.862 7.874 7.886 7.899 7.911 7.923 7.936 7.948 7.961 7.973 7.986 7.999 8.012 8.025 8.038 8.051 8.064 8.077 8.091 8.104 8.118 8.131 8.145 8.159 8.173 8.187 8.201 8.215 8.229 8.243 8.257 8.272 8.286 8.301 8.315 8.330 8.345 8.359 8.374 8.389 8.404 8.419 8.435 8.450 8.465 8.480 8.496 8.511 8.527 8.543 8.558 8.574 8.590 8.606 8.622 8.638 8.654 8.670 8.686 8.703 8.719 8.735 8.752 8.768 8.785 8.802 8.818 8.835 8.852 8.869 8.886 8.903 8.920 8.937 8.954 8.972 8.989 9.006 9.024 9.041 9.059 9.076 9.094 9.112 9.129 9.147
8.576 8.575 8.574 8.574 8.573 8.573 8.572 8.572 8.572 8.571 8.571 8.571 8.572 8.572 8.572 8.573 8.573 8.574 8.574 8.575 8.576 8.577 8.578 8.579 8.581 8.582 8.584 8.585 8.587 8.589 8.590 8.592 8.594 8.597 8.599 8.601 8.604 8.606 8.609 8.611 8.614 8.617 8.620 8.623 8.626 8.630 8.633 8.636 8.640 8.644 8.647 8.651 8.655 8.659 8.663 8.667 8.672 8.676 8.680 8.685 8.690 8.694 8.699 8.704 8.709 8.714 8.719 8.725 8.730 8.736 8.741 8.747 8.753 8.758 8.764 8.770 8.776 8.783 8.789 8.795 8.802 8.808 8.815 8.822 8.828 8.835 8.842 8.849 8.856 8.864 8.871 8.878 8.886 8.893 8.901 8.909 8.917 8.925 8.933 8.941 8.949 8.957 8.965 8.974 8.982 8.991 9.000 9.008 9.017 9.026 9.035 9.044 9.053 9.063 9.072 9.081 9.091 9.100 9.110 9.120 9.129 9.139 9.149 9.159 9.169 9.180 9.190 9.200 9.211 9.221 9.232 9.242 9.253 9.264 9.275 9.286 9.297 9.308 9.319 9.330 9.342 9.353 9.364 9.376 9.388 9.399 9.411 9.423 9.435 9.447 9.459 9.471 9.483 9.495 9.508 9.520 9.533 9.545 9.558 9.570 9.583 9.596 9.609 9.622 9.635 9.648 9.661 9.674 9.688 9.701 9.714 9.728 9.741 9.755 9.769 9.782 9.796 9.810 9.824 9.838 9.852 9.866 9.880 9.895 9.909 9.923 9.938 9.952 9.967 9.981 9.996 10.011 10.025 10.040 10.055 10.070 10.085 10.100 10.115 10.131 10.146 10.161 10.177 10.192 10.207 10.223 10.239 10.254 10.270 10.286 10.302
10.004 10.003 10.003 10.002 10.001 10.001 10.001 10.000 10.000 10.000 10.000 10.000 10.000 10.000 10.001 10.001 10.001 10.002 10.003 10.003 10.004 10.005 10.006 10.007 10.008 10.009 10.010 10.012 10.013 10.015 10.016 10.018 10.020 10.022 10.023 10.025 10.028 10.030 10.032 10.034 10.037 10.039 10.042 10.044 10.047 10.050 10.053 10.056 10.059 10.062 10.065 10.068 10.072 10.075 10.079 10.082 10.086 10.090 10.094 10.098 10.102 10.106 10.110 10.114 10.118 10.123 10.127 10.132 10.136 10.141 10.146 10.151 10.156 10.161 10.166 10.171 10.176 10.182 10.187 10.192 10.198 10.204 10.209 10.215 10.221 10.227 10.233 10.239 10.245 10.252 10.258 10.264 10.271 10.277 10.284 10.291 10.297 10.304 10.311 10.318 10.325 10.332 10.340 10.347 10.354 10.362 10.369 10.377 10.385 10.392 10.400 10.408 10.416 10.424 10.432 10.440 10.449 10.457 10.465 10.474 10.482 10.491 10.500 10.508 10.517 10.526 10.535 10.544 10.553 10.562 10.571 10.581 10.590 10.600 10.609 10.619 10.628 10.638 10.648 10.658 10.668 10.677 10.688 10.698 10.708 10.718 10.728 10.739 10.749 10.760 10.770 10.781 10.792 10.802 10.813 10.824 10.835 10.846 10.857 10.868 10.880 10.891 10.902 10.914 10.925 10.937 10.948 10.960 10.972 10.984 10.995 11.007 11.019 11.031 11.043 11.056 11.068 11.080 11.092 11.105 11.117 11.130 11.142 11.155 11.168 11.180 11.193 11.206 11.219 11.232 11.245 11.258 11.271 11.284 11.298 11.311 11.324 11.338 11.351 11.365 11.378 11.392 11.406 11.420 11.433 11.447 11.461 11.475 11.489 11.503 11.518
11.432 11.431 11.431 11.430 11.430 11.429 11.429 11.429 11.429 11.429 11.429 11.429 11.429 11.429 11.429 11.429 11.430 11.430 11.431 11.431 11.432 11.433 11.434 11.435 11.436 11.437 11.438 11.439 11.440 11.441 11.443 11.444 11.446 11.447 11.449 11.451 11.453 11.455 11.457 11.459 11.461 11.463 11.465 11.467 11.470 11.472 11.475 11.477 11.480 11.483 11.486 11.488 11.491 11.494 11.498 11.501 11.504 11.507 11.511 11.514 11.518 11.521 11.525 11.528 11.532 11.536 11.540 11.544 11.548 11.552 11.556 11.561 11.565 11.569 11.574 11.578 11.583 11.588 11.593 11.597 11.602 11.607 11.612 11.617 11.622 11.628 11.633 11.638 11.644 11.649 11.655 11.661 11.666 11.672 11.678 11.684 11.690 11.696 11.702 11.708 11.714 11.721 11.727 11.733 11.740 11.746 11.753 11.760 11.767 11.773 11.780 11.787 11.794 11.801 11.809 11.816 11.823 11.830 11.838 11.845 11.853 11.860 11.868 11.876 11.884 11.892 11.899 11.907 11.915 11.924 11.932 11.940 11.948 11.957 11.965 11.974 11.982 11.991 11.999 12.008 12.017 12.026 12.035 12.044 12.053 12.062 12.071 12.080 12.090 12.099 12.108 12.118 12.127 12.137 12.147 12.156 12.166 12.176 12.186 12.196 12.206 12.216 12.226 12.236 12.246 12.257 12.267 12.277 12.288 12.298 12.309 12.320 12.330 12.341 12.352 12.363 12.374 12.385 12.396 12.407 12.418 12.429 12.440 12.452 12.463 12.474 12.486 12.497 12.509 12.521 12.532 12.544 12.556 12.568 12.580 12.592 12.604 12.616 12.628 12.640 12.652 12.665 12.677 12.689 12.702 12.714 12.727 12.739 12.752 12.765 12.778
12.860 12.860 12.859 12.859 12.858 12.858 12.858 12.857 12.857 12.857 12.857 12.857 12.857 12.857 12.858 12.858 12.858 12.859 12.859 12.860 12.860 12.861 12.862 12.863 12.863 12.864 12.865 12.866 12.867 12.869 12.870 12.871 12.872 12.874 12.875 12.877 12.879 12.880 12.882 12.884 12.886 12.888 12.890 12.892 12.894 12.896 12.898 12.901 12.903 12.905 12.908 12.910 12.913 12.916 12.918 12.921 12.924 12.927 12.930 12.933 12.936 12.939 12.943 12.946 12.949 12.953 12.956 12.960 12.963 12.967 12.971 12.975 12.979 12.983 12.987 12.991 12.995 12.999 13.003 13.007 13.012 13.016 13.021 13.025 13.030 13.034 13.039 13.044 13.049 13.054 13.059 13.064 13.069 13.074 13.079 13.084 13.090 13.095 13.101 13.106 13.112 13.117 13.123 13.129 13.135 13.141 13.146 13.152 13.159 13.165 13.171 13.177 13.183 13.190 13.196 13.203 13.209 13.216 13.222 13.229 13.236 13.243 13.249 13.256 13.263 13.270 13.277 13.285 13.292 13.299 13.306 13.314 13.321 13.329 13.336 13.344 13.352 13.359 13.367 13.375 13.383 13.391 13.399 13.407 13.415 13.423 13.431 13.440 13.448 13.457 13.465 13.474 13.482 13.491 13.499 13.508 13.517 13.526 13.535 13.544 13.553 13.562 13.571 13.580 13.589 13.598 13.608 13.617 13.627 13.636 13.646 13.655 13.665 13.675 13.684 13.694 13.704 13.714 13.724 13.734 13.744 13.754 13.764 13.775 13.785 13.795 13.806 13.816 13.826 13.837 13.848 13.858 13.869 13.880 13.890 13.901 13.912 13.923 13.934 13.945 13.956 13.967 13.979 13.990 14.001 14.012 14.024 14.035 14.047 14.058 14.070
14.289 14.288 14.288 14.287 14.287 14.286 14.286 14.286 14.286 14.286 14.286 14.286 14.286 14.286 14.286 14.286 14.287 14.287 14.288 14.288 14.289 14.289 14.290 14.291 14.291 14.292 14.293 14.294 14.295 14.296 14.297 14.298 14.300 14.301 14.302 14.304 14.305 14.307 14.308 14.310 14.311 14.313 14.315 14.317 14.319 14.321 14.323 14.325 14.327 14.329 14.331 14.334 14.336 14.338 14.341 14.343 14.346 14.349 14.351 14.354 14.357 14.360 14.363 14.366 14.369 14.372 14.375 14.378 14.382 14.385 14.388 14.392 14.395 14.399 14.402 14.406 14.410 14.413 14.417 14.421 14.425 14.429 14.433 14.437 14.441 14.446 14.450 14.454 14.458 14.463 14.467 14.472 14.477 14.481 14.486 14.491 14.495 14.500 14.505 14.510 14.515 14.520 14.526 14.531 14.536 14.541 14.547 14.552 14.558 14.563 14.569 14.574 14.580 14.586 14.591 14.597 14.603 14.609 14.615 14.621 14.627 14.634 14.640 14.646 14.652 14.659 14.665 14.672 14.678 14.685 14.691 14.698 14.705 14.712 14.718 14.725 14.732 14.739 14.746 14.754 14.761 14.768 14.775 14.782 14.790 14.797 14.805 14.812 14.820 14.827 14.835 14.843 14.851 14.858 14.866 14.874 14.882 14.890 14.898 14.907 14.915 14.923 14.931 14.940 14.948 14.956 14.965 14.973 14.982 14.991 14.999 15.008 15.017 15.026 15.035 15.043 15.052 15.061 15.071 15.080 15.089 15.098 15.107 15.117 15.126 15.135 15.145 15.154 15.164 15.174 15.183 15.193 15.203 15.212 15.222 15.232 15.242 15.252 15.262 15.272 15.282 15.293 15.303 15.313 15.323 15.334 15.344 15.355 15.365 15.376 15.386
15.717 15.716 15.716 15.716 15.715 15.715 15.715 15.715 15.714 15.714 15.714 15.714 15.714 15.715 15.715 15.715 15.715 15.716 15.716 15.716 15.717 15.717 15.718 15.719 15.719 15.720 15.721 15.722 15.723 15.724 15.725 15.726 15.727 15.728 15.729 15.731 15.732 15.733 15.735 15.736 15.738 15.739 15.741 15.743 15.744 15.746 15.748 15.750 15.752 15.754 15.756 15.758 15.760 15.762 15.764 15.767 15.769 15.772 15.774 15.777 15.779 15.782 15.784 15.787 15.790 15.793 15.796 15.798 15.801 15.804 15.808 15.811 15.814 15.817 15.820 15.824 15.827 15.830 15.834 15.837 15.841 15.845 15.848 15.852 15.856 15.860 15.864 15.868 15.872 15.876 15.880 15.884 15.888 15.892 15.897 15.901 15.905 15.910 15.914 15.919 15.923 15.928 15.933 15.937 15.942 15.947 15.952 15.957 15.962 15.967 15.972 15.977 15.982 15.987 15.993 15.998 16.003 16.009 16.014 16.020 16.025 16.031 16.037 16.043 16.048 16.054 16.060 16.066 16.072 16.078 16.084 16.090 16.096 16.102 16.109 16.115 16.121 16.128 16.134 16.141 16.147 16.154 16.161 16.167 16.174 16.181 16.188 16.194 16.201 16.208 16.215 16.222 16.230 16.237 16.244 16.251 16.259 16.266 16.273 16.281 16.288 16.296 16.303 16.311 16.319 16.326 16.334 16.342 16.350 16.358 16.366 16.374 16.382 16.390 16.398 16.406 16.414 16.423 16.431 16.439 16.448 16.456 16.465 16.473 16.482 16.491 16.499 16.508 16.517 16.526 16.534 16.543 16.552 16.561 16.570 16.579 16.589 16.598 16.607 16.616 16.626 16.635 16.644 16.654 16.663 16.673 16.682 16.692 16.702 16.711 16.721
17.145 17.145 17.144 17.144 17.144 17.143 17.143 17.143 17.143 17.143 17.143 17.143 17.143 17.143 17.143 17.143 17.144 17.144 17.144 17.145 17.145 17.146 17.146 17.147 17.148 17.148 17.149 17.150 17.151 17.151 17.152 17.153 17.154 17.155 17.157 17.158 17.159 17.160 17.162 17.163 17.164 17.166 17.167 17.169 17.170 17.172 17.174 17.175 17.177 17.179 17.181 17.183 17.185 17.187 17.189 17.191 17.193 17.195 17.198 17.200 17.202 17.205 17.207 17.210 17.212 17.215 17.217 17.220 17.223 17.226 17.228 17.231 17.234 17.237 17.240 17.243 17.246 17.249 17.253 17.256 17.259 17.262 17.266 17.269 17.273 17.276 17.280 17.283 17.287 17.291 17.295 17.298 17.302 17.306 17.310 17.314 17.318 17.322 17.326 17.330 17.335 17.339 17.343 17.348 17.352 17.356 17.361 17.365 17.370 17.375 17.379 17.384 17.389 17.394 17.398 17.403 17.408 17.413 17.418 17.423 17.429 17.434 17.439 17.444 17.450 17.455 17.460 17.466 17.471 17.477 17.482 17.488 17.494 17.499 17.505 17.511 17.517 17.523 17.529 17.535 17.541 17.547 17.553 17.559 17.565 17.571 17.578 17.584 17.590 17.597 17.603 17.610 17.616 17.623 17.630 17.636 17.643 17.650 17.657 17.664 17.670 17.677 17.684 17.691 17.699 17.706 17.713 17.720 17.727 17.735 17.742 17.749 17.757 17.764 17.772 17.779 17.787 17.794 17.802 17.810 17.818 17.825 17.833 17.841 17.849 17.857 17.865 17.873 17.881 17.889 17.898 17.906 17.914 17.922 17.931 17.939 17.948 17.956 17.965 17.973 17.982 17.990 17.999 18.008 18.017 18.025 18.034 18.043 18.052 18.061 18.070
18.574 18.573 18.573 18.573 18.572 18.572 18.572 18.572 18.572 18.571 18.571 18.571 18.572 18.572 18.572 18.572 18.572 18.573 18.573 18.573 18.574 18.574 18.575 18.575 18.576 18.576 18.577 18.578 18.579 18.579 18.580 18.581 18.582 18.583 18.584 18.585 18.586 18.587 18.589 18.590 18.591 18.593 18.594 18.595 18.597 18.598 18.600 18.601 18.603 18.605 18.607 18.608 18.610 18.612 18.614 18.616 18.618 18.620 18.622 18.624 18.626 18.629 18.631 18.633 18.635 18.638 18.640 18.643 18.645 18.648 18.650 18.653 18.656 18.658 18.661 18.664 18.667 18.670 18.673 18.676 18.679 18.682 18.685 18.688 18.691 18.695 18.698 18.701 18.705 18.708 18.712 18.715 18.719 18.722 18.726 18.730 18.733 18.737 18.741 18.745 18.749 18.753 18.757 18.761 18.765 18.769 18.773 18.777 18.781 18.786 18.790 18.794 18.799 18.803 18.808 18.812 18.817 18.821 18.826 18.831 18.835 18.840 18.845 18.850 18.855 18.860 18.865 18.870 18.875 18.880 18.885 18.890 18.896 18.901 18.906 18.912 18.917 18.923 18.928 18.934 18.939 18.945 18.951 18.956 18.962 18.968 18.974 18.979 18.985 18.991 18.997 19.003 19.009 19.016 19.022 19.028 19.034 19.040 19.047 19.053 19.060 19.066 19.072 19.079 19.086 19.092 19.099 19.105 19.112 19.119 19.126 19.133 19.140 19.146 19.153 19.160 19.167 19.175 19.182 19.189 19.196 19.203 19.211 19.218 19.225 19.233 19.240 19.248 19.255 19.263 19.270 19.278 19.286 19.293 19.301 19.309 19.317 19.325 19.333 19.341 19.349 19.357 19.365 19.373 19.381 19.389 19.397 19.406 19.414 19.422 19.431
20.002 20.002 20.001 20.001 20.001 20.001 20.000 20.000 20.000 20.000 20.000 20.000 20.000 20.000 20.000 20.001 20.001 20.001 20.001 20.002 20.002 20.002 20.003 20.003 20.004 20.005 20.005 20.006 20.007 20.007 20.008 20.009 20.010 20.011 20.012 20.013 20.014 20.015 20.016 20.017 20.018 20.020 20.021 20.022 20.024 20.025 20.026 20.028 20.029 20.031 20.033 20.034 20.036 20.038 20.039 20.041 20.043 20.045 20.047 20.049 20.051 20.053 20.055 20.057 20.059 20.062 20.064 20.066 20.069 20.071 20.073 20.076 20.078 20.081 20.083 20.086 20.089 20.091 20.094 20.097 20.100 20.103 20.106 20.108 20.111 20.114 20.118 20.121 20.124 20.127 20.130 20.133 20.137 20.140 20.143 20.147 20.150 20.154 20.157 20.161 20.165 20.168 20.172 20.176 20.180 20.183 20.187 20.191 20.195 20.199 20.203 20.207 20.211 20.215 20.220 20.224 20.228 20.232 20.237 20.241 20.245 20.250 20.254 20.259 20.263 20.268 20.273 20.277 20.282 20.287 20.292 20.297 20.301 20.306 20.311 20.316 20.321 20.326 20.332 20.337 20.342 20.347 20.352 20.358 20.363 20.369 20.374 20.379 20.385 20.390 20.396 20.402 20.407 20.413 20.419 20.425 20.430 20.436 20.442 20.448 20.454 20.460 20.466 20.472 20.478 20.484 20.491 20.497 20.503 20.509 20.516 20.522 20.529 20.535 20.542 20.548 20.555 20.561 20.568 20.575 20.581 20.588 20.595 20.602 20.609 20.616 20.622 20.629 20.636 20.644 20.651 20.658 20.665 20.672 20.679 20.687 20.694 20.701 20.709 20.716 20.724 20.731 20.739 20.746 20.754 20.762 20.769 20.777 20.785 20.792 20.800
