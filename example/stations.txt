# code latitude longitude
RIDG 35.62 -117.67
COSO 36.02 -117.81
TRON 35.77 -117.37
JAWB 35.31 -118.08
GARL 35.39 -117.45
AFAR 33.61 -116.46
IDLE 36.30 -118.00
