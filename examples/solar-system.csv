name,    size,   shape,  tilt,  period,     node,   perihelion, start,  color
Mercury, 0.3871, 0.2056, 7.005, 87.9693,    48.33,  77.46,      288.85, #c9b8ff
Venus,   0.7233, 0.0068, 3.395, 224.7008,   76.68,  131.60,     141.39, #8fe3b0
Earth,   1.0000, 0.0167, 0.000, 365.2564,   0.00,   102.94,     100.05, #5cb8ff
Mars,    1.5237, 0.0934, 1.850, 686.9797,   49.56,  336.06,     123.20, #ff8266
Jupiter, 5.2029, 0.0484, 1.304, 4332.8171,  100.47, 14.73,      133.76, #ffc77d
Saturn,  9.5367, 0.0539, 2.486, 10755.8843, 113.66, 92.60,      20.02,  #f59ad0
