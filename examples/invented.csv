name,    size, shape, tilt, period, node, perihelion, start
Hearth,  1,    0.05,  4,    300,    20,   0,          250
Ember,   1.7,  0.15,  12,   665,    280,  140,        310
Stray,   2.1,  0.8,   25,   913,    100,  200,        90
Counter, 2.6,  0.1,   170,  1258,   60,   0,          120
