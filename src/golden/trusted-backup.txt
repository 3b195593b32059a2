Trial 1 of seed 1, aiming for Charu: landed safely
  time  altitude  to site  speed  sink   fuel  thrust  tilt  nav error
     s         m        m    m/s   m/s     kg       N   deg          m
     0     150.0      0.0   0.00  0.00  100.0    1437     0        0.0  hover
     1     150.0    200.0   0.00  0.00   99.5    1316    11        0.0  hazard seen at Asha; diverting to Charu (predicted margin 39.47 kg); descent
    10     144.0    189.9   2.14  1.28   95.6    1334     8        0.0
    20     125.8    159.8   3.73  2.28   91.2    1359     4        0.0
    30      99.8    118.1   4.48  2.83   86.7    1387     1        0.0
    40      70.6     73.0   4.40  2.94   82.0    1419     2        0.0
    50      42.5     33.0   3.48  2.60   77.3    1454     5        0.0
    60      20.0      6.3   1.72  1.82   72.5    1491     7        0.0
    67      10.0      0.0   0.00  1.00   69.0    1387     0        0.0  final descent
    70       7.0      0.0   0.00  1.00   67.7    1385     0        0.0
  77.0       0.0      0.0   0.00  1.00   64.5                           touchdown
