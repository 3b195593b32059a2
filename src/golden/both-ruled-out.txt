Trial 1 of seed 1, aiming for Bela: landed safely
  time  altitude  to site  speed  sink   fuel  thrust  tilt  nav error
     s         m        m    m/s   m/s     kg       N   deg          m
     0     150.0      0.0   0.00  0.00  100.0    1437     0        0.0  hover
     1     150.0    100.0   0.00  0.00   99.5    1297     3        0.0  hazard seen at Asha; hazard seen at Charu; diverting to Bela (predicted margin 39.58 kg); descent
    10     144.0     95.1   1.06  1.28   95.6    1326     4        0.0
    20     125.8     80.1   1.86  2.28   91.2    1356     2        0.0
    30      99.8     59.2   2.24  2.84   86.7    1387     1        0.0
    40      70.6     36.6   2.20  2.94   82.1    1419     1        0.0
    50      42.5     16.6   1.74  2.60   77.4    1451     2        0.0
    60      20.0      3.2   0.87  1.82   72.6    1483     4        0.0
    67      10.0      0.0   0.00  1.00   69.1    1386     2        0.0  final descent
    70       7.0      0.0   0.00  1.00   67.8    1385     0        0.0
  77.0       0.0      0.0   0.00  1.00   64.6                           touchdown
