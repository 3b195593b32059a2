Trial 1 of seed 1, aiming for Disha: landed safely
  time  altitude  to site  speed  sink   fuel  thrust  tilt  nav error
     s         m        m    m/s   m/s     kg       N   deg          m
     0     150.0      0.0   0.00  0.00  100.0    1437     0        0.0  hover
    10     150.0      0.0   0.00  0.00   95.3    1430     0        0.0
    12     150.0      0.0   0.00  0.00   94.3    1217     0        0.0  descent
    20     143.0      0.0   0.00  1.67   91.1    1269     0        0.0
    22     139.3    300.0   0.00  2.01   90.2    1352     3        0.0  hazard seen at Asha; diverting to Disha (predicted margin 36.75 kg)
    30     120.9    283.8   4.44  2.65   86.4    1428    19        0.0
    40      91.5    217.5   8.32  3.14   81.8    1404     8        0.0
    50      59.9    127.7   9.12  3.08   77.2    1431     3        0.0
    60      31.6     45.4   6.83  2.47   72.3    1506    13        0.0
    70      12.3      1.5   1.45  1.30   67.2    1621    21        0.0
    72      10.0      0.0   0.00  1.00   66.1    1296    20        0.0  final descent
    80       1.6      1.4   0.24  1.00   62.5    1378     0        0.0
  81.6       0.0      1.0   0.23  1.00   61.7                           touchdown
