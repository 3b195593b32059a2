Trial 1 of seed 1, aiming for Asha: landed safely
  time  altitude  to site  speed  sink   fuel  thrust  tilt  nav error
     s         m        m    m/s   m/s     kg       N   deg          m
     0     150.0      0.0   0.00  0.00  100.0    1437     0        0.0  hover
     1     150.0      0.0   0.00  0.00   99.5    1436     0        0.0  hazard seen at Bela
    12     150.0      0.0   0.00  0.00   94.3    1217     0        0.0  descent
    20     143.0      0.0   0.00  1.67   91.1    1269     0        0.0
    40      85.1      0.0   0.00  3.58   82.3    1397     0        0.0
    60      21.6      0.0   0.00  2.24   72.7    1521     0        0.0
    67      10.0      0.0   0.00  1.00   69.2    1387     0        0.0  final descent
  77.0       0.0      0.0   0.00  1.00   64.6                           touchdown
