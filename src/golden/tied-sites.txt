Trial 1 of seed 1, aiming for Esha: landed safely
  time  altitude  to site  speed  sink   fuel  thrust  tilt  nav error
     s         m        m    m/s   m/s     kg       N   deg          m
     0     150.0      0.0   0.00  0.00  110.0    1238     0        0.0  descent
    18     118.8    150.0   0.00  3.03  102.3    1476    23        0.0  hazard seen at Asha; diverting to Esha (predicted margin 54.29 kg)
    20     112.6    148.7   1.24  3.20  101.4    1464    21        0.0
    40      43.5     54.0   5.86  3.16   91.7    1502     4        0.0
    55      10.0      0.0   0.00  1.00   83.9    1411     0        0.0  final descent
    60       5.0      0.0   0.00  1.00   81.6    1407     0        0.0
  65.0       0.0      0.0   0.00  1.00   79.3                           touchdown
