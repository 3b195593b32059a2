Trial 1 of seed 1, aiming for Bela: landed safely
  time  altitude  to site  speed  sink   fuel  thrust  tilt  nav error
     s         m        m    m/s   m/s     kg       N   deg          m
     0     150.0      0.0   0.00  0.00  110.0    1238     0        0.0  descent
     1     149.9   3900.0   0.00  0.24  109.6    1625    27        0.0  hazard seen at Asha; diverting to Disha (predicted margin 0.98 kg)
     5     148.8    143.6   3.28  0.29  107.5    1213     5        0.0  hazard seen at Disha; diverting to Bela (predicted margin 54.46 kg)
    20     119.9     89.5   3.84  3.19  101.2    1337     1        0.0
    40      46.5     21.2   2.59  3.47   91.8    1506     4        0.0
    55      10.0      0.0   0.00  1.00   84.1    1411     0        0.0  final descent
    60       5.0      0.0   0.00  1.00   81.8    1408     0        0.0
  65.0       0.0      0.0   0.00  1.00   79.5                           touchdown
