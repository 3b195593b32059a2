Trial 1 of seed 1, aiming for Asha: landed, but used the reserve
  time  altitude  to site  speed  sink  fuel  thrust  tilt  nav error
     s         m        m    m/s   m/s    kg       N   deg          m
     0     150.0      0.0   0.00  0.00  50.0    1155     0        0.0  descent
    18     118.8      0.0   0.00  3.03  42.8    1266     0        0.0  hazard seen at Asha; can't afford Bela (predicted margin -3.64 kg)
    20     112.6      0.0   0.00  3.20  42.0    1278     0        0.0
    40      43.5      0.0   0.00  3.16  33.2    1398     0        0.0
    55      10.0      0.0   0.00  1.00  26.1    1317     0        0.0  final descent
    60       5.0      0.0   0.00  1.00  23.9    1314     0        0.0
  65.0       0.0      0.0   0.00  1.00  21.8                           touchdown
