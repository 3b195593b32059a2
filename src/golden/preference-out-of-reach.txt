Trial 1 of seed 1, aiming for Bela: landed safely
  time  altitude  to site  speed  sink  fuel  thrust  tilt  nav error
     s         m        m    m/s   m/s    kg       N   deg          m
     0     150.0      0.0   0.00  0.00  70.0    1183     0        0.0  descent
    18     118.8    150.0   0.00  3.03  62.7    1410    23        0.0  hazard seen at Asha; diverting to Bela (predicted margin 15.67 kg)
    20     112.6    148.7   1.24  3.20  61.7    1399    21        0.0
    40      43.5     54.0   5.86  3.16  52.6    1435     4        0.0
    55      10.0      0.0   0.00  1.00  45.1    1348     0        0.0  final descent
    60       5.0      0.0   0.00  1.00  42.9    1345     0        0.0
  65.0       0.0      0.0   0.00  1.00  40.7                           touchdown
