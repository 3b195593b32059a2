Trial 1 of seed 1, aiming for Asha: crashed under power
  time  altitude  to site  speed  sink   fuel  thrust  tilt  nav error
     s         m        m    m/s   m/s     kg       N   deg          m
     0     150.0      0.0   0.00  0.00  110.0    1238     0        0.0  descent
     1     149.9      0.0   0.00  0.24  109.6    1245     0        0.0  hazard seen at Asha; can't afford Bela (predicted margin -3.74 kg); affordable routes failed their rehearsals
    20     112.6      0.0   0.00  3.20  101.4    1370     0        0.0
    40      43.5      0.0   0.00  3.16   92.0    1498     0        0.0
    55      10.0      0.0   0.00  1.00   84.4     945     0        0.0  final descent
    60       1.5      0.0   0.00  2.02   82.3    1374     0        0.0
  60.7       0.0      0.0   0.00  2.04   82.0                           touchdown on a crater
