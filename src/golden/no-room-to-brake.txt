Trial 1 of seed 1, aiming for Asha: crashed under power
  time  altitude  to site  speed  sink   fuel  thrust  tilt  nav error
     s         m        m    m/s   m/s     kg       N   deg          m
     0      60.0      0.0   0.00  2.00  300.0    1755     0        0.0  descent
     5      49.9      0.0   0.00  2.07  297.1    1736     0        0.0  hazard seen at Asha; no path to another site
    10      39.2      0.0   0.00  2.20  294.3    1716     0        0.0
    20      15.1      0.0   0.00  2.67  288.7    1679     0        0.0
    25       1.0      0.0   0.00  3.00  286.0    2785     0        0.0  final descent
  25.4       0.0      0.0   0.00  2.66  285.6                           touchdown on boulders
