Trial 1 of seed 1, aiming for B: landed safely
   time  altitude  to site  speed  sink   fuel  thrust  tilt  nav error
      s         m        m    m/s   m/s     kg       N   deg          m
      0     800.0      0.0   0.00  0.00  400.0    1947     0        0.0  first hover
      1     800.0      0.0   0.00  0.00  399.4    1946     0        0.0  hazard seen at A; no path to another site
     12     800.0      0.0   0.00  0.00  392.3    1471     0        0.0  vertical descent
    112     150.0   8000.0   0.00  0.00  330.3    3205    56        0.0  diverting to B (predicted margin 194.89 kg); slow descent
    255      10.0      0.0   0.00  1.00  225.3    1665     0        0.0  final descent
  265.0       0.0      0.0   0.00  1.00  219.8                           touchdown
