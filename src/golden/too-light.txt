Trial 1 of seed 1, aiming for A: landed safely
   time  altitude  to site  speed  sink   fuel  thrust  tilt  nav error
      s         m        m    m/s   m/s     kg       N   deg          m
      0     800.0      0.0   0.00  0.00  400.0    1947     0        0.0  first hover
      1     800.0      0.0   0.00  0.00  399.4    1946     0        0.0  hazard seen at A; no path to another site
     12     800.0      0.0   0.00  0.00  392.3    1769     0        0.0  vertical descent
    192      50.0      0.0   0.00  0.00  283.1    1759     0        0.0  second hover
    214      50.0      0.0   0.00  0.00  270.4    1693     0        0.0  slow descent
    269      10.0      0.0   0.00  1.00  239.8    1690     0        0.0  final descent
  279.2       0.0      0.0   0.00  0.94  234.1                           touchdown
