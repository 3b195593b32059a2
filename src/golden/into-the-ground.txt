Trial 1 of seed 1, aiming for Bela: landed safely
   time  altitude  to site  speed  sink   fuel  thrust  tilt  nav error
      s         m        m    m/s   m/s     kg       N   deg          m
      0     150.0      0.0   0.00  0.00  110.0    1453     0        0.0  hover
      1     150.0      0.0   0.00  0.00  109.5    1453     0        0.0  hazard seen at Asha; no path to another site
     12     150.0    150.0   0.00  0.00  104.3    1366     5        0.0  diverting to Bela (predicted margin 35.52 kg); descent
     20     147.2    146.3   0.90  0.68  100.7    1373     4        0.0
     40     120.6    111.9   2.34  1.85   91.6    1390     2        0.0
     60      78.3     60.5   2.60  2.26   82.4    1408     1        0.0
     80      35.5     15.6   1.69  1.90   73.1    1427     3        0.0
     97      10.0      0.0   0.00  1.00   65.0    1380     0        0.0  final descent
    100       7.0      0.0   0.00  1.00   63.7    1378     0        0.0
  107.0       0.0      0.0   0.00  1.00   60.5                           touchdown
