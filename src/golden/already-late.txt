Trial 1 of seed 1, aiming for Charu: landed safely
   time  altitude  to site  speed  sink   fuel  thrust  tilt  nav error
      s         m        m    m/s   m/s     kg       N   deg          m
      0     150.0      0.0   0.00  0.00  150.0    1294     0        0.0  descent
      1     149.9   3900.0   0.00  0.24  149.6    1697    27        0.0  hazard seen at Asha; diverting to Disha (predicted margin 37.23 kg)
     25     140.9   3681.5  17.24  0.51  136.6    1586    20        0.0
     50     125.3   3089.7  29.05  0.73  124.0    1502    12        0.0
     70     109.2   1023.5  33.98  0.87  114.2    1433    17        0.0  hazard seen at Disha; diverting to Charu (predicted margin 56.75 kg)
     75     103.7    859.5  31.68  1.31  111.9    1451    17        0.0
    100      54.9    232.1  17.88  2.23   99.5    1547    21        0.0
    125      10.0      0.0   0.00  1.00   86.4    1415     0        0.0  final descent
  135.0       0.0      0.0   0.00  1.00   81.7                           touchdown
