Trial 1 of seed 1, aiming for Bela: landed safely
  time  altitude  to site  speed  sink   fuel  thrust  tilt  nav error
     s         m        m    m/s   m/s     kg       N   deg          m
     0     150.0      0.0   0.00  0.00  100.0    1437     0        0.0  hover
     1     150.0    200.0   0.00  0.00   99.5    1303     3        0.0  hazard seen at Asha; diverting to Charu (predicted margin 39.47 kg); descent
    10     144.0    190.6   2.08  1.28   95.6    1335     8        0.0
    20     125.9    160.9   3.72  2.28   91.2    1359     4        0.0
    27     108.2    166.0   4.35  2.72   88.0    1417     0        0.0  hazard seen at Charu; diverting to Bela (predicted margin 36.58 kg)
    30     100.4    177.6   3.06  2.52   86.5    1598    29        0.0
    40      74.6    169.6   3.95  2.58   81.5    1477    17        0.0
    50      49.6    111.6   7.00  2.38   76.7    1431     4        0.0
    60      27.9     42.6   6.16  1.91   72.0    1464    10        0.0
    70      12.2      1.4   1.42  1.18   67.0    1567    22        0.0
    72      10.0      0.0   0.00  1.00   66.0    1291    21        0.0  final descent
    80       1.6      1.5   0.26  1.00   62.3    1378     0        0.0
  81.6       0.0      1.1   0.24  1.00   61.6                           touchdown
