Trial 1 of seed 1, aiming for Asha: crashed under power
  time  altitude  to site  speed  sink   fuel  thrust  tilt  nav error
     s         m        m    m/s   m/s     kg       N   deg          m
     0     150.0    150.0  12.00  0.00  100.0     400     0        0.0  drop
     3     144.7    114.0  12.00  3.52   99.6     400     0        0.0
     6     129.1     78.2  11.53  6.47   99.0    1803    13        0.0
     8     118.5     55.7  11.26  3.38   97.2    1700    15        0.0  approach
     9     115.2     44.7  10.77  3.15   96.6    1662    15        0.0
    12     106.5     14.5   9.35  2.73   95.0    1547    15        0.0
    15      98.4     11.5   8.03  2.68   93.6    1432    15        0.0
    18      90.0     34.6   7.97  3.00   92.2    1361     5        0.0  descent
    21      80.7     57.9   7.56  3.20   90.8    1384     5        0.0
    24      70.9     79.9   7.14  3.30   89.5    1408     5        0.0
    27      61.0    100.7   6.72  3.32   88.1    1431     5        0.0
    30      51.1    120.2   6.28  3.26   86.6    1455     5        0.0
    33      41.5    138.4   5.84  3.10   85.2    1478     5        0.0
    36      32.6    155.3   5.40  2.86   83.7    1501     5        0.0
    39      24.5    170.8   4.94  2.52   82.2    1524     5        0.0
    42      17.5    184.9   4.48  2.10   80.7    1547     5        0.0
    45      11.9    197.6   4.01  1.60   79.2    1568     5        0.0
    48       8.0    209.6   4.17  1.01   77.6    1409     5        0.0  final descent
    51       5.0    221.4   3.74  1.00   76.2    1405     5        0.0
    54       2.0    232.0   3.31  1.00   74.9    1402     5        0.0
  56.0       0.0    238.3   3.03  1.00   73.9                           touchdown
