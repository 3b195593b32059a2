Trial 1 of seed 1, aiming for Asha: landed safely
  time  altitude  to site  speed  sink   fuel  thrust  tilt  nav error
     s         m        m    m/s   m/s     kg       N   deg          m
     0     100.0    200.0  20.00  4.00  100.0    1841    29        0.0  braking
     2      92.4    162.0  18.00  3.60   98.8    1838    29        0.0
     4      85.6    128.0  16.00  3.20   97.6    1836    29        0.0
     6      79.6     98.0  14.00  2.80   96.4    1833    29        0.0
     8      74.4     72.0  12.00  2.40   95.2    1831    29        0.0
    10      70.0     50.0  10.00  2.00   94.0    1828    29        0.0
    12      66.4     32.0   8.00  1.60   92.8    1826    29        0.0
    14      63.6     18.0   6.00  1.20   91.6    1823    29        0.0
    16      61.6      8.0   4.00  0.80   90.4    1821    29        0.0
    18      60.4      2.0   2.00  0.40   89.2    1819    29        0.0
    20      60.0      0.0   0.00  0.00   88.0    1045    27        0.0  descent
    22      59.0      1.0   0.94  0.90   87.2    1176    15        0.0
    24      56.7      3.5   1.42  1.39   86.4    1279     3        0.0
    26      53.6      6.3   1.32  1.64   85.6    1334     9        0.0
    28      50.1      8.4   0.79  1.85   84.7    1349     9        0.0
    30      46.2      9.5   0.34  2.02   83.8    1363     8        0.0
    32      42.1      9.8   0.05  2.13   82.9    1379     6        0.0
    34      37.7      9.4   0.35  2.20   82.0    1395     5        0.0
    36      33.3      8.5   0.58  2.22   81.1    1412     3        0.0
    38      28.9      7.1   0.73  2.19   80.1    1430     2        0.0
    40      24.6      5.6   0.80  2.11   79.2    1449     0        0.0
    42      20.5      4.0   0.79  1.99   78.2    1468     1        0.0
    44      16.7      2.5   0.71  1.81   77.3    1488     2        0.0
    46      13.2      1.2   0.55  1.59   76.3    1509     3        0.0
    48      10.3      0.3   0.31  1.32   75.3    1531     5        0.0
    50       8.0      0.0   0.00  1.00   74.3    1392     4        0.0  final descent
    52       6.0      0.1   0.03  1.00   73.3    1395     1        0.0
    54       4.0      0.1   0.00  1.00   72.4    1393     0        0.0
    56       2.0      0.1   0.01  1.00   71.5    1391     0        0.0
  58.0       0.0      0.1   0.01  1.00   70.6                           touchdown
