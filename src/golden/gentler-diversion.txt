Trial 1 of seed 1, aiming for Bela: landed safely
  time  altitude  to site  speed  sink   fuel  thrust  tilt  nav error
     s         m        m    m/s   m/s     kg       N   deg          m
     0     100.0      0.0   0.00  0.00  100.0    1437     0        0.0  hover
     3     100.0      0.0   0.00  0.00   98.6    1435     0        0.0
     5     100.0      0.0   0.00  0.00   97.6    1238     0        0.0  descent
     6      99.9      0.0   0.00  0.22   97.2    1246     0        0.0
     9      98.3      0.0   0.00  0.82   96.0    1267     0        0.0
    12      95.1      0.0   0.00  1.34   94.7    1289     0        0.0
    15      90.4      0.0   0.00  1.78   93.5    1310     0        0.0
    18      84.5      0.0   0.00  2.14   92.1    1332     0        0.0
    21      77.6      0.0   0.00  2.42   90.8    1353     0        0.0
    24      70.1      0.0   0.00  2.62   89.5    1374     0        0.0
    27      62.0      0.0   0.00  2.74   88.1    1396     0        0.0
    30      53.7      0.0   0.00  2.78   86.7    1417     0        0.0
    33      45.4      0.0   0.00  2.74   85.3    1438     0        0.0
    34      42.7     75.0   0.00  2.71   84.8    1598     1        0.0  hazard seen at Asha; diverting to Bela (predicted margin 38.63 kg)
    36      37.7     74.7   0.36  2.29   83.8    1603    11        0.0
    39      31.6     72.1   1.36  1.77   82.2    1566     9        0.0
    42      27.0     66.8   2.16  1.33   80.7    1532     7        0.0
    45      23.6     59.4   2.74  0.98   79.2    1500     5        0.0
    48      21.1     50.5   3.12  0.70   77.7    1470     3        0.0
    51      19.3     40.8   3.30  0.51   76.3    1443     1        0.0
    54      17.9     31.0   3.27  0.39   74.9    1418     2        0.0
    57      16.8     21.5   3.03  0.35   73.5    1396     4        0.0
    60      15.7     13.0   2.58  0.40   72.1    1377     7        0.0
    63      14.4      6.2   1.93  0.52   70.8    1360     9        0.0
    66      12.6      1.7   1.07  0.72   69.4    1347    12        0.0
    69      10.0      0.0   0.00  1.00   68.1    1350    13        0.0  final descent
    72       6.8      1.1   0.52  1.05   66.7    1412     2        0.0
    75       3.8      1.9   0.05  1.00   65.4    1387     5        0.0
    78       0.8      1.3   0.25  1.00   64.0    1379     0        0.0
  78.8       0.0      1.1   0.24  1.00   63.6                           touchdown
