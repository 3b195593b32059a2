Trial 1 of seed 1, aiming for Bela: landed safely
   time  altitude  to site  speed   sink   fuel  thrust  tilt  nav error
      s         m        m    m/s    m/s     kg       N   deg          m
      0     150.0      0.0   0.00   0.00  110.0    1327     0        0.0  descent
     10     143.6      0.0   0.00   1.20  105.6    1360     0        0.0
     20     127.6      0.0   0.00   1.94  101.1    1393     0        0.0
     30     106.3      0.0   0.00   2.24   96.4    1426     0        0.0
     40      84.4      0.0   0.00   2.08   91.7    1458     0        0.0
     50      66.2      0.0   0.00   1.47   86.8    1489     0        0.0
     55      60.0      0.0   0.00   1.00   84.4    1412     0        0.0  final descent
     60      55.0      0.0   0.00   1.00   82.1    1408     0        0.0
     70      45.0      0.0   0.00   1.00   77.4    1401     0        0.0
     80      35.0      0.0   0.00   1.00   72.8    1393     0        0.0
     85      30.0    150.0   0.00   1.00   70.5    3173    48        0.0  hazard seen at Asha; diverting to Bela (predicted margin 7.55 kg); descent
     90      34.1    121.7  10.03  -2.21   66.3    1988    31        0.0
    100      59.4     11.1   6.95  -1.22   61.3    1818    62        0.0
    103      60.0      0.0   0.00   1.00   59.2    1371     0        0.0  final descent
    110      53.0      0.0   0.00   1.00   56.0    1366     0        0.0
    120      43.0      0.0   0.00   1.00   51.6    1359     0        0.0
    130      33.0      0.0   0.00   1.00   47.1    1351     0        0.0
    140      23.0      0.0   0.00   1.00   42.7    1344     0        0.0
    150      13.0      0.0   0.00   1.00   38.3    1337     0        0.0
    160       3.0      0.0   0.00   1.00   33.9    1330     0        0.0
  163.0       0.0      0.0   0.00   1.00   32.5                           touchdown
