Trial 1 of seed 1, aiming for Charu: landed safely
   time  altitude  to site  speed   sink   fuel  thrust  tilt  nav error
      s         m        m    m/s    m/s     kg       N   deg          m
      0     150.0      0.0   0.00   0.00  110.0    1238     0        0.0  descent
      1     149.9   3900.0   0.00   0.24  109.6    1625    27        0.0  hazard seen at Asha; diverting to Disha (predicted margin 0.98 kg)
      5     148.8    143.6   3.28   0.29  107.5    1213     5        0.0  hazard seen at Disha; diverting to Bela (predicted margin 54.46 kg)
     25     102.7     70.5   3.76   3.64   98.9    1379     2        0.0
     37      57.2    705.8   2.94   3.69   93.3    1785    28        0.0  hazard seen at Bela; diverting to Charu (predicted margin 27.87 kg)
     50      22.7    670.6   7.46   1.72   86.0    1617    19        0.0
     75       9.4    355.1  15.21  -0.25   73.7    1421     0        0.0
    100      15.5     39.3   7.45   0.17   62.1    1423    22        0.0
    110      10.0      0.0   0.00   1.00   57.4    1368     0        0.0  final descent
  120.0       0.0      0.0   0.00   1.00   52.9                           touchdown
