Trial 1 of seed 1, aiming for Charu: landed safely
  time  altitude  to site  speed  sink   fuel  thrust  tilt  nav error
     s         m        m    m/s   m/s     kg       N   deg          m
     0     150.0      0.0   0.00  0.00  110.0    1238     0        0.0  descent
    18     118.8    604.1   0.00  3.03  102.3    2699    60        0.0  hazard seen at Asha; hazard seen at Bela; diverting to Charu (predicted margin 48.99 kg)
    20     112.6    599.0   5.01  3.20  100.6    2486    57        0.0
    40      43.5    217.4  23.61  3.16   88.9    1560    17        0.0
    55      10.0      0.0   0.00  1.00   78.6    1402     0        0.0  final descent
    60       5.0      0.0   0.00  1.00   76.3    1399     0        0.0
  65.0       0.0      0.0   0.00  1.00   74.0                           touchdown
