Trial 1 of seed 1, aiming for Bela: landed safely
    time  altitude   to site    speed   sink   fuel  thrust  tilt  nav error
       s         m         m      m/s    m/s     kg       N   deg          m
       0   30000.0  745000.0  1680.00   0.00  965.0    2706    95        0.0  rough braking
     680    7400.0   31000.0   358.00  61.00  299.5    3007    53        0.0  fine braking
     860     800.0       0.0     0.00   0.00  134.7    1492     0        0.0  first hover
     872     800.0       0.0     0.00   0.00  128.8    1250     0        0.0  vertical descent
     957     195.0       0.0     0.00   5.62   89.9    1685     0        0.0  hazard seen at Asha; no path to another site
     972     150.0     150.0     0.00   0.00   81.3    1313     6        0.0  diverting to Bela (predicted margin 17.16 kg); slow descent
    1049      10.0       0.0     0.00   1.00   46.6    1350     0        0.0  final descent
  1059.0       0.0       0.0     0.00   1.00   42.2                           touchdown
