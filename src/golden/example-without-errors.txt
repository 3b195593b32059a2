Trial 1 of seed 1, aiming for Asha: landed safely
    time  altitude   to site    speed   sink   fuel  thrust  tilt  nav error
       s         m         m      m/s    m/s     kg       N   deg          m
       0   30000.0  745000.0  1680.00   0.00  965.0    2706    95        0.0  rough braking
     500   17249.7  131572.4   761.46  48.05  482.0    3115    61        0.0
     680    7400.0   31000.0   358.00  61.00  299.5    3007    53        0.0  fine braking
     860     800.0       0.0     0.00   0.00  134.7    1492     0        0.0  first hover
     872     800.0       0.0     0.00   0.00  128.8    1127     0        0.0  vertical descent
     972     150.0       0.0     0.00   0.00   81.3    1407     0        0.0  second hover
     994     150.0       0.0     0.00   0.00   71.2    1185     0        0.0  slow descent
    1000     146.0       0.0     0.00   1.30   68.8    1223     0        0.0
    1049      10.0       0.0     0.00   1.00   46.6    1351     0        0.0  final descent
  1059.0       0.0       0.0     0.00   1.00   42.2                           touchdown
