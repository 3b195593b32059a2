Trial 7 of seed 1, aiming for Asha: landed safely
    time  altitude   to site    speed   sink   fuel  thrust  tilt  nav error
       s         m         m      m/s    m/s     kg       N   deg          m
       0   30081.1  745313.5  1679.92   0.12  965.0    2664    95      479.6  rough braking
     200   27906.8  446413.2  1350.92  21.52  781.9    2891    77      473.3
     400   21606.2  216840.6   969.44  40.90  582.4    3111    65      414.4
     600   11980.0   66892.2   537.41  54.53  374.9    3088    59      356.3
     680    7400.2   31352.6   357.94  61.06  295.9    2889    52        6.2  fine braking
     800    1654.9    3309.6   113.01  28.29  183.4    2752    44        3.3
     860     799.9       4.5     0.14   0.13  130.8    1514     3        3.8  first hover
     872     799.8       2.4     0.03   0.14  124.9    1106     0        3.2  vertical descent
     972     149.8       2.3     0.05   0.14   77.3    1404     0        2.5  second hover
     994     150.1       3.1     0.08   0.11   67.1    1165     0        3.0  slow descent
    1000     145.1       3.2     0.11   1.49   64.8    1211     0        3.3
    1049       9.9       3.4     0.09   1.12   42.5    1375     4        2.6  final descent
  1058.3       0.0       3.5     0.10   1.05   38.4                           touchdown
