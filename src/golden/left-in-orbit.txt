Trial 1 of seed 1, aiming for Asha: never reached the ground
    time  altitude     to site    speed    sink  fuel  thrust  tilt  nav error
       s         m           m      m/s     m/s    kg       N   deg          m
       0   30000.0    745000.0  1680.00    0.00   0.5    1490    97        0.0  descent
       2   29999.7    741699.8  1678.08    0.20   0.0     off              0.0  tank empty
     900   38829.2    734653.2  1669.74  -18.64   0.0     off              0.0  final descent
    3600   83902.2   5008077.2  1628.42    3.98   0.0     off              0.0
    7200   31588.6  10795325.1  1676.57   -8.55   0.0     off              0.0
  8100.0   46841.8  12266476.0  1662.24  -23.26   0.0                           given up
