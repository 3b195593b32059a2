Left in orbit: 2 trials of seed 1

Outcomes
  landed safely                 0    0.0%
  landed, but used the reserve  0    0.0%
  landed outside the site       0    0.0%
  landed on a hazard            0    0.0%
  started below the ground      0    0.0%
  crashed under power           0    0.0%
  ran out of fuel and crashed   0    0.0%
  never reached the ground      2  100.0%
  total                         2

No trial reached the ground.

Scatter about each site, in meters: the mean and the standard deviation
  site  radius  trials  safe  downrange  sd  crossrange  sd
  Asha      30       2     0          -   -           -   -
  Bela      25       0     0          -   -           -   -

Fuel, in kg, of 0.5 with a reserve of 0
                             best  median     95%     99%   worst  no errors
  margin over the reserve  failed  failed  failed  failed  failed     failed

Diversions
                                    trials  safe
  diverted at least once                 0     0
  saw a hazard, and couldn't leave       0     0

The last chance to divert from Asha, in each trial flown without its hazards
                     best  median    95%    99%  worst  no errors  ended by fuel
  Bela, 150 m away
    altitude, m     never   never  never  never  never      never           0.0%
    seconds to go   never   never  never  never  never      never

Predicted margin over the reserve, in kg, after diverting as a phase begins, with no errors
                 altitude, m      Bela
  descent              30000   -512.26
  final descent        38829  -1195.09

The worst trial
Trial 1 of seed 1, aiming for Asha: never reached the ground
    time  altitude     to site    speed    sink  fuel  thrust  tilt  nav error
       s         m           m      m/s     m/s    kg       N   deg          m
       0   30000.0    745000.0  1680.00    0.00   0.5    1490    97        0.0  descent
       2   29999.7    741699.8  1678.08    0.20   0.0     off              0.0  tank empty
     600   34012.9    243274.9  1674.28  -13.25   0.0     off              0.0
     900   38829.2    734653.2  1669.74  -18.64   0.0     off              0.0  final descent
    1200   45045.3   1222969.2  1663.92  -22.52   0.0     off              0.0
    1800   59636.1   2188313.5  1650.41  -24.85   0.0     off              0.0
    2400   73379.4   3138163.3  1637.88  -19.83   0.0     off              0.0
    3000   82299.3   4075893.5  1629.85   -9.19   0.0     off              0.0
    3600   83902.2   5008077.2  1628.42    3.98   0.0     off              0.0
    4200   77747.4   5942653.9  1633.94   16.06   0.0     off              0.0
    4800   65539.7   6886981.1  1645.00   23.65   0.0     off              0.0
    5400   50756.3   7845927.2  1658.60   24.38   0.0     off              0.0
    6000   37783.7   8820273.3  1670.72   17.71   0.0     off              0.0
    6600   30634.9   9806023.0  1677.48    5.46   0.0     off              0.0
    6900   30053.6  10300808.4  1678.03   -1.61   0.0     off              0.0
    7000   30332.9  10465735.6  1677.76   -3.97   0.0     off              0.0
    7100   30846.1  10630588.9  1677.28   -6.29   0.0     off              0.0
    7200   31588.6  10795325.1  1676.57   -8.55   0.0     off              0.0
    7300   32553.5  10959902.2  1675.66  -10.73   0.0     off              0.0
    7400   33731.9  11124280.1  1674.54  -12.82   0.0     off              0.0
    7500   35113.0  11288420.3  1673.24  -14.78   0.0     off              0.0
    7600   36684.2  11452287.2  1671.76  -16.62   0.0     off              0.0
    7700   38431.1  11615847.7  1670.11  -18.30   0.0     off              0.0
    7800   40338.1  11779071.8  1668.32  -19.81   0.0     off              0.0
    7860   41552.0  11876833.5  1667.18  -20.64   0.0     off              0.0
    7890   42177.0  11925663.7  1666.60  -21.03   0.0     off              0.0
    7920   42813.4  11974459.2  1666.00  -21.40   0.0     off              0.0
    7950   43460.7  12023219.6  1665.40  -21.75   0.0     off              0.0
    7980   44118.3  12071944.3  1664.78  -22.09   0.0     off              0.0
    8010   44785.8  12120632.7  1664.16  -22.41   0.0     off              0.0
    8040   45462.5  12169284.5  1663.53  -22.71   0.0     off              0.0
    8060   45918.6  12201698.3  1663.10  -22.90   0.0     off              0.0
    8070   46148.1  12217899.0  1662.89  -22.99   0.0     off              0.0
    8080   46378.4  12234095.6  1662.67  -23.08   0.0     off              0.0
    8090   46609.7  12250287.9  1662.46  -23.17   0.0     off              0.0
  8100.0   46841.8  12266476.0  1662.24  -23.26   0.0                           given up
