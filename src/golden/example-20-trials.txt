Kalpana, an invented lander: 20 trials of seed 1

Outcomes
  landed safely                 20  100.0%
  landed, but used the reserve   0    0.0%
  landed outside the site        0    0.0%
  landed on a hazard             0    0.0%
  started below the ground       0    0.0%
  crashed under power            0    0.0%
  ran out of fuel and crashed    0    0.0%
  never reached the ground       0    0.0%
  total                         20

Touchdown, in the 20 trials that reached the ground, crashes included
                     best  median   95%   99%  worst  limit
  sink, m/s          0.87    1.00  1.15  1.16   1.16   2.00
  ground speed, m/s  0.02    0.08  0.15  0.18   0.18   0.50
  miss, m             1.5     5.9  12.6  14.1   14.1

Scatter about each site, in meters: the mean and the standard deviation
  site   radius  trials  safe  downrange   sd  crossrange   sd
  Asha       30      11    11       -2.2  5.3        -1.7  5.4
  Bela       25       8     8       -0.1  5.1         0.0  4.5
  Charu      40       1     1       -7.1    -         4.8    -
  Disha     100       0     0          -    -           -    -

  +------------------------+------------------------+
  |                                                 |
  |                                                 |
  |                                                 |
  |                                                 |
  |                                                 |
  |                                                 |
  |                                                 |
  |                                                 |
  |                                                 |
  |               o       @    o                    |
  |           o       o                             |
  |              o       o                          |
  +         o                   o                   +
  |                   o   o      @                  |
  |                      o      o                   |
  |                             o                   |
  |                   o                             |
  |                         o                       |
  |                                                 |
  |                                                 |
  |                       o                         |
  |                                                 |
  |                                                 |
  |                                                 |
  |                                                 |
  +------------------------+------------------------+
  Each edge is 20 m from the center. Downrange is right, and crossrange is up.
  . o @ are few to many safe landings, and x has a failure. Beyond the edges: 0.

Fuel, in kg, of 965 with a reserve of 25
                                best  median     95%     99%   worst  no errors
  burned in rough braking     662.72  665.26  668.87  669.07  669.07     665.53
  burned in fine braking      164.35  164.84  165.19  165.27  165.27     164.81
  burned in first hover         5.86    5.88    5.90    5.91    5.91       5.87
  burned in vertical descent   37.23   47.48   47.60   47.64   47.64      47.51
  burned in second hover       10.11   10.14   20.41   20.78   20.78      10.12
  burned in slow descent       24.47   24.51   29.05   32.15   32.15      24.52
  burned in final descent       3.50    4.31    5.29    5.92    5.92       4.43
  margin over the reserve      20.31   17.19   13.17    6.22    6.22      17.21

Diversions
                                    trials  safe
  diverted at least once                 9     9
  saw a hazard, and couldn't leave       0     0

The last chance to divert from Asha, in each trial flown without its hazards
                       best  median    95%    99%  worst  no errors  ended by fuel
  Bela, 150 m away
    altitude, m         5.9     6.8    7.8    9.3    9.3        7.0           5.0%
    seconds to go       5.8     6.7    8.0    8.4    8.4        7.0
  Charu, 604 m away
    altitude, m        16.3    31.6   60.1   66.9   66.9       28.9         100.0%
    seconds to go      14.7    20.9   30.3   31.9   31.9       20.0
  Disha, 3900 m away
    altitude, m       548.8   602.3  688.6  724.4  724.4      598.9         100.0%
    seconds to go     144.7   150.9  161.3  164.9  164.9      150.0

Predicted margin over the reserve, in kg, after diverting as a phase begins, with no errors
                    altitude, m   Bela  Charu    Disha
  rough braking           30000  17.25  17.19    17.85
  fine braking             7400  18.31  18.15    18.99
  first hover               800  17.19  16.95     7.85
  vertical descent          800  17.20  17.01     9.71
  second hover              150  17.16  16.42    -3.96
  slow descent              150  17.07  15.13   -13.38
  final descent              10   6.39  -4.34  no path

The worst trial
Trial 1 of seed 1, aiming for Charu: landed safely
    time  altitude   to site    speed   sink   fuel  thrust  tilt  nav error
       s         m         m      m/s    m/s     kg       N   deg          m
       0   30581.3  745115.7  1679.58  -0.04  965.0    2725    95      609.3  rough braking
     100   29994.1  587848.7  1518.84  11.56  874.0    2791    84      644.3
     200   28311.6  446856.6  1346.57  21.89  780.0    2898    76      696.3
     300   25654.6  323216.7  1162.91  31.07  682.4    3002    69      767.1
     400   22128.4  218032.6   967.96  39.33  581.9    3074    64      850.2
     500   17722.9  132444.9   761.75  50.20  480.4    3069    62      631.5
     600   12213.3   67646.9   543.36  58.81  378.4    3092    58      717.3
     680    7399.8   31728.7   357.04  61.00  296.4    2896    51       14.1  fine braking
     700    6209.7   25028.1   315.80  57.86  277.4    2858    50       11.8
     800    1700.7    3526.5   116.92  28.56  185.3    2722    44        8.3
     840     906.8     404.2    39.39  10.50  149.6    2680    42        8.3
     860     800.2       7.5     0.11  -0.03  131.7    1462     1        8.2  first hover
     870     799.8       8.2     0.02   0.05  126.8    1502     1        7.9
     872     799.7       8.2     0.07  -0.04  125.8    1129     0        7.7  vertical descent
     900     678.1      11.3     0.13   7.75  114.6    1306     0        8.9
     930     402.4      13.9     0.01   9.51  100.7    1487     1        8.2
     956     196.6     152.9     0.25   5.45   87.3    1834    17        7.7  hazard seen at Asha; diverting to Bela (predicted margin 13.37 kg); second hover
     960     177.7     148.1     2.25   4.02   84.9    1752    14        7.7
     990     149.2      11.3     2.17  -0.21   69.6    1483    16        9.0
     994     149.9       9.0     0.02  -0.02   67.7    1184     0        9.2  slow descent
    1012     119.5     735.5     0.06   2.97   60.4    3011    65        8.4  hazard seen at Bela; diverting to Charu (predicted margin 5.73 kg)
    1020      93.5     647.3    20.21   3.48   53.7    2015    49        8.1
    1030      58.2     383.1    29.75   3.44   48.4    1391     2        7.8
    1040      27.3     110.8    21.87   2.62   43.0    2004    44        7.9
    1049       9.8       9.0     0.24   0.96   35.6    1328     5        8.7  final descent
    1050       8.8       9.2     0.13   0.97   35.1    1328     3        8.8
  1058.9       0.0       8.6     0.09   1.00   31.2                           touchdown
