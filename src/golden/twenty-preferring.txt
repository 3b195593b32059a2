Twenty trials: 20 trials of seed 1

Outcomes
  landed safely                 20  100.0%
  landed, but used the reserve   0    0.0%
  landed outside the site        0    0.0%
  landed on a hazard             0    0.0%
  started below the ground       0    0.0%
  crashed under power            0    0.0%
  ran out of fuel and crashed    0    0.0%
  never reached the ground       0    0.0%
  total                         20

Touchdown, in the 20 trials that reached the ground, crashes included
                     best  median   95%   99%  worst  limit
  sink, m/s          0.97    1.01  1.07  1.09   1.09   2.00
  ground speed, m/s  0.00    0.02  0.03  0.03   0.03   0.50
  miss, m             0.4     2.3   4.9   5.2    5.2

Scatter about each site, in meters: the mean and the standard deviation
  site   radius  trials  safe  downrange   sd  crossrange   sd
  Asha       30      10    10       -1.2  2.0        -0.5  2.1
  Bela       25       0     0          -    -           -    -
  Charu      25      10    10       -0.1  1.9         0.2  1.6

  +------------------------+------------------------+
  |                                                 |
  |                                                 |
  |                                                 |
  |                                                 |
  |                                                 |
  |                                                 |
  |                                                 |
  |                                                 |
  |                                                 |
  |                      @                          |
  |              o   oo                             |
  |            o        o     o                     |
  +                 o     oo  o                     +
  |                           o                     |
  |                     oo     ooo                  |
  |                       o                         |
  |                                                 |
  |                                                 |
  |                       o                         |
  |                                                 |
  |                                                 |
  |                                                 |
  |                                                 |
  |                                                 |
  |                                                 |
  +------------------------+------------------------+
  Each edge is 10 m from the center. Downrange is right, and crossrange is up.
  . o @ are few to many safe landings, and x has a failure. Beyond the edges: 0.

Fuel, in kg, of 100 with a reserve of 25
                            best  median    95%    99%  worst  no errors
  burned in hover           0.46    0.48   5.67   5.67   5.67       5.65
  burned in descent        25.18   25.18  30.51  30.52  30.52      25.18
  burned in final descent   3.91    4.43   4.95   5.03   5.03       4.55
  margin over the reserve  40.15   39.71  39.20  39.11  39.11      39.61

Diversions
                                    trials  safe
  diverted at least once                10    10
  saw a hazard, and couldn't leave       0     0

The last chance to divert from Asha, in each trial flown without its hazards
                     best  median  95%  99%  worst  no errors  ended by fuel
  Bela, 100 m away
    altitude, m       5.8     6.6  7.1  7.5    7.5        7.0           0.0%
    seconds to go     5.5     6.5  7.1  7.4    7.4        7.0
  Charu, 200 m away
    altitude, m       6.5     7.0  7.9  7.9    7.9        7.0           0.0%
    seconds to go     6.2     6.9  7.9  8.1    8.1        7.0

Predicted margin over the reserve, in kg, after diverting as a phase begins, with no errors
                 altitude, m   Bela  Charu
  hover                  150  39.58  39.48
  descent                150  39.55  39.36
  final descent           10  30.52  26.79

The worst trial
Trial 11 of seed 1, aiming for Asha: landed safely
  time  altitude  to site  speed   sink   fuel  thrust  tilt  nav error
     s         m        m    m/s    m/s     kg       N   deg          m
     0     150.0      0.0   0.00   0.00  100.0    1449     0        0.0  hover
    12     150.6      0.2   0.00  -0.06   94.3    1224     0        0.7  descent
    30     121.2      0.3   0.02   2.93   86.8    1330     0        1.3
    40      88.2      0.6   0.04   3.55   82.3    1389     0        1.5
    50      52.9      1.0   0.04   3.39   77.6    1448     0        1.6
    60      23.2      1.4   0.05   2.40   72.8    1512     0        1.7
    67      10.7      1.6   0.00   0.93   69.1    1371     0        1.8  final descent
    70       7.8      1.7   0.02   0.96   67.8    1382     0        1.9
  78.1       0.0      1.8   0.02   0.97   64.1                           touchdown
