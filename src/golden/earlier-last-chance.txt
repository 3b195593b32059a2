An earlier last chance: 1 trial of seed 1

Outcomes
  landed safely                 1  100.0%
  landed, but used the reserve  0    0.0%
  landed outside the site       0    0.0%
  landed on a hazard            0    0.0%
  started below the ground      0    0.0%
  tipped over                   0    0.0%
  crashed under power           0    0.0%
  ran out of fuel and crashed   0    0.0%
  never reached the ground      0    0.0%
  total                         1

Touchdown, in the 1 trial that reached the ground, crashes included
                     best  median   95%   99%  worst  limit
  sink, m/s          1.00    1.00  1.00  1.00   1.00   2.00
  ground speed, m/s  0.10    0.10  0.10  0.10   0.10   0.50
  miss, m             0.4     0.4   0.4   0.4    0.4
  tilt, deg           0.5     0.5   0.5   0.5    0.5   10.0

Scatter about each site, in meters: the mean and the standard deviation
  site  radius  trials  safe  downrange  sd  crossrange  sd
  Asha      10       0     0          -   -           -   -
  Bela      10       1     1       -0.3   -        -0.2   -

  +------------------------+------------------------+
  |                                                 |
  |                                                 |
  |                                                 |
  |                                                 |
  |                                                 |
  |                                                 |
  |                                                 |
  |                                                 |
  |                                                 |
  |                                                 |
  |                                                 |
  |                                                 |
  +                                                 +
  |                                                 |
  |                                                 |
  |                 @                               |
  |                                                 |
  |                                                 |
  |                                                 |
  |                                                 |
  |                                                 |
  |                                                 |
  |                                                 |
  |                                                 |
  |                                                 |
  +------------------------+------------------------+
  Each edge is 1 m from the center. Downrange is right, and crossrange is up.
  . o @ are few to many safe landings, and x has a failure. Beyond the edges: 0.

Fuel, in kg, of 61.8 with a reserve of 25
                            best  median    95%    99%  worst  no errors
  burned in hover           9.00    9.00   9.00   9.00   9.00       9.00
  burned in descent        21.50   21.50  21.50  21.50  21.50      19.63
  burned in final descent   4.28    4.28   4.28   4.28   4.28       4.36
  margin over the reserve   2.02    2.02   2.02   2.02   2.02       3.81

Diversions
                                    trials  safe
  diverted at least once                 1     1
  saw a hazard, and couldn't leave       0     0

The last chance to divert from Asha, in each trial flown without its hazards
                   best  median   95%   99%  worst  no errors  ended by fuel
  Bela, 20 m away
    altitude, m    22.9    22.9  22.9  22.9   22.9       22.9         100.0%
    seconds to go  18.0    18.0  18.0  18.0   18.0       18.0

Predicted margin over the reserve, in kg, after diverting as a phase begins, with no errors
                 altitude, m   Bela
  hover                  100   3.81
  descent                100   3.80
  final descent           10  -3.63

The worst trial
Trial 1 of seed 1, aiming for Bela: landed safely
  time  altitude  to site  speed  sink  fuel  thrust  tilt  nav error
     s         m        m    m/s   m/s    kg       N   deg          m
     0     100.0      0.0   0.00  0.00  61.8    1375     0        0.0  hover
    20     100.0      0.0   0.00  0.00  52.8    1175     0        0.0  descent
    30      90.4      0.0   0.00  1.78  48.8    1244     0        0.0
    40      67.4      0.0   0.00  2.67  44.6    1311     0        0.0
    50      40.0      0.0   0.00  2.67  40.2    1378     0        0.0
    54      29.8     20.0   0.00  2.42  38.4    1562     3        0.0  hazard seen at Asha; diverting to Bela (predicted margin 2.02 kg)
    60      19.1     13.6   1.95  1.29  35.4    1434     4        0.0
    69      10.0      0.0   0.00  1.00  31.3    1269    17        0.0  final descent
    70       9.0      0.2   0.34  1.07  30.9    1337     5        0.0
  78.8       0.0      0.4   0.10  1.00  27.0                           touchdown
