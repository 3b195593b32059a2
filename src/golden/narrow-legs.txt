Narrow legs: 8 trials of seed 1

Outcomes
  landed safely                 6  75.0%
  landed, but used the reserve  0   0.0%
  landed outside the site       0   0.0%
  landed on a hazard            0   0.0%
  started below the ground      0   0.0%
  tipped over                   2  25.0%
  crashed under power           0   0.0%
  ran out of fuel and crashed   0   0.0%
  never reached the ground      0   0.0%
  total                         8

Touchdown, in the 8 trials that reached the ground, crashes included
                     best  median   95%   99%  worst  limit
  sink, m/s          1.02    1.02  1.03  1.03   1.03   2.00
  ground speed, m/s  0.18    0.24  0.31  0.31   0.31   0.50
  miss, m             0.1     0.2   0.5   0.5    0.5
  tilt, deg           0.0     2.5   5.0   5.0    5.0    4.0

Scatter about each site, in meters: the mean and the standard deviation
  site  radius  trials  safe  downrange   sd  crossrange   sd
  Asha      30       8     6       -0.2  0.1         0.0  0.0

  +------------------------+------------------------+
  |                                                 |
  |                                                 |
  |                                                 |
  |                                                 |
  |                                                 |
  |                                                 |
  |                                                 |
  |                                                 |
  |                                                 |
  |                                                 |
  |                                                 |
  |                                                 |
  +             o o  @ox x                          +
  |                                                 |
  |                                                 |
  |                                                 |
  |                                                 |
  |                                                 |
  |                                                 |
  |                                                 |
  |                                                 |
  |                                                 |
  |                                                 |
  |                                                 |
  |                                                 |
  +------------------------+------------------------+
  Each edge is 1 m from the center. Downrange is right, and crossrange is up.
  . o @ are few to many safe landings, and x has a failure. Beyond the edges: 0.

Fuel, in kg, of 100 with a reserve of 25
                            best  median     95%     99%   worst  no errors
  burned in approach        5.22    5.22    5.22    5.22    5.22       5.22
  burned in final descent   0.64    0.77    1.06    1.06    1.06       0.65
  margin over the reserve  69.13   68.99  failed  failed  failed      69.13

Diversions
                                    trials  safe
  diverted at least once                 0     0
  saw a hazard, and couldn't leave       0     0

There's no other site to divert to.

The worst trial
Trial 1 of seed 1, aiming for Asha: tipped over
  time  altitude  to site  speed  sink   fuel  thrust  tilt  nav error
     s         m        m    m/s   m/s     kg       N   deg          m
     0      20.0     15.0   3.00  2.50  100.0    1536    10        0.0  approach
    10       1.0      0.0   0.00  1.00   94.8    1415     8        0.5  final descent
  11.0       0.0      0.1   0.18  1.02   94.3                           touchdown
