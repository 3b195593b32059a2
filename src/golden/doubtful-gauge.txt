A doubtful gauge and camera: 40 trials of seed 1 for each row
Extra fuel is beyond the flight with no errors, which landed safely (margin 10.29 kg).

                                 mean       95%     worst      95%        95%    trials
                             extra kg  extra kg  extra kg  miss, m  sink, m/s  not safe
  fuel gauge                     0.01      0.18      0.19      0.0       1.03         0
  all errors                     0.01      0.18      0.19      0.0       1.03         0
  hazards alone                  3.95      4.94      4.94      0.0       1.00         0
  hazards and fuel gauge         3.52      5.10      5.12      0.0       1.03         3
  hazards and camera misses      2.96      4.94      4.94      0.0       1.00         8
  all errors and hazards         2.54      5.07      5.12      0.0       1.03        11
