Still leaning: 3 trials of seed 1 for each row
Extra fuel is beyond the flight with no errors, which tipped over.

                  mean       95%     worst      95%        95%    trials
              extra kg  extra kg  extra kg  miss, m  sink, m/s  not safe
  thrust             -         -         -      0.1       1.07         3
  all errors         -         -         -      0.1       1.07         3
