A weak engine: 3 trials of seed 1 for each row
Extra fuel is beyond the flight with no errors, which crashed under power.

                  mean       95%     worst      95%        95%    trials
              extra kg  extra kg  extra kg  miss, m  sink, m/s  not safe
  thrust             -         -         -  19111.0     107.93         3
  all errors         -         -         -  19111.0     107.93         3
