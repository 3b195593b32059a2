An uneven engine: 3 trials of seed 14 for each row
Extra fuel is beyond the flight with no errors, which landed safely (margin 17.21 kg).

                  mean       95%     worst      95%        95%    trials
              extra kg  extra kg  extra kg  miss, m  sink, m/s  not safe
  thrust          0.11    failed    failed   7975.3      59.29         1
  all errors      0.11    failed    failed   7975.3      59.29         1
