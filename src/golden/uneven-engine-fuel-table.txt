Fuel, in kg, of 965 with a reserve of 25
                                best  median     95%     99%   worst  no errors
  burned in rough braking     663.61  665.53  665.54  665.54  665.54     665.53
  burned in fine braking      164.80  164.80  164.81  164.81  164.81     164.81
  burned in first hover         5.86    5.86    5.87    5.87    5.87       5.87
  burned in vertical descent   47.51   47.51   47.52   47.52   47.52      47.51
  burned in second hover       10.12   10.12   10.12   10.12   10.12      10.12
  burned in slow descent       24.52   24.52   24.52   24.52   24.52      24.52
  burned in final descent       4.40    4.40    4.69    4.69    4.69       4.43
  margin over the reserve      17.24   16.96  failed  failed  failed      17.21

