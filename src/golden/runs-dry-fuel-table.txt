Fuel, in kg, of 40 with a reserve of 25
                             best  median     95%     99%   worst  no errors
  burned in first hover      9.64    9.64    9.64    9.64    9.64       9.64
  margin over the reserve  failed  failed  failed  failed  failed     failed

