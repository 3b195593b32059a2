import ./samples

test "a replay has a row for each phase, each interval and the touchdown" {
  expect replay(samples.perfect(), 1, 1, 500) == """
    Trial 1 of seed 1, aiming for Asha: landed safely
        time  altitude   to site    speed   sink   fuel  thrust  tilt  nav error
           s         m         m      m/s    m/s     kg       N   deg          m
           0   30000.0  745000.0  1680.00   0.00  965.0    2706    95        0.0  rough braking
         500   17249.7  131572.4   761.46  48.05  482.0    3115    61        0.0
         680    7400.0   31000.0   358.00  61.00  299.5    3007    53        0.0  fine braking
         860     800.0       0.0     0.00   0.00  134.7    1492     0        0.0  first hover
         872     800.0       0.0     0.00   0.00  128.8    1127     0        0.0  vertical descent
         972     150.0       0.0     0.00   0.00   81.3    1407     0        0.0  second hover
         994     150.0       0.0     0.00   0.00   71.2    1185     0        0.0  slow descent
        1000     146.0       0.0     0.00   1.30   68.8    1223     0        0.0
        1049      10.0       0.0     0.00   1.00   46.6    1351     0        0.0  final descent
      1059.0       0.0       0.0     0.00   1.00   42.2                           touchdown

    """
}

test "a replay shows the tank running dry" {
  var plan = samples.perfect()
  plan.lander.fuel_kg = 600.0
  lines = replay(plan, 1, 1, none).lines().map(line => "{line}")
  expect lines[0].ends_with("ran out of fuel and crashed")
  expect lines.count(line => line.ends_with("tank empty") and line.contains(" off ")) == 1
}

test "a replay shows each hazard that was seen, and what came of it" {
  plan = samples.with_crater(samples.with_crater(samples.perfect(), 0, 40.0), 1, 40.0)
  text = replay(plan, 1, 1, none)
  expect text.starts_with("Trial 1 of seed 1, aiming for Bela: landed on a hazard\n")
  expect text.contains("hazard seen at Asha; diverting to Bela (predicted margin ")
  expect text.contains("hazard seen at Bela; can't afford Charu (predicted margin -")
  expect text.ends_with("touchdown on a crater\n")
}

test "an estimate that has overflowed is shown as lost" {
  var sample = flight.fly(samples.perfect(), 1, 1).samples[0]
  sample.on_board.estimate.position.z = F64.nan()
  expect row(samples.perfect(), sample, [])[8] == "lost"
}
