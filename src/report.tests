import ./flight
import ./outcome
import ./samples { cells, risky }

test "the report's totals and extremes are those of the trials flown one at a time" {
  plan = risky()
  report = run(plan, 1, 40)
  endings = List.filled_by(40, i => flight.fly(plan, 1, i + 1).ending)
  for kind in Outcome.all {
    count = endings.count(ending => outcome.judge(plan, ending).outcome == kind)
    expect cells(report, kind.label) == ["{count}", "{(F64(count) * 2.5).to_fixed(1)}%"]
  }

  expect cells(report, "total") == ["40"]
  hardest = endings.map(ending => -ending.truth.state.velocity.z).max() else panic("it flew")
  expect hardest > 2.0 and cells(report, "sink, m/s")[4..] == [hardest.to_fixed(2), "2.00"]
  widest = endings.map(ending => ending.truth.state.position.length()).max() else panic("it flew")
  expect cells(report, "miss, m")[4] == widest.to_fixed(1)
  expect cells(report, "margin over the reserve")[4..] == ["-25.00", "17.21"]
}

test "the report ends with the replay of the fastest crash" {
  speeds =
    List.filled_by(40, i => flight.fly(risky(), 1, i + 1).ending.truth.state.velocity.length())
  fastest = speeds.find_max_by(speed => speed) else panic("it flew")
  expect run(risky(), 1, 40).ends_with(replay.replay(risky(), 1, fastest + 1, none))
}

test "a run in which nothing lands still has its report" {
  var plan = samples.perfect()
  plan.lander.reserve_kg = 0.0
  plan.lander.fuel_kg = 0.1
  report = run(plan, 1, 2)
  expect cells(report, "never reached the ground") == ["2", "100.0%"]
  expect report.contains("No trial reached the ground.") and report.ends_with("given up\n")
}

test "a trial that diverts and is then stuck is in both of the diversions' rows" {
  one_crater = samples.with_crater(samples.perfect(), 0, 40.0)
  escaped = run(one_crater, 1, 2)
  expect cells(escaped, "diverted at least once") == ["2", "2"]
  expect cells(escaped, "saw a hazard, and couldn't leave") == ["0", "0"]
  stuck = run(samples.with_crater(one_crater, 1, 40.0), 1, 2)
  expect cells(stuck, "diverted at least once") == ["2", "0"]
  expect cells(stuck, "saw a hazard, and couldn't leave") == ["2", "0"]
}
