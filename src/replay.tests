import ./recorded
import ./samples

test "a replay has a row for each phase, each interval and the touchdown" {
  expect replay(samples.perfect(), 1, 1, 500) == recorded.output("example-without-errors")
}

test "a replay shows the tank running dry" {
  var plan = samples.perfect()
  plan.lander.fuel_kg = 600.0
  lines = replay(plan, 1, 1, none).lines().map(line => "{line}")
  expect lines[0].ends_with("ran out of fuel and crashed")
  expect lines.count(line => line.ends_with("tank empty") and line.contains(" off ")) == 1
}

test "a replay shows each hazard that was seen, and what came of it" {
  plan = samples.with_crater(samples.with_crater(samples.perfect(), 0, 40.0), 1, 40.0)
  text = replay(plan, 1, 1, none)
  expect text.starts_with("Trial 1 of seed 1, aiming for Bela: landed on a hazard\n")
  expect text.contains("hazard seen at Asha; diverting to Bela (predicted margin ")
  expect text.contains("hazard seen at Bela; can't afford Charu (predicted margin -")
  expect text.ends_with("touchdown on a crater\n")
}

test "an estimate that has overflowed is shown as lost" {
  var sample = flight.fly(samples.perfect(), 1, 1).samples[0]
  sample.on_board.estimate.position.z = F64.nan()
  expect row(samples.perfect(), sample, [])[8] == "lost"
}
