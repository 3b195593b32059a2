import ./samples { risky }

test "trials flown side by side are those that would be flown alone" {
  trials = fly_trials(risky(), 5, 12)
  expect trials == List.filled_by(12, i => fly_trial(risky(), 5, i + 1))
  expect fly_trials(risky(), 5, 4) == trials[..4]
}

test "failures stay in the totals" {
  trials = fly_trials(risky(), 1, 40)
  counts = tally(trials)
  expect counts.sum() == 40
  for kind in [Outcome.safe, :into_reserve, :off_site, :out_of_fuel] {
    expect counts[Int(kind)] > 0
  }

  worst = trials[find_worst(trials)].verdict
  expect not trials.any(trial => trial.verdict.is_worse_than(worst))
}

test "the first of equally bad trials is the worst" {
  expect find_worst(fly_trials(samples.perfect(), 1, 3)) == 0
}

test "the phases account for all the fuel that was burned" {
  flown = flight.fly(risky(), 1, each(1..=6))
  burned_kg = burned_by_phase(risky(), flown).sum(kg => kg else 0.0)
  expect (burned_kg + flown.ending.truth.fuel_kg).is_near(965.0, 1e-6)
}

fn figure_count(burned_kg: [F64?]) -> Int { burned_kg.count(kg => kg is not none) }

test "a phase is left out if the tank runs dry in its last second, but not in the one after" {
  var plan = samples.perfect()
  plan.start = plan.phases[3].to
  plan.phases = plan.phases[4..]  // Its hover takes 9.28 kg, at 0.42 kg a second.
  plan.lander.reserve_kg = 0.0
  plan.lander.fuel_kg = 9.2
  expect figure_count(fly_trial(plan, 1, 1).burned_kg) == 0
  plan.lander.fuel_kg = 9.4
  expect figure_count(fly_trial(plan, 1, 1).burned_kg) == 1
}

test "a lander that runs dry and still lands softly keeps all its figures" {
  var plan = samples.perfect()
  plan.start = plan.phases[4].to
  plan.phases = plan.phases[5..]
  plan.lander.fuel_kg = 27.3
  trial = fly_trial(plan, 1, 1)
  expect trial.verdict.outcome == :into_reserve and trial.verdict.ranked_margin_kg() == -25.0
  expect figure_count(trial.burned_kg) == 2
}

test "a flight that's lost on its way back up from the final descent has no figure for either" {
  plan = samples.with_crater(samples.perfect(), 0, 9.5)
  var flown = flight.fly(plan, 1, 1)
  flown.samples.truncate(1052)
  expect flown.samples[1048..].map(sample => sample.on_board.leg.phase) == [5, 6, 5, 5]
  expect burned_before_loss(plan, flown) == burned_by_phase(plan, flown)[..5] + [none, none]
}
