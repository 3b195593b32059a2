import ./samples { risky }

test "trials flown side by side are those that would be flown alone" {
  trials = fly_trials(risky(), 5, 12)
  expect trials == List.filled_by(12, i => fly_trial(risky(), 5, i + 1))
  expect fly_trials(risky(), 5, 4) == trials[..4]
}

test "failures stay in the totals" {
  trials = fly_trials(risky(), 1, 40)
  counts = tally(trials)
  expect counts.sum() == 40
  for kind in [Outcome.safe, :into_reserve, :off_site, :out_of_fuel] {
    expect counts[Int(kind)] > 0
  }

  worst = trials[find_worst(trials)].verdict
  expect not trials.any(trial => trial.verdict.is_worse_than(worst))
}

test "the first of equally bad trials is the worst" {
  expect find_worst(fly_trials(samples.perfect(), 1, 3)) == 0
}

test "the phases account for all the fuel that was burned" {
  trial = fly_trial(risky(), 1, each(1..=6))
  burned_kg = trial.burned_kg.sum(kg => kg else 0.0)
  expect (burned_kg + trial.verdict.ranked_margin_kg() + 25.0).is_near(965.0, 1e-6)
}
