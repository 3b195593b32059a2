import ./report
import ./samples { cells }

test "the rows are the errors that the mission has" {
  var plan = samples.perfect()
  plan.errors.pointing_deg = 1.0
  labels = budget(plan, 1, 2).lines()[5..].map(line => line.trim().cut_text("  ").0)
  expect labels == ["pointing", "all errors"]
}

test "each source switches on something, and no two overlap" {
  all = samples.example().errors
  expect Source.all.all(source => only(source, all) != all.zeroed())
  for one in Source.all {
    for other in Source.all {
      expect only(other, only(one, all)) == if one == other { only(one, all) } else { all.zeroed() }
    }
  }
}

test "a poor engine costs fuel but not accuracy, and a biased camera the reverse" {
  text = budget(samples.example(), 1, 20)
  figure = [cells(text, "specific impulse"), cells(text, "terrain camera")].map(
    row => row.map(cell => cell.to_float() else panic("it's a number"))
  )
  expect figure[0][2] > 1.0 and figure[0][3] == 0.0
  expect figure[1][2] < 0.5 and figure[1][3] > 5.0
}

test "the last row is the run's own trials" {
  plan = samples.with_crater(samples.risky(), 0, 40.0)
  last = cells(budget(plan, 3, 10), "all errors and hazards")
  run = report.run(plan, 3, 10)
  expect last[3] == cells(run, "miss, m")[2] and last[4] == cells(run, "sink, m/s")[2]
  expect last[5].to_int().map(count => "{10 - count}") == cells(run, "landed safely")[0]
}

test "every kind of failure is counted as not safe" {
  plan = samples.risky()
  safe = cells(report.run(plan, 1, 40), "landed safely")[0]
  expect cells(budget(plan, 1, 40), "all errors")[5].to_int().map(count => "{40 - count}") == safe
}

test "trials that never land stay in a row" {
  var plan = samples.perfect()
  plan.lander.reserve_kg = 0.0
  plan.lander.fuel_kg = 0.1
  expect cells(budget(plan, 1, 2), "all errors")[3..] == ["-", "-", "2"]
}

test "a crash ranks worst on extra fuel, and is left out of the mean" {
  expect budget(samples.uneven_engine(), 14, 3) == """
    An uneven engine: 3 trials of seed 14 for each row
    Extra fuel is beyond the flight with no errors, which landed safely (margin 17.21 kg).

                      mean       95%     worst      95%        95%    trials
                  extra kg  extra kg  extra kg  miss, m  sink, m/s  not safe
      thrust          0.11    failed    failed   7975.3      59.29         1
      all errors      0.11    failed    failed   7975.3      59.29         1

    """
}

test "there's no extra fuel to measure if the flight with no errors is lost" {
  var plan = Mission { ..samples.uneven_engine(), name: "A weak engine" }
  plan.lander.throttle.max_n = 2900.0
  plan.errors.thrust_percent = 1.0
  expect budget(plan, 1, 3) == """
    A weak engine: 3 trials of seed 1 for each row
    Extra fuel is beyond the flight with no errors, which crashed under power.

                      mean       95%     worst      95%        95%    trials
                  extra kg  extra kg  extra kg  miss, m  sink, m/s  not safe
      thrust             -         -         -  19111.0     107.93         3
      all errors         -         -         -  19111.0     107.93         3

    """
}

// Returns none if the trial was lost.
fn landed_with_kg(plan: Mission, number: Int) -> F64? {
  ending = flight.fly(plan, 1, number).ending
  if outcome.judge(plan, ending).outcome is :crashed | :out_of_fuel | :never_landed | :underground {
    return none
  }

  ending.truth.fuel_kg
}

test "for any mission, extra fuel is measured only between flights that landed" (seed: u16) {
  plan = samples.invented_with_errors(seed)
  var expected: List<Text> = ["-", "-", "-"]
  if landed_with_kg(plan.ideal(), 1) is some(ideal_kg) {
    left_kg = List.filled_by(20, i => landed_with_kg(plan, i + 1)).filter_map(kg => kg)
    extra_kg = left_kg.map(kg => ideal_kg - kg).sorted_by(kg => kg)
    var ranked = extra_kg.map(kg => fixed(kg, 2))
    ranked.grow_to(20, "failed")
    mean = if extra_kg.is_empty() { "-" } else { fixed(extra_kg.sum() / F64(extra_kg.size), 2) }
    expected = [mean, ranked[18], ranked[19]]
  }

  expect cells(budget(plan, 1, 20), "all errors")[..3] == expected
}

test "a row whose trials are all lost has no mean" {
  plan = samples.uneven_engine()
  ideal = outcome.judge(plan, flight.fly(plan.ideal(), 14, 1).ending)
  crash = outcome.judge(plan, flight.fly(plan, 14, 3).ending)
  expect extra_fuel_cells(ideal, [crash, crash]) == ("-", "failed", "failed")
}

test "the rows with hazards divert to the preferred site, and the others don't change" {
  plan = samples.with_crater(samples.example().without_hazards(), 0, 200.0)
  preferring = Mission { ..plan, preferred_site: "Charu" }
  only_charu = Mission { ..plan, sites: [plan.sites[0], plan.sites[2]] }
  (usual, text) = (budget(plan, 1, 2), budget(preferring, 1, 2))
  expect cells(text, "hazards alone") == cells(budget(only_charu, 1, 2), "hazards alone")
  for label in ["hazards alone", "all errors and hazards"] {
    expect cells(text, label) != cells(usual, label)
  }

  expect cells(text, "all errors") == cells(usual, "all errors")
}
