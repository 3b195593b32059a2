import json
import ./generated
import ./recorded
import ./report
import ./results { cells, has_landed }
import ./samples

fn labels(text: Str) -> List<Text> { text.lines()[5..].map(line => line.trim().cut_text("  ").0) }

test "the rows are the errors that the mission has" {
  var plan = samples.perfect()
  plan.errors.pointing_deg = 1.0
  expect labels(budget(plan, 1, 2)) == ["pointing", "all errors"]
}

// Its crater is seen late, and its fuel only just covers the escape.
fn near_thing() -> Mission { recorded.plan("doubtful-gauge").without_errors() }

// This finds the errors in the mission file's own format, so that it covers any that's added.
test "every error that a mission can have is in a row of its own" {
  parts = json.encode(Errors {}).split_text(":0").list()
  expect parts.size > 14
  for at in 1..parts.size {
    errors = json.decode<Errors>(parts[..at].join(":0") + ":1" + parts[at..].join(":0"))
    rows = labels(budget(Mission { ..near_thing(), errors }, 1, 1))
    expect rows.any(label => not label.starts_with("all errors") and label != "hazards alone")
  }
}

type Tenths = Int where 0 <= it <= 10

test "an error that sways the escape from a hazard is shown as a mission with only that would be" (
  gauge_kg: Tenths,
  misses: Tenths,
  has_hazards: Bool,
  seed: u16,
) {
  var perfect = if has_hazards { near_thing() } else { near_thing().without_hazards() }
  perfect.errors.hazard_camera.range_m = 100.0
  var only_gauge = copy perfect, only_misses = copy perfect
  only_gauge.errors.fuel_gauge_kg = F64(gauge_kg)
  only_misses.errors.hazard_camera.miss_chance = mission.Chance(F64(misses) / 10.0)
  var plan = copy only_misses
  plan.errors.fuel_gauge_kg = F64(gauge_kg)
  plan.errors.thrust_percent = 3.0

  text = budget(plan, seed, 5)
  var expected: List<Text> = ["thrust"]
  if gauge_kg > 0 { expected.push("fuel gauge") }
  expected.push("all errors")
  if has_hazards {
    expected.push("hazards alone")
    for (label, alone) in [
      ("hazards and fuel gauge", only_gauge),
      ("hazards and camera misses", only_misses),
    ] {
      if alone == perfect { continue }
      expected.push(label)
      expect labels(text).has(label)
      expect cells(text, label) == cells(budget(alone, seed, 5), "all errors and hazards")
    }

    expected.push("all errors and hazards")
  }

  expect labels(text) == expected
}

test "each source switches on something, and no two overlap" {
  all = samples.example().errors
  expect Source.all.all(source => only(source, all) != all.zeroed())
  for one in Source.all {
    for other in Source.all {
      expect only(other, only(one, all)) == if one == other { only(one, all) } else { all.zeroed() }
    }
  }
}

test "a poor engine costs fuel but not accuracy, and a biased camera the reverse" {
  text = budget(samples.example(), 1, 20)
  figure = [cells(text, "specific impulse"), cells(text, "terrain camera")].map(
    row => row.map(cell => cell.to_float() else panic("it's a number"))
  )
  expect figure[0][2] > 1.0 and figure[0][3] == 0.0
  expect figure[1][2] < 0.5 and figure[1][3] > 5.0
}

test "the last row is the run's own trials" {
  plan = samples.with_crater(samples.risky(), 0, 40.0)
  last = cells(budget(plan, 3, 10), "all errors and hazards")
  run = report.run(plan, 3, 10)
  expect last[3] == cells(run, "miss, m")[2] and last[4] == cells(run, "sink, m/s")[2]
  expect last[5].to_int().map(count => "{10 - count}") == cells(run, "landed safely")[0]
}

test "every kind of failure is counted as not safe" {
  plan = samples.risky()
  safe = cells(report.run(plan, 1, 40), "landed safely")[0]
  expect cells(budget(plan, 1, 40), "all errors")[5].to_int().map(count => "{40 - count}") == safe
}

test "trials that never land stay in a row" {
  var plan = samples.perfect()
  plan.lander.reserve_kg = 0.0
  plan.lander.fuel_kg = 0.1
  expect cells(budget(plan, 1, 2), "all errors")[3..] == ["-", "-", "2"]
}

test "a crash ranks worst on extra fuel, and is left out of the mean" {
  expect budget(samples.uneven_engine(), 14, 3) == recorded.output("uneven-engine-budget")
}

test "there's no extra fuel to measure if the flight with no errors is lost" {
  var plan = Mission { ..samples.uneven_engine(), name: "A weak engine" }
  plan.lander.throttle.max_n = 2900.0
  plan.errors.thrust_percent = 1.0
  expect budget(plan, 1, 3) == recorded.output("weak-engine-budget")
}

// Returns none if the trial was lost.
fn landed_with_kg(plan: Mission, number: Int) -> F64? {
  flown = flight.fly(plan, 1, number)
  if has_landed(plan, flown) { flown.ending.truth.fuel_kg } else { none }
}

test "for any mission, extra fuel is measured only between flights that landed" (seed: u16) {
  plan = generated.invented_with_errors(seed)
  var expected: List<Text> = ["-", "-", "-"]
  if landed_with_kg(plan.ideal(), 1) is some(ideal_kg) {
    left_kg = List.filled_by(20, i => landed_with_kg(plan, i + 1)).filter_map(kg => kg)
    extra_kg = left_kg.map(kg => ideal_kg - kg).sorted_by(kg => kg)
    var ranked = extra_kg.map(kg => fixed(kg, 2))
    ranked.grow_to(20, "failed")
    mean = if extra_kg.is_empty() { "-" } else { fixed(extra_kg.sum() / F64(extra_kg.size), 2) }
    expected = [mean, ranked[18], ranked[19]]
  }

  expect cells(budget(plan, 1, 20), "all errors")[..3] == expected
}

test "a row whose trials are all lost has no mean" {
  plan = samples.uneven_engine()
  ideal = outcome.judge(plan, flight.fly(plan.ideal(), 14, 1).ending)
  crash = outcome.judge(plan, flight.fly(plan, 14, 3).ending)
  expect extra_fuel_cells(ideal, [crash, crash]) == ("-", "failed", "failed")
}

test "the rows with hazards divert to the preferred site, and the others don't change" {
  plan = samples.with_crater(samples.example().without_hazards(), 0, 200.0)
  preferring = Mission { ..plan, preferred_site: "Charu" }
  only_charu = Mission { ..plan, sites: [plan.sites[0], plan.sites[2]] }
  (usual, text) = (budget(plan, 1, 2), budget(preferring, 1, 2))
  expect cells(text, "hazards alone") == cells(budget(only_charu, 1, 2), "hazards alone")
  for label in ["hazards alone", "all errors and hazards"] {
    expect cells(text, label) != cells(usual, label)
  }

  expect cells(text, "all errors") == cells(usual, "all errors")
}
