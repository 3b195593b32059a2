import ./flight { Flight }
import ./generated
import ./mission
import ./outcome
import ./recorded
import ./results { cells, has_landed }
import ./samples { risky }

test "the report's totals and extremes are those of the trials flown one at a time" {
  var plan = risky()
  plan.lander.max_touchdown_tilt_deg = each(none, 1.0)
  report = run(plan, 1, 40)
  endings = List.filled_by(40, i => flight.fly(plan, 1, i + 1).ending)
  for kind in Outcome.all {
    count = endings.count(ending => outcome.judge(plan, ending).outcome == kind)
    if kind is :tipped_over and plan.lander.max_touchdown_tilt_deg is none {
      expect count == 0 and not report.contains(kind.label)
    } else {
      expect cells(report, kind.label) == ["{count}", "{(F64(count) * 2.5).to_fixed(1)}%"]
    }
  }

  expect cells(report, "total") == ["40"]
  hardest = endings.map(ending => -ending.truth.state.velocity.z).max() else panic("it flew")
  expect hardest > 2.0 and cells(report, "sink, m/s")[4..] == [hardest.to_fixed(2), "2.00"]
  widest = endings.map(ending => ending.truth.state.position.length()).max() else panic("it flew")
  expect cells(report, "miss, m")[4] == widest.to_fixed(1)
  expect cells(report, "margin over the reserve")[4..] == ["failed", "17.21"]
}

test "the report ends with the replay of the fastest crash" {
  speeds =
    List.filled_by(40, i => flight.fly(risky(), 1, i + 1).ending.truth.state.velocity.length())
  fastest = speeds.find_max_by(speed => speed) else panic("it flew")
  expect run(risky(), 1, 40).ends_with(replay.replay(risky(), 1, fastest + 1, none))
}

test "the replay is of the run's own seed" {
  seed = each(-7, 7)
  worst = campaign.find_worst(campaign.fly_trials(risky(), seed, 5)) + 1
  flown = flight.fly(risky(), seed, worst)
  expect run(risky(), seed, 5).ends_with(replay.timeline(risky(), flown, none))
}

test "a trial that's refused hasn't diverted, and is stuck even if it misses the hazard" {
  var plan = samples.with_crater(samples.perfect(), 0, 40.0)
  plan.lander.reserve_kg = 40.0
  plan.sites[0].hazards[0].downrange_m = 25.0
  report = run(plan, 1, 2)
  expect cells(report, "diverted at least once") == ["0", "0"]
  expect cells(report, "saw a hazard, and couldn't leave") == ["2", "2"]
}

test "a run in which nothing lands still has its report" {
  var plan = samples.perfect()
  plan.lander.reserve_kg = 0.0
  plan.lander.fuel_kg = 0.1
  report = run(plan, 1, 2)
  expect cells(report, "never reached the ground") == ["2", "100.0%"]
  expect report.contains("No trial reached the ground.") and report.ends_with("given up\n")
}

test "a trial that diverts and is then stuck is in both of the diversions' rows" {
  one_crater = samples.with_crater(samples.perfect(), 0, 40.0)
  escaped = run(one_crater, 1, 2)
  expect cells(escaped, "diverted at least once") == ["2", "2"]
  expect cells(escaped, "saw a hazard, and couldn't leave") == ["0", "0"]
  stuck = run(samples.with_crater(one_crater, 1, 40.0), 1, 2)
  expect cells(stuck, "diverted at least once") == ["2", "0"]
  expect cells(stuck, "saw a hazard, and couldn't leave") == ["2", "0"]
}

// Each of these takes one part of the example to the end of its range.
table Extreme        | part: Str                   | replacement: Str {
  weightless         | `"dry_kg": 785`             | `"dry_kg": 0.001`
  huge_tank          | `"fuel_kg": 965`            | `"fuel_kg": 1e7`
  huge_engine        | `"max_n": 3400`             | `"max_n": 1e7`
  no_throttle        | `"min_n": 800`              | `"min_n": 3400`
  thirsty            | `"specific_impulse_s": 310` | `"specific_impulse_s": 10`
  frugal             | `"specific_impulse_s": 310` | `"specific_impulse_s": 10000`
  backward           | `"forward_m_s": 1680`       | `"forward_m_s": -5000`
  low_start          | `"altitude_m": 30000`       | `"altitude_m": 0.001`
  high_start         | `"altitude_m": 30000`       | `"altitude_m": 1e7`
  hurried            | `"seconds": 680`            | `"seconds": 1`
  creeping           | `"final_descent_m_s": 1`    | `"final_descent_m_s": 0.001`
  plunging           | `"final_descent_m_s": 1`    | `"final_descent_m_s": 1e7`
  far_site           | `"crossrange_m": 90`        | `"crossrange_m": 500000`
  wild_start         | `"start_velocity_m_s": 0.2` | `"start_velocity_m_s": 10000`
  wild_accelerometer | `"bias": 0.0005`            | `"bias": 20`
  wild_gauge         | `"fuel_gauge_kg": 2`        | `"fuel_gauge_kg": 10000`
  no_altimeter       | `"below_m": 20000`          | `"below_m": 0`
}

test "an absurd mission still gets a whole report" (extremes: [Extreme; 4]) {
  set_time_limit(120s)
  var source: Text = samples.example_json
  for extreme in Set.of(extremes) {
    expect samples.example_json.contains(extreme.part)
    source = source.replace(extreme.part, extreme.replacement)
  }

  report = run(mission.parse(source), 1, 1)
  expect cells(report, "total") == ["1"]
  expect not report.contains("NaN") and not report.contains("Infinity")
}

test "trials that start below the ground are counted, but not among the touchdowns" {
  var plan = samples.example()
  plan.start.altitude_m = 1.0
  buried = List.filled_by(10, i => flight.fly(plan, 1, i + 1)).count(it => it.samples.is_empty())
  report = run(plan, 1, 10)
  expect 0 < buried < 9 and cells(report, "started below the ground")[0] == "{buried}"
  expect cells(report, "Touchdown, in the")[0] == "{10 - buried}"
    and cells(report, "total") == ["10"]
  expect cells(report, "margin over the reserve")[4] == "failed" and not report.contains("940.00")
}

test "a crash with fuel in its tank has the worst margin, and no figure for its last phase" {
  fuel_table = recorded.output("uneven-engine-fuel-table")
  expect run(samples.uneven_engine(), 14, 3).contains(fuel_table)
}

test "a lander that runs dry has no figure for that phase, or for the one that it falls through" {
  var plan = samples.perfect()
  plan.lander.fuel_kg = 40.0
  plan.start = plan.phases[4].to
  plan.phases = [
    mission.Phase { name: "first hover", seconds: 22, to: plan.start },
    mission.Phase { name: "long hover", seconds: 74, to: plan.start },
    plan.phases[5],
  ]
  fuel_table = recorded.output("runs-dry-fuel-table")
  expect run(plan, 1, 1).contains(fuel_table)
}

// A lost flight has a figure only for a phase that it got beyond with fuel in its tank. This is for
// flights that don't divert.
fn plain_burn_kg(plan: Mission, flown: Flight, phase: Int) -> F64? {
  first = try flown.samples.first_where(it => it.on_board.leg.phase == phase)
  next_kg = flown.samples.first_where(it => it.on_board.leg.phase > phase)?.truth.fuel_kg
  if not has_landed(plan, flown) and (next_kg is none or next_kg == 0.0) { return none }
  first.truth.fuel_kg - (next_kg else flown.ending.truth.fuel_kg)
}

// Picks the report's five columns from cells that run from the best to the worst.
fn plain_columns(ranked: [Text]) -> List<Text> {
  [1, 50, 95, 99, 100].map(share => ranked[(ranked.size * share - 1) / 100])
}

test "for any mission, the fuel table gives a lost trial no credit for what it didn't burn" (
  seed: u16,
) {
  plan = generated.invented_with_errors(seed)
  flights = List.filled_by(20, i => flight.fly(plan, 1, i + 1))
  ideal = flight.fly(plan.ideal(), 1, 1)
  var rows = List<List<Text>>()
  for phase in 0..=plan.phases.size {
    burns = flights.filter_map(flown => plain_burn_kg(plan, flown, phase)).sorted_by(kg => kg)
    if burns.is_empty() { continue }
    ideal_burn = plain_burn_kg(plan, ideal, phase).map(kg => fixed(kg, 2)) else "-"
    rows.push(plain_columns(burns.map(kg => fixed(kg, 2))) + [ideal_burn])
  }

  reserve_kg = plan.lander.reserve_kg
  left_kg =
    flights.filter(flown => has_landed(plan, flown)).map(flown => flown.ending.truth.fuel_kg)
  var margins = left_kg.sorted_by(kg => -kg).map(kg => fixed(kg - reserve_kg, 2))
  margins.grow_to(20, "failed")
  ideal_margin = if has_landed(plan, ideal) {
    fixed(ideal.ending.truth.fuel_kg - reserve_kg, 2)
  } else {
    "failed"
  }

  rows.push(plain_columns(margins) + [ideal_margin])

  report = run(plan, 1, 20)
  shown = report.lines()
    .filter(line => line.starts_with("  burned in") or line.starts_with("  margin over"))
  expect shown.map(line => cells(line, "").last_items(6).join(" "))
    == rows.map(row => row.join(" "))
}

test "the example's whole report is as it was recorded" {
  expect run(samples.example(), 1, 20) == recorded.output("example-20-trials")
}

test "a velocimeter that's out of range all the way down gives the same report, whatever its bias" {
  var plan = samples.example()
  plan.errors.velocimeter_m_s = mission.Sensor { below_m: each(0.0, 0.001) }
  unbiased = run(plan, 1, 20)
  plan.errors.velocimeter_m_s.bias = 0.5
  expect run(plan, 1, 20) == unbiased and cells(unbiased, "crashed under power")[0] == "0"
}
