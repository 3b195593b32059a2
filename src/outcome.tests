import vectors { vec3 }
import ./flight
import ./moon { State }
import ./recorded
import ./samples
import ./snapshot { Snapshot }

// Judges a touchdown that's this far downrange of Bela, whose radius is 25 m.
fn at_bela(
  miss_m: F64 = 0.0,
  sink: F64 = 1.0,
  drift: F64 = 0.0,
  fuel_kg: F64 = 40.0,
  hazard: Text? = none,
  tilt_deg: F64 = 0.0,
  limit_deg: mission.Tilt? = none,
) -> Verdict {
  state = State { position: vec3(120.0 + miss_m, 90.0, 0.0), velocity: vec3(0.0, drift, -sink) }
  truth = Snapshot { seconds: 1000.0, state, fuel_kg }
  var plan = samples.example()
  plan.lander.max_touchdown_tilt_deg = limit_deg
  judge(plan, Ending { truth, finish: :touched_down, site: 1, hazard, tilt_deg })
}

test "a landing at every limit is safe, and one past any of them isn't" {
  expect at_bela(25.0, 2.0, -0.5, 25.0).outcome == :safe
  expect at_bela(fuel_kg: 24.99).outcome == :into_reserve
  expect at_bela(miss_m: each(25.01, -25.01)).outcome == :off_site
  expect at_bela(sink: each(2.01, F64.nan())).outcome == :crashed
  expect at_bela(hazard: "crater").outcome == :on_hazard
  expect at_bela(drift: -0.51).outcome == :crashed
}

test "several faults at once still give one outcome" {
  expect at_bela(900.0, 30.0, fuel_kg: 1.0).outcome == :crashed
  expect at_bela(900.0, 30.0, fuel_kg: 0.0).outcome == :out_of_fuel
  expect at_bela(sink: 30.0, hazard: "crater").outcome == :crashed
  expect at_bela(900.0, fuel_kg: 0.0, hazard: "crater").outcome == :on_hazard
  expect at_bela(900.0, fuel_kg: 0.0).outcome == :off_site
  expect at_bela(fuel_kg: 0.0).outcome == :into_reserve
}

test "a soft touchdown tips over if it leans beyond the limit, wherever it is" {
  expect at_bela(tilt_deg: 180.0).outcome == :safe
  expect at_bela(tilt_deg: 10.0, limit_deg: 10.0).outcome == :safe
  expect at_bela(tilt_deg: each(10.01, F64.nan()), limit_deg: 10.0).outcome == :tipped_over
  expect at_bela(900.0, fuel_kg: 0.0, hazard: "crater", tilt_deg: 11.0, limit_deg: 10.0).outcome
    == :tipped_over
  expect at_bela(drift: 0.51, tilt_deg: 11.0, limit_deg: 10.0).outcome == :crashed
}

test "a lander that's held at its phase's tilt limit passes an equal limit at touchdown" {
  var plan = recorded.plan("held-upright")
  plan.lander.max_ground_speed_m_s = 100.0
  for tenths in 10..=50 {
    limit_deg = mission.Tilt(F64(tenths) / 10.0)
    plan.phases[2].max_tilt_deg = limit_deg
    plan.lander.max_touchdown_tilt_deg = limit_deg
    ending = flight.fly(plan, 1, 1).ending
    expect ending.tilt_deg == limit_deg and judge(plan, ending).outcome == :off_site
  }
}

test "a flight that was given up has no touchdown" {
  still = State { position: vec3(0.0, 0.0, 5.0), velocity: vec3(0.0, 0.0, 0.0) }
  truth = Snapshot { seconds: 9000.0, state: still, fuel_kg: 30.0 }
  ending = Ending { truth, finish: :given_up, site: 0, hazard: "crater", tilt_deg: 0.0 }
  expect judge(samples.example(), ending)
    == Verdict { outcome: :never_landed, site: 0, touchdown: none, margin_kg: 5.0 }
}

test "verdicts are ordered from the best to the worst" {
  ordered = [
    at_bela(miss_m: 20.0, fuel_kg: 40.0),
    at_bela(fuel_kg: 30.0),
    at_bela(fuel_kg: 10.0),
    at_bela(miss_m: 30.0, fuel_kg: 0.0),
    at_bela(miss_m: 90.0),
    at_bela(hazard: "crater"),
    Verdict { outcome: :underground, site: 0, touchdown: none, margin_kg: 940.0 },
    at_bela(fuel_kg: 1.0, tilt_deg: 11.0, limit_deg: 10.0),
    at_bela(tilt_deg: 170.0, limit_deg: 10.0),
    at_bela(sink: 3.0, fuel_kg: 0.0),
    at_bela(drift: 9.0),
    at_bela(sink: 30.0, fuel_kg: 0.0),
  ]

  for i, one in ordered {
    for j, other in ordered { expect one.is_worse_than(other) == (i > j) }
  }
}

test "a flight that never lands is worse than any crash" {
  lost = Verdict { outcome: :never_landed, site: 0, touchdown: none, margin_kg: 500.0 }
  crash = at_bela(sink: 2000.0, fuel_kg: each(0.0, 40.0))
  expect lost.is_worse_than(crash) and not crash.is_worse_than(lost)
}

test "a trial that starts below the ground isn't a safe landing" {
  // Only the example's last two phases, with its 200 m of error in the start.
  var plan = samples.example().without_hazards()
  plan.start = plan.phases[3].to
  plan.phases = plan.phases[4..]
  plan.lander.fuel_kg = 90.0
  plan.sites[0].radius_m = 500.0
  endings = List.filled_by(20, trial => flight.fly(plan, 1, trial).ending)
  buried = endings.filter(ending => ending.truth.state.altitude_m() < -1.0)
  expect not buried.is_empty()
  for ending in buried {
    expect judge(plan, ending)
      == Verdict { outcome: :underground, site: 0, touchdown: none, margin_kg: 65.0 }
  }
}
