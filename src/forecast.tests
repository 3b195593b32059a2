import vectors { vec3 }
import ./flight
import ./mission
import ./samples

test "at any moment of a flight with no errors, the forecast is within 0.5 kg of what happens" {
  var plan = samples.perfect()
  plan.phases[5].to.sink_m_s = each(0.0, 1.0, 2.0)
  flown = flight.fly(plan, 1, 1)
  for sample in flown.samples[..1049] {
    now = sample.on_board
    predicted_kg = fuel_at_touchdown_kg(Briefing(plan), now.estimate, now.gauge_kg, now.leg)
    expect predicted_kg.is_near(flown.ending.truth.fuel_kg, 0.5)
  }
}

fn hover(seconds: F64) -> Path {
  still = State { position: vec3(0.0, 0.0, 100.0), velocity: vec3(0.0, 0.0, 0.0) }
  Path(still, still, seconds)
}

test "a hover is beyond an engine that's too weak, or can't be throttled down enough" {
  var lander = samples.example().lander  // With 100 kg of fuel, it weighs 1,437 N.
  expect path_cost(lander, hover(10.0), 100.0).is_within_throttle
  lander.throttle = mission.Throttle { min_n: 800.0, max_n: 1436.0 }
  expect not path_cost(lander, hover(10.0), 100.0).is_within_throttle

  // It gets lighter, and only then is the lowest throttle too much.
  lander.throttle = mission.Throttle { min_n: 1420.0, max_n: 3400.0 }
  expect path_cost(lander, hover(10.0), 100.0).is_within_throttle
  expect not path_cost(lander, hover(40.0), 100.0).is_within_throttle
}

test "the forecast counts the fuel that the lowest throttle burns, and any shortfall" {
  var lander = samples.example().lander
  lander.throttle.min_n = 3040.0615  // This burns 1 kg a second.
  expect path_cost(lander, hover(30.0), 10.0).fuel_left_kg.is_near(-20.0, 1e-6)
}
