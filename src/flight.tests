import ./mission { Gate, Phase }
import ./samples

test "with no errors, the lander passes each gate on time and settles on the site" {
  plan = samples.perfect()
  flown = fly(plan, 1, 1)
  var second = 0
  for phase in plan.phases {
    second += phase.seconds
    state = flown.samples[second].truth.state
    gate = phase.to.state(plan.sites[0].center())
    expect (state.position - gate.position).length() < 0.05
    expect (state.velocity - gate.velocity).length() < 0.01
  }

  end = flown.ending.truth
  expect flown.ending.finish == :touched_down and end.state.position.length() < 0.001
  expect end.state.sink_m_s().is_near(1.0, 0.001) and end.seconds.is_near(1049.0 + 10.0, 0.01)
}

test "a hover burns what the rocket equation says" {
  flown = fly(samples.perfect(), 1, 1)
  mass_kg = 785.0 + flown.samples[972].truth.fuel_kg
  expected_kg = mass_kg * (-1.624 * 22.0 / (310.0 * 9.80665)).exp() - 785.0
  expect flown.samples[972 + 22].truth.fuel_kg.is_near(expected_kg, 0.01)
}

test "replanning corrects errors of hundreds of meters to within the camera's bias" {
  end = fly(samples.example().without_hazards(), 1, each(1..=20)).ending.truth.state
  expect end.position.length() < 20.0
  expect end.sink_m_s().is_near(1.0, 0.25) and end.ground_speed_m_s() < 0.3
}

test "the lander steers by its estimate, and not by the truth" {
  var plan = samples.perfect()
  plan.errors.start_position_m = 200.0
  plan.errors.terrain_camera_m.below_m = 0.0
  flown = fly(plan, 1, each(1..=3))
  unknown = flown.samples[0].truth.state.position - plan.planned_start().position
  last = flown.samples.last() else panic("it flew")
  expect last.on_board.estimate.position.xy().length() < 0.01
  expect flown.ending.truth.state.position.xy().length() > 0.8 * unknown.xy().length() > 20.0
}

test "thrust stays in its range until the tank is empty, even if the plan asks for more or less" {
  var plan = samples.example()
  plan.lander.throttle = each(
    mission.Throttle { min_n: 800.0, max_n: 2900.0 },
    mission.Throttle { min_n: 2000.0, max_n: 3400.0 },
  )
  limits = plan.lander.throttle
  flown = fly(plan, 1, 1)
  expect flown.samples.any(
    sample => sample.thrust_n == limits.min_n or sample.thrust_n == limits.max_n
  )
  for sample in flown.samples {
    match sample.thrust_n {
      some(thrust_n) => expect limits.min_n <= thrust_n <= limits.max_n
      none => expect sample.truth.fuel_kg == 0.0
    }

    expect sample.direction.length().is_near(1.0, 1e-12)
  }
}

test "a string of one-second phases is flown as calmly as one long one" {
  var plan = samples.example().without_hazards()
  brief = mission.Phase { ..plan.phases[4], seconds: 1 }
  plan.phases = plan.phases[..4] + List.filled(22, brief) + plan.phases[5..]
  for sample in fly(plan, 1, each(1, 2, 94)).samples[972..994] {
    expect sample.truth.state.velocity.length() < 1.0
    expect sample.thrust_n is some(thrust_n) and 800.0 < thrust_n < 2000.0
  }
}

test "a lander that runs dry falls to the ground" {
  var plan = samples.perfect()
  plan.lander.fuel_kg = 600.0
  ending = fly(plan, 1, 1).ending
  expect ending.finish == :touched_down and ending.truth.fuel_kg == 0.0
  expect ending.truth.state.sink_m_s() > 50.0
}

test "a lander that's left in orbit is given up" {
  var plan = samples.perfect()
  plan.lander.reserve_kg = 0.0
  plan.lander.fuel_kg = 0.1
  ending = fly(plan, 1, 1).ending
  expect ending.finish == :given_up and ending.truth.seconds == 1049.0 + 7200.0
}

test "a lander that starts below the ground isn't flown" {
  var plan = samples.example()
  plan.start.altitude_m = 1.0
  flights = List.filled_by(10, trial => fly(plan, 1, trial))
  expect flights.any(
    flown => flown.samples.is_empty() and flown.ending.finish == :started_underground
  )
}

test "a seed and a trial's number repeat a flight exactly" {
  plan = samples.example()
  expect fly(plan, 7, 3) == fly(plan, 7, 3)
  expect fly(plan, 7, 3).ending != fly(plan, 7, 4).ending
  expect fly(plan, 7, 3).ending != fly(plan, 8, 3).ending
}

test "until it has a reading, the pilot steers as if the start were the planned one" {
  var plan = samples.example()
  plan.errors.start_velocity_m_s = 5.0
  first = fly(plan, 1, each(1..=3)).samples[0]
  expect first.on_board.estimate == plan.planned_start() and first.on_board.gauge_kg == 965.0
  expect first.direction == fly(samples.perfect(), 1, 1).samples[0].direction
  expect (first.truth.state.velocity - first.on_board.estimate.velocity).length() > 1.0
}

test "with only its accelerometer, the pilot never finds out that it started off course" {
  var plan = samples.perfect()
  plan.errors.altimeter_m.below_m = 0.0
  plan.errors.velocimeter_m_s.below_m = 0.0
  plan.errors.terrain_camera_m.below_m = 0.0
  on_course = fly(plan, 1, 1).samples[..800]
  plan.errors.start_position_m = 100.0
  plan.errors.start_velocity_m_s = 0.3
  off_course = fly(plan, 1, each(1..=3)).samples[..800]
  expect off_course.map(it => (it.on_board, it.direction, it.thrust_n))
    == on_course.map(it => (it.on_board, it.direction, it.thrust_n))
  expect (off_course[799].truth.state.position - on_course[799].truth.state.position).length()
    > 50.0
}

// It starts at rest, at this height above the site.
fn dropped_from(altitude_m: mission.Positive) -> Mission {
  var plan = samples.perfect()
  plan.start = Gate { altitude_m }
  plan.phases = [Phase { name: "hover", seconds: 600, to: plan.start }]
  plan.lander.reserve_kg = 0.0
  plan
}

type Height = Int where 6 <= it <= 200

test "the touchdown is the instant of contact, and not the tick before or after" (height: Height) {
  // This engine takes 0.1 m/s² off the fall, and burns 1 kg in about 1,000 s.
  var plan = dropped_from(mission.Positive(F64(height)))
  plan.lander.specific_impulse_s = 10_000.0
  plan.lander.dry_kg = 900.0
  plan.lander.fuel_kg = 100.0
  plan.lander.throttle = mission.Throttle { min_n: 100.0, max_n: 100.0 }
  end = fly(plan, 1, 1).ending.truth
  seconds = (2.0 * F64(height) / 1.524).sqrt()
  expect end.seconds.is_near(seconds, 0.005) and end.state.altitude_m().abs() < 1e-9
  expect end.state.sink_m_s().is_near(1.524 * seconds, 0.01)
  expect end.fuel_kg.is_near(100.0 - end.seconds * 100.0 / 98_066.5, 1e-9)
}

test "a lander is on the hazard that's truly under it, and not the one that it believes it's on" {
  var plan = samples.with_crater(dropped_from(50.0), 0, 0.0)
  plan.phases[0].seconds = 4
  plan.errors.terrain_camera_m.bias = 20.0
  plan.errors.start_position_m = 5.0
  endings = List.filled_by(20, trial => fly(plan, 1, trial).ending)
  expect endings.all(it => (it.hazard is not none) == (it.truth.state.position.length() <= 20.0))
  expect 3 < endings.count(it => it.hazard is none) < 17
}

test "a lander that strays 2,000 km to one side is given up there" {
  var plan = dropped_from(1e6)
  plan.lander.fuel_kg = 0.1
  plan.errors.start_velocity_m_s = 1500.0
  endings = List.filled_by(40, trial => fly(plan, 1, trial).ending)
  strayed = endings.filter(it => it.finish == :given_up and it.truth.seconds < 7800.0)
  expect not strayed.is_empty()
  expect strayed.all(it => 2e6 < it.truth.state.position.y.abs() < 2.002e6)
}

test "a lander with a perfect accelerometer still listens to its altimeter" {
  var plan = samples.perfect()
  plan.errors.start_position_m = 200.0
  plan.errors.start_velocity_m_s = 1.0
  plan.errors.altimeter_m = mission.Sensor { noise: 1.0 }
  plan.errors.velocimeter_m_s.noise = 0.1
  plan.errors.terrain_camera_m.noise = 10.0
  expect fly(plan, 1, each(1..=10)).ending.truth.state.sink_m_s().is_near(1.0, 0.1)
}

test "a start is as far short of its site as the mission says, even far from the track" {
  var plan = samples.perfect()
  plan.sites[0].crossrange_m = 5e5
  start = fly(plan, 1, 1).samples[0].truth.state.position
  expect moon.ground_offset(plan.sites[0].center(), start).length().is_near(745_000.0, 0.001)
}
