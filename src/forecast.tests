import vectors { vec3 }
import ./flight
import ./generated
import ./mission
import ./samples

test "at any moment of a flight with no errors, the forecast is within 0.5 kg of what happens" {
  var plan = samples.perfect()
  plan.phases[5].to.sink_m_s = each(0.0, 1.0, 2.0)
  flown = flight.fly(plan, 1, 1)
  for sample in flown.samples[..1049] {
    now = sample.on_board
    predicted_kg = fuel_at_touchdown_kg(Briefing(plan), now.estimate, now.gauge_kg, now.leg)
    expect predicted_kg is some(kg) and kg.is_near(flown.ending.truth.fuel_kg, 0.5)
  }
}

fn hover(seconds: F64) -> Path {
  still = State { position: vec3(0.0, 0.0, 100.0), velocity: vec3(0.0, 0.0, 0.0) }
  Path(still, still, seconds)
}

test "a hover is beyond an engine that's too weak, or can't be throttled down enough" {
  var lander = samples.example().lander  // With 100 kg of fuel, it weighs 1,437 N.
  expect path_cost(lander, hover(10.0), 100.0).is_within_throttle
  lander.throttle = mission.Throttle { min_n: 800.0, max_n: 1436.0 }
  expect not path_cost(lander, hover(10.0), 100.0).is_within_throttle

  // It gets lighter, and only then is the lowest throttle too much.
  lander.throttle = mission.Throttle { min_n: 1420.0, max_n: 3400.0 }
  expect path_cost(lander, hover(10.0), 100.0).is_within_throttle
  expect not path_cost(lander, hover(40.0), 100.0).is_within_throttle
}

test "the forecast counts the fuel that the lowest throttle burns, and any shortfall" {
  var lander = samples.example().lander
  lander.throttle.min_n = 3040.0615  // This burns 1 kg a second.
  expect path_cost(lander, hover(30.0), 10.0).fuel_left_kg.is_near(-20.0, 1e-6)
}

test "a lander that's too light to hover still gets down, if the ground is near and it's sinking" {
  var plan = samples.perfect()
  plan.lander.throttle.min_n = 1400.0  // With 60 kg of fuel, it weighs 1,372 N.
  briefing = Briefing(plan)
  low = Descent { altitude_m: 2.0, sink_m_s: 1.0, fuel_kg: 60.0 }
  expect after_final_descent_kg(briefing, low) is some(kg) and kg.is_near(59.05, 0.01)
  expect after_final_descent_kg(briefing, Descent { ..low, altitude_m: 30.0 }) is none
}

test "a long descent stalls if the lander becomes too light on the way down" {
  var plan = samples.perfect()
  plan.lander.throttle.min_n = 1360.0  // That's its weight once it has burned 7.5 of its 60 kg.
  top = Descent { altitude_m: 10.0, sink_m_s: 1.0, fuel_kg: 60.0 }
  expect after_final_descent_kg(Briefing(plan), top) is not none
  expect after_final_descent_kg(Briefing(plan), Descent { ..top, altitude_m: 100.0 }) is none
}

// An invented mission's diversion, as it was predicted and as it was then flown with no errors.
data Comparison {
  burned_kg: F64,
  unforeseen_kg: F64,  // how much more that was than the prediction
  hover_kg_s: F64,
  // Tiny differences decide how long such a flight takes to come down. See `is_delicate`.
  is_delicate: Bool,
}

// A gate after a very short phase is met only loosely. A lowest throttle near the weight hardly
// lets the lander sink. And to gain 3 m/s of sink, guidance wants no push, so the engine points
// anywhere.
fn is_delicate(plan: mission.Mission, later_phases: [mission.Phase], weight_n: F64) -> Bool {
  later_phases.any(phase => phase.seconds < 4)
    or plan.lander.throttle.min_n > 0.97 * weight_n
    or plan.final_descent_m_s - plan.phases[plan.phases.size - 1].to.sink_m_s > 3.0
}

// Returns none if it didn't divert.
fn compare(seed: Int) -> Comparison? {
  plan = generated.invented(seed)
  flown = flight.fly(plan, 1, 1)
  entry = try flown.log.last()
  :asked_to_divert(:accepted(route)) = entry.happening else return none
  Lander { dry_kg, specific_impulse_s, .. } = plan.lander
  later_phases = plan.phases[route.leg.phase + 1..]
  gate_second = entry.second + route.leg.ticks_left / 4
  descent_second = gate_second + later_phases.sum(phase => phase.seconds)
  expect flown.samples.size > descent_second  // No phase leads into the ground.

  // It keeps to the floor until its final descent, or until a gate that it meets only loosely.
  first_short = later_phases.find_where(phase => phase.seconds < 4) else later_phases.size
  held_s = later_phases[..first_short].sum(phase => phase.seconds)
  for sample in flown.samples[entry.second..=gate_second + held_s] {
    expect sample.truth.state.altitude_m() >= plan.diversion_floor_m
  }

  left_kg = flown.ending.truth.fuel_kg
  weight_n = (dry_kg + left_kg) * 1.62
  Comparison {
    burned_kg: flown.samples[entry.second].truth.fuel_kg - left_kg,
    unforeseen_kg: route.fuel_left_kg - left_kg,
    hover_kg_s: weight_n / (specific_impulse_s * 9.81),
    is_delicate: is_delicate(plan, later_phases, weight_n),
  }
}

fn Comparison.expect_close(self) {
  if @is_delicate {
    expect @unforeseen_kg <= 0.002 * @burned_kg + 20.0 * @hover_kg_s
  } else {
    expect @unforeseen_kg.abs() <= 0.002 * @burned_kg + 0.5 * @hover_kg_s
  }
}

test "any diversion keeps to the floor, and burns close to what was predicted" (seed: u16) {
  if compare(seed) is some(comparison) { comparison.expect_close() }
}

test "most invented missions do divert, and are held to the closer bound" {
  comparisons = List.filled_by(400, seed => compare(seed)).filter_map(it => it)
  for comparison in comparisons { comparison.expect_close() }
  expect comparisons.count(it => not it.is_delicate) > 200
}

test "the delicate diversions that were found to be furthest out stay within their bound" {
  comparison = compare(each(1906, 9201, 37_287, 51_664)) else panic("it diverts")
  comparison.expect_close()
}

test "delicate diversions whose later phases are beyond the throttle range are refused" {
  expect flight.fly(generated.invented(each(43_552, 56_646)), 1, 1).ending.site == 0
}

test "a diversion that would only just graze the ground is refused" {
  // Its forecast once reached the ground, and the flight missed it and rose until the tank was dry.
  expect flight.fly(generated.invented(12_438), 1, 1).ending.site == 0
}

test "a path is beyond a tilt limit if either of its ends is, or if it has to push downward" {
  still = State { position: vec3(0.0, 0.0, 100.0), velocity: vec3(0.0, 0.0, 0.0) }

  // Climbing, it leans 28 degrees at first and 50 at last. Sinking, it's the other way round.
  aside = Path(still, State { ..still, position: vec3(20.0, 0.0, each(90.0, 110.0)) }, 10.0)
  expect keeps_to_tilt(aside, 51.0)
  expect not keeps_to_tilt(aside, 49.0)
  dive = Path(still, State { ..still, position: vec3(0.0, 0.0, 70.0) }, 10.0)
  expect not keeps_to_tilt(dive, 89.0)
  expect keeps_to_tilt(dive, none)
}
