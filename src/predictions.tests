// These tests fly diversions with no errors, and compare how they end with what was predicted.
import random
import ./flight
import ./generated { Doubling }
import ./mission { Amount }
import ./results { accepted_routes, outcome_of }
import ./samples { far_sighted, with_crater }

type Step = Int where -10 <= it <= 10

// A reserve of 1 kg covers the forecast's error, so the engine burns all the way down.
type Reserve = Int where 1 <= it <= 45

test "with no errors, an accepted diversion lands on its site with the fuel that was predicted" (
  height: Doubling,
  distance: Doubling,
  x: Step,
  y: Step,
  reserve_kg: Reserve,
) {
  var plan =
    with_crater(far_sighted(samples.perfect()), 0, Amount(7.0 * 2.0.powi(height)), radius_m: 0.1)
  plan.lander.reserve_kg = Amount(F64(reserve_kg))
  plan.sites[1].downrange_m = mission.Offset(F64(x) * 2.0.powi(distance))
  plan.sites[1].crossrange_m = mission.Crossrange(F64(y) * 2.0.powi(distance))
  plan.sites[1].radius_m = 0.1  // Even a site that's a meter away is clear of the crater.
  plan.sites.truncate(2)
  flown = flight.fly(plan, 1, 1)
  end = flown.ending.truth
  if accepted_routes(flown) is [route] {
    expect route.fuel_left_kg >= F64(reserve_kg) and end.fuel_kg.is_near(route.fuel_left_kg, 0.5)
    expect (end.state.position - plan.sites[1].center()).length() < 0.1
  } else {
    expect end.state.position.length() < 0.1
  }

  expect end.state.sink_m_s().is_near(1.0, 0.01) and end.state.ground_speed_m_s() < 0.05
}

test "no diversion is accepted that would leave the lander too light to come down" {
  // It lands at the primary site weighing 1,335 N, and would weigh 1,280 N at the other.
  var plan = with_crater(samples.perfect(), 0, 900.0)
  plan.lander.reserve_kg = 0.0
  plan.lander.throttle.min_n = 1340.0
  plan.phases[5].to.altitude_m = 20.0
  plan.sites = [plan.sites[0], mission.Site { ..plan.sites[3], downrange_m: 9000.0 }]
  flown = flight.fly(plan, 1, 1)
  expect flown.log.last()?.happening == :asked_to_divert(:no_path)
  expect flown.ending.site == 0 and flown.ending.truth.state.sink_m_s() < 2.0
}

test "a diversion from high up burns what was predicted, even close to full throttle" {
  var plan = with_crater(far_sighted(samples.perfect()), 0, 28_672.0)
  plan.sites = [
    plan.sites[0],
    mission.Site { ..plan.sites[1], downrange_m: 18_432.0, crossrange_m: 0.0 },
  ]
  flown = flight.fly(plan, 1, 1)
  expect accepted_routes(flown) is [route]
    and flown.ending.truth.fuel_kg.is_near(route.fuel_left_kg, 0.5)
}

// These engines and phases range from easy to impossible, at both ends of the throttle range.
test "with no errors, a diversion ends in a safe landing, whatever the engine and the phases" (
  seed: u16,
) {
  var rng = random.new(seed)
  for _ in 0..10 {
    var plan = samples.far_refuge(mission.Positive(F64(800 + rng.below(1000))))
    plan.lander.throttle.max_n = mission.Positive(F64(2000 + rng.below(1400)))
    plan.sites[1].downrange_m = mission.Offset(F64(100 + rng.below(8000)))
    for edit phase in plan.phases { phase.seconds = mission.Seconds(4 + rng.below(120)) }
    flown = flight.fly(plan, 1, 1)
    if accepted_routes(flown) is [route] {
      expect outcome_of(plan, flown) == :safe
      expect flown.ending.truth.fuel_kg.is_near(route.fuel_left_kg, 0.5)
    }
  }
}

// Flies an invented mission with limits, whose second site may have a crater too. Returns how many
// times it diverted.
fn expect_diversion_as_rehearsed(seed: Int) -> Int {
  var plan = generated.invented_with_limits(seed)
  other = plan.sites[1]
  plan.sites.push(mission.Site {
    ..other,
    name: "Third",
    downrange_m: mission.Offset(other.downrange_m + 20.0),
  })

  if seed % 2 == 0 {
    plan =
      with_crater(plan, 1, Amount(plan.sites[0].hazards[0].visible_below_m / 2.0), radius_m: 1.0)
  }

  flown = flight.fly(plan, 1, 1)
  routes = accepted_routes(flown)
  if routes.last() is some(route) {
    expect flown.ending.site == route.leg.site and flown.ending.truth.fuel_kg == route.fuel_left_kg
    expect route.fuel_left_kg >= plan.lander.reserve_kg
    expect outcome_of(plan, flown)
      == if plan.sites[route.leg.site].hazards.is_empty() { :safe } else { :on_hazard }
  }

  routes.size
}

test "with any limit and no errors, the last diversion lands well, with just the predicted fuel" (
  seed: u16,
) {
  set_time_limit(120s)
  _ = expect_diversion_as_rehearsed(seed)
}

test "many invented missions with limits do divert, and some twice" {
  counts = List.filled_by(100, seed => expect_diversion_as_rehearsed(seed))
  expect counts.count(it => it > 0) > 25 and counts.has(2)
}
