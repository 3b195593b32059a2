import vectors { vec3 }
import ./flight
import ./generated
import ./mission { Mission }
import ./recorded
import ./replay
import ./samples { bela, charu, disha, far_sighted, final_descent_s, hovering_s }

// What's known on board at this second of the example, with no errors or hazards.
fn at_second(second: Int) -> Situation {
  flight.fly(samples.perfect(), 1, 1).samples[second].on_board
}

fn accepted_route(plan: Mission, now: Situation, sites: [Int]) -> Route {
  :accepted(route) = assess(Briefing(plan), now, sites) else panic("it wasn't accepted")
  route
}

test "a diversion may use the fuel right down to the reserve, and no more" {
  var plan = samples.perfect()
  now = at_second(hovering_s)
  route = accepted_route(plan, now, [charu])
  plan.lander.reserve_kg = mission.Amount(route.fuel_left_kg)
  expect assess(Briefing(plan), now, [charu]) == :accepted(route)
  plan.lander.reserve_kg = mission.Amount(route.fuel_left_kg + 1e-9)
  expect assess(Briefing(plan), now, [charu]) == :too_costly(route, :fuel_alone)
}

test "a far site is affordable early, and too costly later" {
  braking = at_second(700)
  expect assess(Briefing(samples.perfect()), braking, [disha]) is :accepted(_)
  expect assess(Briefing(samples.perfect()), at_second(hovering_s), [disha]) is :too_costly(_, _)
}

test "the cheapest site is chosen, in whatever order they're listed" {
  sites = each([disha, charu, bela], [bela, disha, charu])
  expect accepted_route(samples.perfect(), at_second(hovering_s), sites).leg.site == bela
  expect assess(Briefing(samples.perfect()), at_second(hovering_s), []) == :no_path
}

test "from the final descent the lander climbs back to the last gate, unless it's below the floor" {
  expect accepted_route(samples.perfect(), at_second(final_descent_s + 1), [bela]).leg.phase == 5
  expect assess(Briefing(samples.perfect()), at_second(final_descent_s + 6), [bela]) == :no_path
}

test "an estimate that has gone wild is given no diversion" {
  var now = at_second(hovering_s)
  now.estimate.velocity = vec3(each(F64.nan(), F64.infinity(), 1e200), 0.0, 0.0)
  expect assess(Briefing(samples.perfect()), now, [bela]) == :no_path
}

type Second = Int where 0 <= it <= 1058
type Gauge = Int where 0 <= it <= 400
type Meters = Int where -3000 <= it <= 3000

test "no diversion is accepted without the fuel to hold the lander up for that long" (
  second: Second,
  gauge_kg: Gauge,
  x: Meters,
  y: Meters,
) {
  var briefing = Briefing(samples.perfect())
  briefing.sites[bela].center = vec3(F64(x), F64(y), 0.0)
  now = Situation { ..at_second(second), gauge_kg: F64(gauge_kg) }
  if assess(briefing, now, [bela]) is :accepted(route) {
    seconds = route.leg.seconds_left()
      + 10.0
      + F64(briefing.phases[route.leg.phase + 1..].sum(phase => phase.seconds))
    expect route.leg.site == bela and seconds >= F64(1059 - second)
    expect now.gauge_kg - 25.0 >= seconds * 785.0 * 1.6 / (310.0 * 9.80665)
  }
}

test "a distant site may be reached up to an hour late, and no later" {
  var plan = samples.perfect()
  plan.lander.specific_impulse_s = 10_000.0
  plan.lander.throttle.max_n = 1420.0  // It weighs 1,401 N, so it has little to push sideways with.
  plan.sites[disha].downrange_m = 2e5
  now = at_second(hovering_s)
  expect 1800.0 < accepted_route(plan, now, [disha]).leg.seconds_left() <= 3600.0 + 14.0 + 55.0
  plan.sites[disha].downrange_m = 1e6
  expect assess(Briefing(plan), now, [disha]) == :no_path
}

test "a lander that would be too light to fly its later phases never leaves" {
  expect replay.replay(samples.too_light(), 1, 1, 7200) == recorded.output("too-light")
}

test "a lander whose last phase is too steep leaves once it can fly straight to the last gate" {
  var plan = samples.far_refuge(1450.0)
  plan.phases[2].seconds = 10
  plan.phases[3].seconds = 30
  expect replay.replay(plan, 1, 1, 7200) == recorded.output("steep-last-phase")
}

test "a later phase that's only a little beyond the throttle range delays a diversion too" {
  var plan = samples.with_crater(samples.perfect(), 0, 200.0, radius_m: 12.0)
  plan.lander.throttle.min_n = 1250.0
  plan.sites.truncate(2)
  expect replay.replay(plan, 1, 1, 7200) == recorded.output("just-beyond-the-throttle")
}

test "a route with a later phase beyond the engine is no path, whatever fuel it would leave" {
  var plan = samples.too_light()
  plan.lander.reserve_kg = each(0.0, 400.0)
  expect assess(Briefing(plan), flight.fly(plan.ideal(), 1, 1).samples[1].on_board, [1]) == :no_path
}

test "a cheap route that the engine can't finish doesn't hide a dearer one that it can" {
  // Only after the long flight to B is the lander light enough to brake in its last phase.
  var plan = samples.far_refuge(300.0).ideal()
  plan.phases[3].seconds = 25
  plan.sites.push(mission.Site { ..plan.sites[1], name: "C", downrange_m: 100.0 })
  (far, near) = (1, 2)
  now = flight.fly(plan, 1, 1).samples[1].on_board
  expect accepted_route(plan, now, [far, near]).leg.site == near
  plan.lander.throttle.max_n = 3050.0
  expect assess(Briefing(plan), now, [near]) == :no_path
  expect accepted_route(plan, now, each([far, near], [near, far])).leg.site == far
}

test "a leg is slowed until it fits the tilt limit of the phase whose gate it flies to" {
  var plan = samples.perfect()
  now = at_second(final_descent_s - 19)
  free = accepted_route(plan, now, [bela])
  plan.phases[4].max_tilt_deg = 1.0
  expect accepted_route(plan, now, [bela]).leg == free.leg

  // Moving 150 m from rest to rest in t seconds ends with 900 / t² m/s² of braking.
  plan.phases[5].max_tilt_deg = 20.0
  expect free.leg.seconds_left() == 19.0
    and accepted_route(plan, now, [bela]).leg.seconds_left() == 41.0
}

test "a later phase that leans beyond its limit is no path, and hides no other gate" {
  var plan = samples.perfect()
  plan.phases[4].to.short_of_site_m = 100.0  // So this phase leans 37 degrees, and the last one 8.
  now = at_second(samples.vertical_descent_s + 28)
  plan.phases[4].max_tilt_deg = 30.0
  expect accepted_route(plan, now, [bela]).leg.phase == 4
  plan.phases[5].max_tilt_deg = 5.0
  plan.lander.reserve_kg = each(0.0, 400.0)
  expect assess(Briefing(plan), now, [bela]) == :no_path
}

type Limit = turn | touchdown_tilt | first_phase

test "any one limit brings a rehearsal, unless the route is already too costly" {
  var plan = samples.perfect()
  plan.lander.max_sink_m_s = 0.9  // Its final descent is at 1 m/s.
  now = at_second(hovering_s)
  expect assess(Briefing(plan), now, [bela]) is :accepted(_)
  too_far = assess(Briefing(plan), now, [disha])
  match each(Limit.all) {
    :turn => plan.lander.max_turn_deg_s = 720.0
    :touchdown_tilt => plan.lander.max_touchdown_tilt_deg = 89.0
    :first_phase => plan.phases[0].max_tilt_deg = 89.0
  }

  expect assess(Briefing(plan), now, [bela]) is not :accepted(_)
  expect too_far is :too_costly(_, _) and assess(Briefing(plan), now, [disha]) == too_far
}

// The leg with each delay of up to an hour.
fn every_timing(on_time: Leg) -> List<Leg> {
  var legs = List<Leg>(), delay_s = 0
  while delay_s <= 3600 {
    legs.push(Leg { ..on_time, ticks_left: on_time.ticks_left + 4 * delay_s })
    delay_s += max(delay_s / 10, 1)
  }

  legs
}

// The first of these that can be flown, and that the next one doesn't improve on.
fn first_unbeaten(briefing: Briefing, now: Situation, legs: [Leg]) -> Leg? {
  gate_kg = legs.map(leg => fuel_at_gate_kg(briefing, now, leg, briefing.gate(leg))) + [none]
  for i, leg in legs {
    kg = gate_kg[i] else continue
    if not (gate_kg[i + 1] is some(next_kg) and next_kg > kg) { return leg }
  }

  none
}

// Tries every delay to both gates, however costly it has become. Returns the fuel that each route
// with a forecast leaves, or none for one that's affordable and fails its rehearsal.
fn every_prediction_kg(briefing: Briefing, now: Situation, site: Int) -> List<F64?> {
  var found_kg = List<F64?>()
  for on_time in legs_on_time(briefing, now.leg, site) {
    legs = every_timing(on_time)

    // A slower leg isn't tried just to lighten the lander.
    cheapest = first_unbeaten(briefing, now, legs) else continue
    has_forecast = fuel_at_touchdown_kg(briefing, now.estimate, now.gauge_kg, cheapest) is not none
    for leg in legs {
      if not has_forecast and leg.ticks_left > cheapest.ticks_left { break }
      if fuel_at_gate_kg(briefing, now, leg, briefing.gate(leg)) is none { continue }
      forecast_kg = fuel_at_touchdown_kg(briefing, now.estimate, now.gauge_kg, leg) else continue
      if forecast_kg < briefing.lander.reserve_kg {
        found_kg.push(forecast_kg)
      } else {
        found_kg.push(rehearsal.fuel_left_kg(briefing, now, leg))
      }
    }
  }

  found_kg
}

fn expect_best_route(plan: Mission, now: Situation, site: Int) {
  best_kg = every_prediction_kg(Briefing(plan), now, site).filter_map(kg => kg).max()
  match assess(Briefing(plan), now, [site]) {
    :accepted(route) =>
      expect route.fuel_left_kg == best_kg and route.fuel_left_kg >= plan.lander.reserve_kg
    :too_costly(route, _) =>
      expect route.fuel_left_kg == best_kg and route.fuel_left_kg < plan.lander.reserve_kg
    :no_path => expect best_kg is none
  }
}

test "with any limit, the search finds as much fuel as trying every delay does" (seed: u16) {
  set_time_limit(120s)
  plan = generated.invented_with_limits(seed).ideal()
  flown = flight.fly(plan, 1, 1)
  for fifth in 0..5 {
    expect_best_route(plan, flown.samples[flown.samples.size * fifth / 5].on_board, 1)
  }
}

// A mission whose reserve is this much more than a rehearsed route to Bela leaves, though the
// forecast can afford that route.
fn short_in_rehearsal(now: Situation, short_kg: F64) -> (Mission, Route) {
  var plan = samples.perfect()
  plan.lander.max_turn_deg_s = 10.0  // So it overshoots the first hover, which costs fuel.
  plan.sites.truncate(2)
  route = accepted_route(plan, now, [bela])
  plan.lander.reserve_kg = mission.Amount(route.fuel_left_kg + short_kg)
  expect fuel_at_touchdown_kg(Briefing(plan), now.estimate, now.gauge_kg, route.leg) is some(kg)
    and kg > plan.lander.reserve_kg
  (plan, route)
}

test "a route that the forecast can afford is too costly if its rehearsal uses the reserve" {
  now = at_second(100)  // early in the rough braking
  (just_enough, route) = short_in_rehearsal(now, 0.0)
  expect assess(Briefing(just_enough), now, [bela]) == :accepted(route)
  (just_short, _) = short_in_rehearsal(now, 1e-9)
  expect assess(Briefing(just_short), now, [bela]) == :too_costly(route, :fuel_alone)
}

fn with_early_crater(plan: Mission) -> Mission {
  samples.with_crater(far_sighted(plan), samples.asha, 29_800.0)
}

test "a rehearsal that lands well, but uses the reserve, hasn't failed" {
  seen_s = flight.fly(with_early_crater(samples.perfect()), 1, 1).log[0].second
  (plan, _) = short_in_rehearsal(at_second(seen_s), 0.01)
  text = replay.replay(with_early_crater(plan), 1, 1, 7200)
  expect text.contains("can't afford Bela (predicted margin -0.01 kg)\n")
}

test "in the second example, the search finds as much fuel as trying every delay does" {
  plan = samples.limited().without_hazards()
  flown = flight.fly(plan, 1, 1)
  for second in [1, 700, 805, 861, 980, 1011, 1035, 1046, 1050] {
    for site in [bela, charu, disha] {
      expect_best_route(plan, flown.samples[second].on_board, site)
    }
  }
}

// Returns whether each "can't afford" in the replay went on to blame the rehearsals.
fn expect_refusals_explained(plan: Mission) -> List<Bool> {
  flown = flight.fly(plan, 1, 1)
  rows = replay.timeline(plan, flown, 1).lines()[2..].map(line => "{line}")
  var blames = List<Bool>()
  for second, sample in flown.samples {
    if not rows[second].contains("can't afford") {
      expect not rows[second].contains("rehearsals")
      continue
    }

    has_failed = plan.lander.max_turn_deg_s is not none
      and [bela, charu].any(
        site => every_prediction_kg(Briefing(plan), sample.on_board, site).has(none)
      )
    expect rows[second].contains(" kg); affordable routes failed their rehearsals") == has_failed
    blames.push(has_failed)
  }

  blames
}

test "a refusal blames the rehearsals just when an affordable route to any site failed one" (
  seed: u16,
) {
  set_time_limit(120s)
  _ = expect_refusals_explained(generated.hard_pressed(seed))
}

test "hard-pressed landers are refused both for fuel alone and for their rehearsals" {
  set_time_limit(120s)
  blames = List
    .filled_by(100, seed => expect_refusals_explained(generated.hard_pressed(seed)))
    .flat_map(it => it)
  expect blames.count(it => it) >= 5 and blames.count(it => not it) >= 5
}
