// These tests fly the pilot over hazards. The example's sites are Asha, Bela, Charu and Disha.
import random
import ./briefing { Leg }
import ./diversion { Route }
import ./flight
import ./mission { Amount, Mission }
import ./generated
import ./results { accepted_routes, outcome_of }
import ./samples { far_sighted, hovering_s, preferring, with_crater }
import ./world { World }

test "a hazard changes nothing until the camera can see it" {
  clear = samples.example().without_hazards()
  trial = each(1..=3)
  flown = flight.fly(with_crater(clear, 0, 200.0), 1, trial)
  seen = flown.log[0].second
  expect flown.samples[..seen] == flight.fly(clear, 1, trial).samples[..seen]
  expect flown.samples[seen].truth.state.altitude_m()
    < 200.0
    <= flown.samples[seen - 1].truth.state.altitude_m()
  expect flown.ending.site == 1
}

test "a lander that sees a hazard at each site in turn never goes back to one" {
  plan = with_crater(with_crater(samples.perfect(), 0, 700.0), 1, 300.0)
  flown = flight.fly(plan, 1, 1)
  expect accepted_routes(flown).map(route => route.leg.site) == [1, 2]
  expect flown.ending.site == 2 and outcome_of(plan, flown) == :safe
}

test "a diversion that would use the reserve is refused, and the lander carries on" {
  var plan = with_crater(samples.perfect(), 0, 40.0)
  plan.lander.reserve_kg = 40.0
  flown = flight.fly(plan, 1, 1)
  expect flown.log.size == 2 and flown.log[1].happening is :asked_to_divert(:too_costly(_, _))
  expect flown.ending.site == 0 and outcome_of(plan, flown) == :on_hazard
}

test "the pilot goes by its gauge, so a gauge that reads high can cost the reserve" {
  var plan = with_crater(samples.perfect(), 0, 40.0)
  plan.lander.reserve_kg = 40.0
  plan.errors.fuel_gauge_kg = 10.0
  flights = List.filled_by(12, trial => flight.fly(plan, 1, trial))
  expect flights.any(flown => outcome_of(plan, flown) == :into_reserve)
  for flown in flights {
    reads_high = flown.samples[1].on_board.gauge_kg > flown.samples[1].truth.fuel_kg
    expect reads_high or accepted_routes(flown).is_empty()
  }
}

// A pilot that has flown this long with no errors or hazards.
fn flown_for(plan: Mission, seconds: Int) -> (Pilot, World) {
  var world = World(plan, random.new(1)), pilot = Pilot(Briefing(plan))
  for _ in 0..seconds * 4 { fly_tick(edit pilot, edit world, [], 0.0) }
  (pilot, world)
}

fn fly_tick(edit pilot: Pilot, edit world: World, unsafe_sites: [Int], gauge_error_kg: F64) {
  _ = world.advance(pilot.steer())
  readings = world.measure()
  pilot.observe(Readings { ..readings, unsafe_sites, fuel_kg: readings.fuel_kg + gauge_error_kg })
}

test "a pilot that was refused keeps asking, even once the hazard is out of sight" {
  var (pilot, world) = flown_for(samples.perfect(), hovering_s)
  for _ in 0..4 { fly_tick(edit pilot, edit world, [0], -30.0) }
  expect pilot.helm.leg.site == 0 and pilot.log[1].happening is :asked_to_divert(:too_costly(_, _))
  for _ in 0..4 { fly_tick(edit pilot, edit world, [], 0.0) }
  expect pilot.helm.leg.site == 1
}

test "a wide hazard that's right under the lander is seen, though its center is out of range" {
  var plan = samples.perfect()  // Its camera's range is 100 m.
  plan.sites[0].hazards = [
    mission.Hazard {
      name: "a long slope",
      downrange_m: -150.0,
      radius_m: 170.0,
      visible_below_m: 700.0,
    },
  ]

  expect outcome_of(plan, flight.fly(plan, 1, 1)) == :safe
}

test "a lander doesn't divert to another site inside the crater that it has just seen" {
  var plan = samples.perfect()  // Bela is 150 m from Asha.
  plan.sites[0].hazards = [
    mission.Hazard { name: "a wide crater", radius_m: 200.0, visible_below_m: 700.0 },
  ]
  flown = flight.fly(plan, 1, 1)
  expect flown.ending.site == 2 and outcome_of(plan, flown) == :safe
}

type Nearby = Int where -100 <= it <= 100
type Radius = Int where 1 <= it <= 150

// A site near the origin, and the radius of a crater at its center, if it has one.
data Spot { x: Nearby, y: Nearby, radius: Radius, crater: Radius? }

fn Spot.site(self, number: Int) -> mission.Site {
  var site = mission.Site {
    name: "site {number}",
    downrange_m: F64(@x),
    crossrange_m: F64(@y),
    radius_m: F64(@radius),
  }

  if @crater is some(radius) {
    site.hazards.push(mission.Hazard {
      name: "a crater",
      radius_m: F64(radius),
      visible_below_m: 700.0,
    })
  }

  site
}

test "however sites and hazards overlap, a lander that sees them all in time lands clear" (
  spots: [Spot; 3],
) {
  var plan = far_sighted(samples.perfect())
  charu = plan.sites[2]  // It's affordable, and beyond the reach of any of these craters.
  plan.sites = List.filled_by(3, i => spots[i].site(i)) + [charu]
  expect outcome_of(plan, flight.fly(plan, 1, 1)) == :safe
}

test "a preferred site that's too costly, or has no path, doesn't keep a lander over a hazard" {
  var plan = with_crater(samples.perfect(), 0, 200.0)
  is_too_far_to_fly = each(false, true)
  if is_too_far_to_fly { plan.sites[3].downrange_m = 5e6 }
  flown = flight.fly(preferring(plan, 3), 1, 1)
  now = flight.fly(plan.without_hazards(), 1, 1).samples[flown.log[0].second].on_board
  refusal = diversion.assess(Briefing(plan), now, [3])
  expect refusal is not :accepted(_) and (refusal == :no_path) == is_too_far_to_fly
  expect flown == flight.fly(plan, 1, 1) and outcome_of(plan, flown) == :safe
}

test "when every site is too costly, the refusal names the cheapest, preferred or not" {
  var plan = with_crater(samples.perfect(), 0, 40.0)
  plan.lander.reserve_kg = 40.0
  flown = flight.fly(preferring(plan, each(1, 2, 3)), 1, 1)
  expect flown.log[1].happening is :asked_to_divert(:too_costly(route, _)) and route.leg.site == 1
  expect flown == flight.fly(plan, 1, 1)
}

test "a preferred site that was refused is taken at the next hazard, and not before" {
  var plan = preferring(samples.perfect(), 2)
  plan.sites[3].downrange_m = 180.0  // So Disha is next to Bela, and cheaper than Charu.
  plan.sites[3].crossrange_m = 90.0

  // Halfway through the slow descent, a gauge that's 12 kg low can afford Bela, but not Charu.
  var (pilot, world) = flown_for(plan, samples.slow_descent_s + 26)
  for _ in 0..4 { fly_tick(edit pilot, edit world, [0], -12.0) }
  expect pilot.helm.leg.site == 1
  for _ in 0..8 { fly_tick(edit pilot, edit world, [], 0.0) }
  expect pilot.helm.leg.site == 1
  expect diversion.assess(Briefing(plan), pilot.situation(), [2]) is :accepted(_)
  for _ in 0..4 { fly_tick(edit pilot, edit world, [1], 0.0) }
  expect pilot.helm.leg.site == 2
}

test "a preferred site that was ruled out earlier is passed over, though it's out of sight" {
  var (pilot, world) = flown_for(preferring(samples.perfect(), 2), hovering_s)
  for _ in 0..4 { fly_tick(edit pilot, edit world, [2], 0.0) }
  expect pilot.helm.leg.site == 0
  for _ in 0..4 { fly_tick(edit pilot, edit world, [0], 0.0) }
  expect pilot.helm.leg.site == 1
}

type Choice = preferred | dearer_preferred | another

// How the leg that a diversion replaces stood. An overdue one would have ended but for its delay.
type Replaced = on_time | delayed | overdue

data Decision { choice: Choice, replaced: Replaced }

// A gate, and the seconds at which it will be reached and at which it would be on time.
data Timetable { site: Int, phase: Int, arrival: Int, due: Int }

fn Timetable.leg(self, briefing: Briefing, seconds_left: Int) -> Leg {
  Leg { ..briefing.leg(@site, @phase), ticks_left: 4 * max(seconds_left, 0) }
}

// Goes through a flight second by second with a timetable of its own, asks about each site by
// itself, and expects the target and the timing that the rules give.
fn expect_choices_as_ruled(plan: Mission) -> List<Decision> {
  briefing = Briefing(Mission { ..plan, preferred_site: none })
  flown = flight.fly(plan, 1, 1)
  lengths = plan.phases.map(phase => Int(phase.seconds)) + [0]
  var decisions = List<Decision>(), is_ruled_out = [false; 4]
  var gate = Timetable { site: 0, phase: 0, arrival: lengths[0], due: lengths[0] }
  for second in 1..flown.samples.size {
    for entry in flown.log {
      if entry.second == second and entry.happening is :saw_hazard(site) {
        is_ruled_out[site] = true
      }
    }

    if second == gate.arrival {
      due = second + lengths[gate.phase + 1]
      gate = Timetable { ..gate, phase: gate.phase + 1, arrival: due, due }
    }

    // Each site is asked about from a leg that was never delayed.
    on_board = flown.samples[second].on_board
    now = Situation { ..on_board, leg: gate.leg(briefing, gate.due - second) }
    var routes = List<Route>()
    for site in 0..4 {
      if not is_ruled_out[gate.site] or is_ruled_out[site] { continue }
      if diversion.assess(briefing, now, [site]) is :accepted(route) { routes.push(route) }
    }

    cheapest = routes.min_by(route => -route.fuel_left_kg)
    preferred = routes.first_where(route => plan.sites[route.leg.site].name == plan.preferred_site)
    if (preferred?.leg else cheapest?.leg) is some(leg) {
      decisions.push(Decision {
        choice: if preferred is none {
          :another
        } else if preferred == cheapest {
          :preferred
        } else {
          :dearer_preferred
        },
        replaced: if gate.arrival == gate.due {
          :on_time
        } else if second < gate.due {
          :delayed
        } else {
          :overdue
        },
      })

      gate = Timetable {
        site: leg.site,
        phase: leg.phase,
        arrival: second + leg.ticks_left / 4,
        due: max(gate.due, second) + if leg.phase > gate.phase { lengths[leg.phase] } else { 0 },
      }
    }

    expect (on_board.leg.site, on_board.leg.phase, on_board.leg.ticks_left)
      == (gate.site, gate.phase, 4 * max(gate.arrival - second, 0))
  }

  decisions
}

test "a lander leaves only a ruled-out target, for the preferred site or else the cheapest" (
  seed: u16,
) {
  set_time_limit(120s)
  _ = expect_choices_as_ruled(generated.invented_with_preference(seed))
}

test "invented missions with a preferred site make every kind of choice, and some divert twice" {
  set_time_limit(120s)
  flights =
    List.filled_by(100, seed => expect_choices_as_ruled(generated.invented_with_preference(seed)))
  expect Choice.all.all(choice => flights.count(made => made.any(it => it.choice == choice)) >= 5)
  expect flights.any(it => it.size > 1)
}

test "an abandoned diversion's delay never binds the one that replaces it" (seed: u16) {
  set_time_limit(120s)
  _ = expect_choices_as_ruled(generated.changing_its_mind(seed))
}

test "landers that change their minds leave every kind of leg, and some do so three times" {
  set_time_limit(120s)
  flights = List.filled_by(100, seed => expect_choices_as_ruled(generated.changing_its_mind(seed)))
  expect Replaced.all.all(kind => flights.count(made => made.any(it => it.replaced == kind)) >= 5)
  expect flights.count(made => made.size == 3) >= 5
}
