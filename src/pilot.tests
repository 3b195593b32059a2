// These tests fly the pilot over hazards.
import random
import ./flight
import ./mission { Mission }
import ./results { accepted_routes, outcome_of }
import ./samples { asha, bela, charu, far_sighted, hovering_s, with_crater }
import ./world { World }

test "a hazard changes nothing until the camera can see it" {
  clear = samples.example().without_hazards()
  trial = each(1..=3)
  flown = flight.fly(with_crater(clear, asha, 200.0), 1, trial)
  seen = flown.log[0].second
  expect flown.samples[..seen] == flight.fly(clear, 1, trial).samples[..seen]
  expect flown.samples[seen].truth.state.altitude_m()
    < 200.0
    <= flown.samples[seen - 1].truth.state.altitude_m()
  expect flown.ending.site == bela
}

test "a lander that sees a hazard at each site in turn never goes back to one" {
  plan = with_crater(with_crater(samples.perfect(), asha, 700.0), bela, 300.0)
  flown = flight.fly(plan, 1, 1)
  expect accepted_routes(flown).map(route => route.leg.site) == [bela, charu]
  expect flown.ending.site == charu and outcome_of(plan, flown) == :safe
}

test "a diversion that would use the reserve is refused, and the lander carries on" {
  var plan = with_crater(samples.perfect(), asha, 40.0)
  plan.lander.reserve_kg = 40.0
  flown = flight.fly(plan, 1, 1)
  expect flown.log.size == 2 and flown.log[1].happening is :asked_to_divert(:too_costly(_, _))
  expect flown.ending.site == asha and outcome_of(plan, flown) == :on_hazard
}

test "the pilot goes by its gauge, so a gauge that reads high can cost the reserve" {
  var plan = with_crater(samples.perfect(), asha, 40.0)
  plan.lander.reserve_kg = 40.0
  plan.errors.fuel_gauge_kg = 10.0
  flights = List.filled_by(12, trial => flight.fly(plan, 1, trial))
  expect flights.any(flown => outcome_of(plan, flown) == :into_reserve)
  for flown in flights {
    reads_high = flown.samples[1].on_board.gauge_kg > flown.samples[1].truth.fuel_kg
    expect reads_high or accepted_routes(flown).is_empty()
  }
}

// A pilot that has flown this long with no errors or hazards.
pub fn flown_for(plan: Mission, seconds: Int) -> (Pilot, World) {
  var world = World(plan, random.new(1)), pilot = Pilot(Briefing(plan))
  for _ in 0..seconds * 4 { fly_tick(edit pilot, edit world, [], 0.0) }
  (pilot, world)
}

// Flies a tick in which the camera reports these sites, and the gauge is this far out.
pub fn fly_tick(edit pilot: Pilot, edit world: World, unsafe_sites: [Int], gauge_error_kg: F64) {
  _ = world.advance(pilot.steer())
  readings = world.measure()
  pilot.observe(Readings { ..readings, unsafe_sites, fuel_kg: readings.fuel_kg + gauge_error_kg })
}

test "a pilot that was refused keeps asking, even once the hazard is out of sight" {
  var (pilot, world) = flown_for(samples.perfect(), hovering_s)
  for _ in 0..4 { fly_tick(edit pilot, edit world, [asha], -30.0) }
  expect pilot.helm.leg.site == asha
    and pilot.log[1].happening is :asked_to_divert(:too_costly(_, _))
  for _ in 0..4 { fly_tick(edit pilot, edit world, [], 0.0) }
  expect pilot.helm.leg.site == bela
}

test "a wide hazard that's right under the lander is seen, though its center is out of range" {
  var plan = samples.perfect()  // Its camera's range is 100 m.
  plan.sites[asha].hazards = [
    mission.Hazard {
      name: "a long slope",
      downrange_m: -150.0,
      radius_m: 170.0,
      visible_below_m: 700.0,
    },
  ]

  expect outcome_of(plan, flight.fly(plan, 1, 1)) == :safe
}

test "a lander doesn't divert to another site inside the crater that it has just seen" {
  var plan = samples.perfect()  // Bela is 150 m from Asha.
  plan.sites[asha].hazards = [
    mission.Hazard { name: "a wide crater", radius_m: 200.0, visible_below_m: 700.0 },
  ]
  flown = flight.fly(plan, 1, 1)
  expect flown.ending.site == charu and outcome_of(plan, flown) == :safe
}

type Nearby = Int where -100 <= it <= 100
type Radius = Int where 1 <= it <= 150

// A site near the origin, and the radius of a crater at its center, if it has one.
data Spot { x: Nearby, y: Nearby, radius: Radius, crater: Radius? }

fn Spot.site(self, number: Int) -> mission.Site {
  var site = mission.Site {
    name: "site {number}",
    downrange_m: F64(@x),
    crossrange_m: F64(@y),
    radius_m: F64(@radius),
  }

  if @crater is some(radius) {
    site.hazards.push(mission.Hazard {
      name: "a crater",
      radius_m: F64(radius),
      visible_below_m: 700.0,
    })
  }

  site
}

test "however sites and hazards overlap, a lander that sees them all in time lands clear" (
  spots: [Spot; 3],
) {
  var plan = far_sighted(samples.perfect())
  refuge = plan.sites[charu]  // It's affordable, and beyond the reach of any of these craters.
  plan.sites = List.filled_by(3, i => spots[i].site(i)) + [refuge]
  expect outcome_of(plan, flight.fly(plan, 1, 1)) == :safe
}
