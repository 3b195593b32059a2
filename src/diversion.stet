// Decides whether the lander can afford to fly to another site.
//
// A diversion is one leg, which joins the plan again at a gate above the new site. A search
// proposes legs, and `assess` alone decides whether the fuel allows it.
import ./briefing { Briefing, Leg, Situation }
import ./forecast { fuel_at_touchdown_kg }
import ./guidance { Path }
import ./moon
import ./rehearsal

pub data Route { leg: Leg, fuel_left_kg: F64 }

pub type Answer =
  | accepted(Route)
  // The cheapest that was found, and whether a route that was forecast to be affordable failed its
  // rehearsal. If one did, more fuel may not help.
  | too_costly(Route, has_failed_rehearsal: Bool)
  // Every path would leave the throttle range, lean too far, pass below the floor, never come down
  // or fail its rehearsal.
  | no_path

// A leg is tried on time, and then later by longer and longer steps, up to an hour.
const delays_s = list_delays_s()

fn list_delays_s() -> List<Int> {
  var delays = List<Int>(), delay_s = 0
  while delay_s <= 3600 {
    delays.push(delay_s)
    delay_s += max(delay_s / 10, 1)
  }

  delays
}

fn delayed(leg: Leg, delay_s: Int) -> Leg {
  ticks = delay_s * moon.ticks_per_second
  Leg { ..leg, ticks_left: leg.ticks_left + ticks, delay_ticks: leg.delay_ticks + ticks }
}

// Returns the fuel that's left at the end of the leg, or none if it's too short to plan or can't
// be flown.
fn fuel_at_gate_kg(briefing: Briefing, now: Situation, leg: Leg) -> F64? {
  claim if result is not none {
    leg.seconds_left() >= 4.0
      and Path(now.estimate, briefing.gate(leg), leg.seconds_left()).lowest_altitude_m()
        >= briefing.diversion_floor_m
      and forecast.path_cost(
        briefing.lander,
        Path(now.estimate, briefing.gate(leg), leg.seconds_left()),
        now.gauge_kg,
      ).is_within_throttle
      and forecast.keeps_to_tilt(
        Path(now.estimate, briefing.gate(leg), leg.seconds_left()),
        briefing.phases[leg.phase].max_tilt_deg,
      )
  }

  if leg.seconds_left() < guidance.shortest_s { return none }
  forecast.fuel_after_leg_kg(briefing, now.estimate, now.gauge_kg, leg)
}

// The forecast, unless it's affordable and the lander has limits. Then a rehearsal decides.
fn predicted_fuel_kg(briefing: Briefing, now: Situation, leg: Leg) -> F64? {
  forecast_kg = try fuel_at_touchdown_kg(briefing, now.estimate, now.gauge_kg, leg)
  if briefing.has_limits() and forecast_kg >= briefing.lander.reserve_kg {
    rehearsal.fuel_left_kg(briefing, now, leg)
  } else {
    forecast_kg
  }
}

// Delays the leg by more and more, until it can be flown and more delay would only cost fuel.
fn cheapest_timing(briefing: Briefing, now: Situation, on_time: Leg) -> Leg? {
  claim if result is some(leg) {
    leg.site == on_time.site and fuel_at_gate_kg(briefing, now, leg) is not none
  }

  var best: (Leg, F64)? = none
  for delay_s in delays_s {
    leg = delayed(on_time, delay_s)
    left_kg = fuel_at_gate_kg(briefing, now, leg)
    if best is some((_, best_kg)) and not (left_kg is some(kg) and kg > best_kg) { break }
    if left_kg is some(kg) { best = (leg, kg) }
  }

  best?.0
}

// The timings that are worth predicting for a lander with limits. The cheapest may fail its
// rehearsal, or burn more in it than a slower one, so the delay goes on for as long as it saves
// fuel or the forecast can afford it.
fn timings_with_limits(briefing: Briefing, now: Situation, on_time: Leg) -> List<Leg> {
  claim every leg in result {
    leg.site == on_time.site and fuel_at_gate_kg(briefing, now, leg) is not none
  }

  var legs = List<Leg>(), previous_kg = -F64.infinity(), was_affordable = false
  for delay_s in delays_s {
    leg = delayed(on_time, delay_s)
    left_kg = fuel_at_gate_kg(briefing, now, leg) else continue
    if not (left_kg > previous_kg or was_affordable) { break }
    legs.push(leg)
    previous_kg = left_kg
    was_affordable = fuel_at_touchdown_kg(briefing, now.estimate, now.gauge_kg, leg) is some(kg)
      and kg >= briefing.lander.reserve_kg
  }

  legs
}

// The legs that would reach this phase's gate, or the next one's, on time. This phase's gate is on
// time when it was due without the current leg's delay, or now if that has passed. From the final
// descent, the lander has to go back up to the last gate.
fn legs_on_time(briefing: Briefing, current: Leg, site: Int) -> List<Leg> {
  last = briefing.phases.size - 1
  ticks_left = max(current.ticks_left - current.delay_ticks, 0)
  var legs: List<Leg> = [Leg { site, phase: min(current.phase, last), ticks_left }]
  if current.phase < last {
    next = briefing.leg(site, current.phase + 1)
    legs.push(Leg { ..next, ticks_left: ticks_left + next.ticks_left })
  }

  legs
}

// However much a leg was delayed, and however much of it has been flown, a diversion that replaces
// it is timed as if it had never been delayed.
pub proof fn an_abandoned_delay_never_binds(
  briefing: Briefing,
  on_time: Leg,
  delay_s: Size,
  flown: Size,  // ticks
  site: Int,
) {
  require on_time.ticks_left >= 0

  claim if delayed(on_time, delay_s) returns slow {
    legs_on_time(briefing, Leg { ..slow, ticks_left: slow.ticks_left - flown }, site)
      == legs_on_time(briefing, Leg { ..on_time, ticks_left: on_time.ticks_left - flown }, site)
  }
}

// Proposes the legs that are worth predicting, to each of these sites in turn.
fn propose(briefing: Briefing, now: Situation, sites: [Int]) -> List<Leg> {
  on_time = sites.flat_map(site => legs_on_time(briefing, now.leg, site))
  if briefing.has_limits() {
    on_time.flat_map(leg => timings_with_limits(briefing, now, leg))
  } else {
    on_time.filter_map(leg => cheapest_timing(briefing, now, leg))
  }
}

data Prediction { leg: Leg, fuel_left_kg: F64? }

// A leg that has a forecast can lose its prediction only in a rehearsal.
fn Prediction.has_failed_rehearsal(self, briefing: Briefing, now: Situation) -> Bool {
  @fuel_left_kg is none
    and fuel_at_touchdown_kg(briefing, now.estimate, now.gauge_kg, @leg) is not none
}

// Answers with the route that leaves the most fuel. The first site wins a tie.
pub fn assess(briefing: Briefing, now: Situation, sites: [Int]) -> Answer {
  // A diversion is accepted only if its predicted fuel leaves the reserve intact.
  claim if result is :accepted(route) {
    predicted_fuel_kg(briefing, now, route.leg) == route.fuel_left_kg
      and route.fuel_left_kg >= briefing.lander.reserve_kg
  }

  // With no limits, that's the forecast. With any, the forecast has to leave the reserve too, and
  // the route has passed a rehearsal, which gives its fuel.
  spec is_unlimited = briefing.lander.max_turn_deg_s is none
    and briefing.lander.max_touchdown_tilt_deg is none
    and every phase in briefing.phases { phase.max_tilt_deg is none }
  claim if result is :accepted(route) {
    fuel_at_touchdown_kg(briefing, now.estimate, now.gauge_kg, route.leg) is some(forecast_kg)
      and forecast_kg >= briefing.lander.reserve_kg
      and if is_unlimited {
        forecast_kg == route.fuel_left_kg
      } else {
        rehearsal.fuel_left_kg(briefing, now, route.leg) == route.fuel_left_kg
      }
  }

  // It only goes where it was asked to, and never by a leg that can't be flown.
  claim if result is :accepted(route) {
    sites.has(route.leg.site) and fuel_at_gate_kg(briefing, now, route.leg) is not none
  }

  // A route is offered, at any price, only if it has a forecast. It has none unless its leg and
  // every phase after it keep to the floor, the throttle range and their tilt limits.
  claim if result is :accepted(route) | :too_costly(route, _) {
    fuel_at_touchdown_kg(briefing, now.estimate, now.gauge_kg, route.leg) is not none
  }

  claim if result is :too_costly(route, _) {
    not (route.fuel_left_kg >= briefing.lander.reserve_kg)
  }

  // The rehearsals are blamed just when a leg that was tried was affordable, and failed its own.
  claim if result is :too_costly(_, has_failed_rehearsal) {
    has_failed_rehearsal
      == (not is_unlimited and any leg in propose(briefing, now, sites) {
        fuel_at_touchdown_kg(briefing, now.estimate, now.gauge_kg, leg) is some(forecast_kg)
          and forecast_kg >= briefing.lander.reserve_kg
          and rehearsal.fuel_left_kg(briefing, now, leg) is none
      })
  }

  tried = propose(briefing, now, sites)
    .map(leg => Prediction { leg, fuel_left_kg: predicted_fuel_kg(briefing, now, leg) })
  best = tried.min_by(it => if it.fuel_left_kg is some(kg) { -kg } else { F64.infinity() })
    else return :no_path
  fuel_left_kg = best.fuel_left_kg else return :no_path
  route = Route { leg: best.leg, fuel_left_kg }
  if route.fuel_left_kg >= briefing.lander.reserve_kg {
    :accepted(route)
  } else {
    :too_costly(
      route,
      briefing.has_limits() and tried.any(it => it.has_failed_rehearsal(briefing, now)),
    )
  }
}

// Takes the preferred site if it's one of these, and a diversion there is accepted. Otherwise the
// preference counts for nothing, so that it can't keep the lander over a hazard.
pub fn choose(briefing: Briefing, now: Situation, sites: [Int]) -> Answer {
  claim if briefing.preferred_site is some(site)
      and sites.has(site)
      and assess(briefing, now, [site]) is :accepted(_) {
    identical(result, assess(briefing, now, [site]))
  } else {
    identical(result, assess(briefing, now, sites))
  }

  // A preference never costs the lander an escape that it has at this moment.
  claim if assess(briefing, now, sites) is :accepted(_) { result is :accepted(_) }

  if briefing.preferred_site is some(site) and sites.has(site) {
    answer = assess(briefing, now, [site])
    if answer is :accepted(_) { return answer }
  }

  assess(briefing, now, sites)
}
