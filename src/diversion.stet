// Decides whether the lander can afford to fly to another site.
//
// A diversion is one leg, which joins the plan again at a gate above the new site. A search
// proposes legs, and `assess` alone decides whether the fuel allows it.
import ./briefing { Briefing, Leg, Situation }
import ./forecast { fuel_at_touchdown_kg }
import ./guidance { Path }
import ./moon { State }
import ./rehearsal

pub data Route { leg: Leg, fuel_left_kg: F64 }

// Why no affordable route was found. If one that was forecast to be affordable failed its
// rehearsal, more fuel may not help.
pub type Cause = fuel_alone | failed_rehearsals

pub type Answer =
  | accepted(Route)
  | too_costly(cheapest: Route, Cause)
  // Every path would leave the throttle range, lean too far, pass below the floor, never come down
  // or fail its rehearsal.
  | no_path

// A leg is tried on time, and then later by longer and longer steps, up to an hour.
const delays_s = list_delays_s()

fn list_delays_s() -> List<Int> {
  var delays = List<Int>(), delay_s = 0
  while delay_s <= 3600 {
    delays.push(delay_s)
    delay_s += max(delay_s / 10, 1)
  }

  delays
}

fn delayed(leg: Leg, delay_s: Int) -> Leg {
  ticks = delay_s * moon.ticks_per_second
  Leg { ..leg, ticks_left: leg.ticks_left + ticks, delay_ticks: leg.delay_ticks + ticks }
}

// Returns the fuel that's left at the end of the leg, or none if it's too short to plan or can't
// be flown.
fn fuel_at_gate_kg(briefing: Briefing, now: Situation, leg: Leg, gate: State) -> F64? {
  proved require briefing.gate(leg) returns _, identical(gate, briefing.gate(leg))

  claim if result is not none {
    leg.seconds_left() >= 4.0
      and Path(now.estimate, gate, leg.seconds_left()).lowest_altitude_m()
        >= briefing.diversion_floor_m
      and forecast.path_cost(
        briefing.lander,
        Path(now.estimate, gate, leg.seconds_left()),
        now.gauge_kg,
      ).is_within_throttle
      and forecast.keeps_to_tilt(
        Path(now.estimate, gate, leg.seconds_left()),
        briefing.phases[leg.phase].max_tilt_deg,
      )
  }

  if leg.seconds_left() < guidance.shortest_s { return none }
  path = Path(now.estimate, gate, leg.seconds_left())
  forecast.fuel_after_leg_kg(briefing, leg, path, now.gauge_kg)
}

// A leg that can be flown, and the fuel that's left at its gate.
data Timing { leg: Leg, gate_kg: F64 }

// Delays a leg by more and more, and returns the timings that can be flown. Once it has one, it
// asks `goes_on` at each delay, with the latest timing and what `fuel_at_gate_kg` says of this one.
fn walk_delays(
  briefing: Briefing,
  now: Situation,
  on_time: Leg,
  goes_on: fn(Timing, F64?) -> Bool,
) -> List<Timing> {
  claim every timing in result {
    timing.leg.site == on_time.site
      and fuel_at_gate_kg(briefing, now, timing.leg, briefing.gate(timing.leg)) is not none
  }

  gate = briefing.gate(on_time)  // A delay doesn't move it, and it's slow to work out.
  var timings = List<Timing>()
  for delay_s in delays_s {
    leg = delayed(on_time, delay_s)
    left_kg = fuel_at_gate_kg(briefing, now, leg, gate)
    if timings.last() is some(latest) and not goes_on(latest, left_kg) { break }
    if left_kg is some(gate_kg) { timings.push(Timing { leg, gate_kg }) }
  }

  timings
}

// How the rest of the flight would go. A route that lands may still be too costly.
type Prediction = lands(fuel_left_kg: F64) | no_forecast | failed_rehearsal

fn Prediction.is_affordable(self, briefing: Briefing) -> Bool {
  self is :lands(fuel_left_kg) and fuel_left_kg >= briefing.lander.reserve_kg
}

fn by_forecast(briefing: Briefing, now: Situation, leg: Leg) -> Prediction {
  fuel_left_kg =
    fuel_at_touchdown_kg(briefing, now.estimate, now.gauge_kg, leg) else return :no_forecast
  :lands(fuel_left_kg)
}

// Only a route that the forecast can afford is worth rehearsing.
fn by_rehearsal(briefing: Briefing, now: Situation, leg: Leg) -> Prediction {
  unrehearsed = by_forecast(briefing, now, leg)
  if not unrehearsed.is_affordable(briefing) { return unrehearsed }
  fuel_left_kg = rehearsal.fuel_left_kg(briefing, now, leg) else return :failed_rehearsal
  :lands(fuel_left_kg)
}

// A leg that the search has tried.
data Candidate { leg: Leg, prediction: Prediction }

fn Candidate.route(self) -> Route? {
  if @prediction is :lands(fuel_left_kg) { Route { leg: @leg, fuel_left_kg } } else { none }
}

// Its leg can be flown, and was predicted in the way that this lander calls for.
spec fn Candidate.is_sound(self, briefing: Briefing, now: Situation) -> Bool {
  fuel_at_gate_kg(briefing, now, @leg, briefing.gate(@leg)) is not none
    and if briefing.has_limits() {
      by_rehearsal(briefing, now, @leg) returns _
        and identical(@prediction, by_rehearsal(briefing, now, @leg))
    } else {
      by_forecast(briefing, now, @leg) returns _
        and identical(@prediction, by_forecast(briefing, now, @leg))
    }
}

// Predicts each timing of this leg that could be the best.
fn try_timings(briefing: Briefing, now: Situation, on_time: Leg) -> List<Candidate> {
  claim every tried in result {
    tried.leg.site == on_time.site and tried.is_sound(briefing, now)
  }

  if briefing.has_limits() {
    // The cheapest timing may fail its rehearsal, or burn more in it than a slower one. So the
    // delay goes on for as long as it saves fuel or the forecast can afford it.
    timings = walk_delays(briefing, now, on_time, (latest, next_kg) => {
      kg = next_kg else return true
      kg > latest.gate_kg or by_forecast(briefing, now, latest.leg).is_affordable(briefing)
    })

    timings.map(it => Candidate { leg: it.leg, prediction: by_rehearsal(briefing, now, it.leg) })
  } else {
    // The delay goes on only while it saves fuel, so the last timing is the cheapest.
    timings = walk_delays(briefing, now, on_time, (latest, next_kg) => {
      kg = next_kg else return false
      kg > latest.gate_kg
    })

    leg = timings.last()?.leg else return []
    [Candidate { leg, prediction: by_forecast(briefing, now, leg) }]
  }
}

// The legs that would reach this phase's gate, or the next one's, on time. This phase's gate is on
// time when it was due without the current leg's delay, or now if that has passed. From the final
// descent, the lander has to go back up to the last gate.
fn legs_on_time(briefing: Briefing, current: Leg, site: Int) -> List<Leg> {
  phase = briefing.listed_phase(current)
  ticks_left = max(current.ticks_left - current.delay_ticks, 0)
  var legs: List<Leg> = [Leg { site, phase, ticks_left }]
  next = briefing.leg(site, phase + 1)
  if not briefing.is_final(next) {
    legs.push(Leg { ..next, ticks_left: ticks_left + next.ticks_left })
  }

  legs
}

// However much a leg was delayed, and however much of it has been flown, a diversion that replaces
// it is timed as if it had never been delayed.
pub proof fn an_abandoned_delay_never_binds(
  briefing: Briefing,
  on_time: Leg,
  delay_s: Size,
  flown: Size,  // ticks
  site: Int,
) {
  require on_time.ticks_left >= 0

  claim if delayed(on_time, delay_s) returns slow {
    legs_on_time(briefing, Leg { ..slow, ticks_left: slow.ticks_left - flown }, site)
      == legs_on_time(briefing, Leg { ..on_time, ticks_left: on_time.ticks_left - flown }, site)
  }
}

// The candidates for each of these sites in turn.
fn propose(briefing: Briefing, now: Situation, sites: [Int]) -> List<Candidate> {
  claim every tried in result { sites.has(tried.leg.site) and tried.is_sound(briefing, now) }

  sites
    .flat_map(site => legs_on_time(briefing, now.leg, site))
    .flat_map(on_time => try_timings(briefing, now, on_time))
}

// Answers with the route that leaves the most fuel. The first site wins a tie.
pub fn assess(briefing: Briefing, now: Situation, sites: [Int]) -> Answer {
  spec is_unlimited = briefing.lander.max_turn_deg_s is none
    and briefing.lander.max_touchdown_tilt_deg is none
    and every phase in briefing.phases { phase.max_tilt_deg is none }

  // A route is accepted just when its predicted fuel leaves the reserve intact.
  claim if result is :accepted(route) | :too_costly(route, _) {
    (result is :accepted(_)) == (route.fuel_left_kg >= briefing.lander.reserve_kg)
  }

  // A route is offered, at any price, only if it has a forecast. It has none unless its leg and
  // every phase after it keep to the floor, the throttle range and their tilt limits. An accepted
  // route's forecast leaves the reserve too. That's its predicted fuel if there are no limits, and
  // with any, the route has passed a rehearsal, which gives its fuel.
  claim if result is :accepted(route) | :too_costly(route, _) {
    fuel_at_touchdown_kg(briefing, now.estimate, now.gauge_kg, route.leg) is some(forecast_kg)
      and if result is :accepted(_) {
        forecast_kg >= briefing.lander.reserve_kg
          and if is_unlimited {
            forecast_kg == route.fuel_left_kg
          } else {
            rehearsal.fuel_left_kg(briefing, now, route.leg) == route.fuel_left_kg
          }
      }
  }

  // It only goes where it was asked to, and never by a leg that can't be flown.
  claim if result is :accepted(route) {
    sites.has(route.leg.site)
      and fuel_at_gate_kg(briefing, now, route.leg, briefing.gate(route.leg)) is not none
  }

  // The rehearsals are blamed just when a leg that was tried was affordable, and failed its own.
  claim if result is :too_costly(_, cause) {
    (cause == :failed_rehearsals)
      == (not is_unlimited and any tried in propose(briefing, now, sites) {
        fuel_at_touchdown_kg(briefing, now.estimate, now.gauge_kg, tried.leg) is some(forecast_kg)
          and forecast_kg >= briefing.lander.reserve_kg
          and rehearsal.fuel_left_kg(briefing, now, tried.leg) is none
      })
  }

  candidates = propose(briefing, now, sites)
  best = candidates.filter_map(it => it.route()).min_by(route => -route.fuel_left_kg)
    else return :no_path
  prove Candidate { leg: best.leg, prediction: :lands(best.fuel_left_kg) }.is_sound(briefing, now)
  if best.fuel_left_kg >= briefing.lander.reserve_kg {
    :accepted(best)
  } else if candidates.any(it => it.prediction is :failed_rehearsal) {
    :too_costly(best, :failed_rehearsals)
  } else {
    :too_costly(best, :fuel_alone)
  }
}

// Takes the preferred site if it's one of these, and a diversion there is accepted. Otherwise the
// preference counts for nothing, so that it can't keep the lander over a hazard.
pub fn choose(briefing: Briefing, now: Situation, sites: [Int]) -> Answer {
  claim if briefing.preferred_site is some(site)
      and sites.has(site)
      and assess(briefing, now, [site]) is :accepted(_) {
    identical(result, assess(briefing, now, [site]))
  } else {
    identical(result, assess(briefing, now, sites))
  }

  // A preference never costs the lander an escape that it has at this moment.
  claim if assess(briefing, now, sites) is :accepted(_) { result is :accepted(_) }

  if briefing.preferred_site is some(site) and sites.has(site) {
    answer = assess(briefing, now, [site])
    if answer is :accepted(_) { return answer }
  }

  assess(briefing, now, sites)
}
