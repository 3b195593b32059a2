// Measures how late in a flight a diversion to another site would still have been accepted.
import ./briefing { Briefing }
import ./diversion
import ./flight { Flight }

pub data LastChance {
  altitude_m: F64,
  seconds_before_end: F64,
  // A second later it's refused for want of fuel, and not for want of a path.
  is_ended_by_fuel: Bool,
}

// Returns none if the site was never affordable. A site can become affordable again, as when a new
// phase gives the lander more time, so this looks at every second from the end backward.
pub fn last_chance(briefing: Briefing, flown: Flight, site: Int) -> LastChance? {
  // A last chance is a moment of this flight at which the diversion would have been accepted.
  claim if result is some(chance) {
    any sample in flown.samples {
      diversion.assess(briefing, sample.on_board, [site]) is :accepted(_)
        and sample.truth.seconds != 0.0
        and identical(chance.altitude_m, sample.truth.state.position.z)
        and identical(chance.seconds_before_end, flown.ending.truth.seconds - sample.truth.seconds)
    }
  }

  var is_ended_by_fuel = false
  for sample in reverse flown.samples {
    // The pilot can't divert at the very start, when it has yet to read its camera or its gauge.
    if sample.truth.seconds == 0.0 { break }

    // No search is needed once the reserve is being spent, which may be for hours of a failed
    // flight.
    if sample.on_board.gauge_kg < briefing.lander.reserve_kg {
      is_ended_by_fuel = true
      continue
    }

    match diversion.assess(briefing, sample.on_board, [site]) {
      :accepted(_) => return LastChance {
        altitude_m: sample.truth.state.altitude_m(),
        seconds_before_end: flown.ending.truth.seconds - sample.truth.seconds,
        is_ended_by_fuel,
      }
      :too_costly(_, _) => is_ended_by_fuel = true
      :no_path => is_ended_by_fuel = false
    }
  }

  none
}
