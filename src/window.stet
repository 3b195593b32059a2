// Measures how late in a flight a diversion to another site would still have been accepted.
import ./briefing { Briefing }
import ./diversion
import ./flight { Flight }

pub data LastChance {
  altitude_m: F64,
  seconds_before_end: F64,
  // A second later there's still a path, but it would use the reserve.
  is_ended_by_fuel: Bool,
}

// Returns none if the site was never affordable. A site can become affordable again, as when a new
// phase gives the lander more time, so this looks at every second from the end backward.
pub fn last_chance(briefing: Briefing, flown: Flight, site: Int) -> LastChance? {
  var is_ended_by_fuel = false
  for sample in reverse flown.samples {
    match diversion.assess(briefing, sample.on_board, [site]) {
      :accepted(_) => return LastChance {
        altitude_m: sample.truth.state.altitude_m(),
        seconds_before_end: flown.ending.truth.seconds - sample.truth.seconds,
        is_ended_by_fuel,
      }
      :too_costly(_) => is_ended_by_fuel = true
      :no_path => is_ended_by_fuel = false
    }
  }

  none
}
