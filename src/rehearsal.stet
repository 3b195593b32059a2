// Flies a diversion ahead on board, with no errors or hazards, to see how it would end.
//
// A forecast takes the lander to follow its paths exactly, which one with limits can't.
import ./attitude
import ./briefing { Briefing, Leg, Situation }
import ./engine { Rocket }
import ./helm { Helm }
import ./moon { State }
import ./snapshot { Snapshot, contact }

data Arrival { state: State, fuel_kg: F64, tilt_deg: F64 }

// Returns none if the lander would pass below the floor before its final descent, or be given up.
fn fly_ahead(briefing: Briefing, start: Situation, leg: Leg) -> Arrival? {
  (dry_kg, exhaust_m_s) = (briefing.lander.dry_kg, briefing.lander.exhaust_m_s())
  var helm = Helm(leg, start.direction), now = Snapshot(start.ticks, start.estimate, start.gauge_kg)
  for tick in start.ticks..briefing.tick_limit() {
    if now.state.has_left_corridor() { return none }
    command = helm.steer(briefing, now.state, now.fuel_kg)
    burn = Rocket { dry_kg, fuel_kg: now.fuel_kg, exhaust_m_s }.burn_at(command.thrust_n)

    // This rounds just as the world does, since a slow turn can magnify the least difference.
    push = command.direction.normalize_or_zero() * (burn.speed_gained_m_s / moon.tick_s)
    next = Snapshot(tick + 1, now.state.after_tick(push), burn.fuel_left_kg)
    altitude_m = next.state.altitude_m()
    if not (briefing.is_final(helm.leg) or altitude_m >= briefing.diversion_floor_m) { return none }
    if altitude_m <= 0.0 {
      Snapshot { state, fuel_kg, .. } = contact(now, next)
      return Arrival { state, fuel_kg, tilt_deg: attitude.tilt_deg(command.direction) }
    }

    now = next
    helm.count_tick(briefing)
  }

  none
}

// The fuel that's left at touchdown, or none if the rehearsal fails. Half of the limits on ground
// speed and tilt are kept back for the errors.
pub fn fuel_left_kg(briefing: Briefing, now: Situation, leg: Leg) -> F64? {
  claim if result is some(kg) {
    fly_ahead(briefing, now, leg) is some(end)
      and identical(kg, end.fuel_kg)
      and moon.ground_offset(briefing.sites[leg.site].center, end.state.position).length()
        <= briefing.sites[leg.site].radius_m
      and -end.state.velocity.z <= briefing.lander.max_sink_m_s
      and end.state.velocity.xy().length() <= briefing.lander.max_ground_speed_m_s / 2.0
      and if briefing.lander.max_touchdown_tilt_deg is some(most_deg) {
        end.tilt_deg <= most_deg / 2.0
      }
  }

  arrival = try fly_ahead(briefing, now, leg)
  (lander, site) = (briefing.lander, briefing.sites[leg.site])
  is_inside = moon.ground_offset(site.center, arrival.state.position).length() <= site.radius_m
  is_soft = arrival.state.sink_m_s() <= lander.max_sink_m_s
    and arrival.state.ground_speed_m_s() <= lander.max_ground_speed_m_s / 2.0
  is_upright = if lander.max_touchdown_tilt_deg is some(limit_deg) {
    arrival.tilt_deg <= limit_deg / 2.0
  } else {
    true
  }

  if is_inside and is_soft and is_upright { arrival.fuel_kg } else { none }
}
