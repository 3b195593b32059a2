// Predicts the fuel that the rest of a flight will take, from what's known on board.
import vectors { vec3 }
import ./attitude
import ./briefing { Briefing, Leg }
import ./engine
import ./guidance { Path }
import ./mission { Lander, Tilt }
import ./moon { State }

const slices = 16  // for each path

pub data Cost {
  fuel_left_kg: F64,  // This is negative by the shortfall, if there isn't enough.
  is_within_throttle: Bool,
}

fn mass_kg(lander: Lander, fuel_kg: F64) -> F64 { lander.dry_kg + max(fuel_kg, 0.0) }

// The fuel that's burned to keep up this acceleration. The engine can't burn less than it does at
// its lowest throttle.
fn burned_kg(lander: Lander, fuel_kg: F64, push_m_s2: F64, seconds: F64) -> F64 {
  wanted_kg = -mass_kg(lander, fuel_kg) * (-push_m_s2 * seconds / lander.exhaust_m_s()).expm1()
  max(wanted_kg, lander.throttle.min_n * seconds / lander.exhaust_m_s())
}

fn can_push(lander: Lander, fuel_kg: F64, push_m_s2: F64) -> Bool {
  lander.throttle.min_n <= push_m_s2 * mass_kg(lander, fuel_kg) <= lander.throttle.max_n
}

// Looks at the same moments as the check on the throttle: both ends, and the middle of each slice.
pub fn keeps_to_tilt(path: Path, max_tilt_deg: Tilt?) -> Bool {
  limit_deg = max_tilt_deg else return true
  cone = attitude.Cone(limit_deg)
  if not (cone.has(path.push_at(0.0)) and cone.has(path.push_at(path.seconds))) { return false }
  slice_s = path.seconds / F64(slices)
  for slice in 0..slices {
    if not cone.has(path.push_at((F64(slice) + 0.5) * slice_s)) { return false }
  }

  true
}

pub fn path_cost(lander: Lander, path: Path, fuel_kg: F64) -> Cost {
  slice_s = path.seconds / F64(slices)
  var left_kg = fuel_kg, is_within_throttle = can_push(lander, fuel_kg, path.push_at(0.0).length())
  for slice in 0..slices {
    push_m_s2 = path.push_at((F64(slice) + 0.5) * slice_s).length()
    used_kg = burned_kg(lander, left_kg, push_m_s2, slice_s)
    if not can_push(lander, left_kg - used_kg / 2.0, push_m_s2) { is_within_throttle = false }
    left_kg -= used_kg
  }

  if not can_push(lander, left_kg, path.push_at(path.seconds).length()) {
    is_within_throttle = false
  }

  Cost { fuel_left_kg: left_kg, is_within_throttle }
}

// The fuel that's left after flying a leg by this path. Returns none if it would pass below the
// floor, or leave the throttle range or the leg's tilt limit.
pub fn fuel_after_leg_kg(briefing: Briefing, leg: Leg, path: Path, fuel_kg: F64) -> F64? {
  if not (path.lowest_altitude_m() >= briefing.diversion_floor_m) { return none }

  // Most paths that are too quick fail at once, so this saves following them.
  if not can_push(briefing.lander, fuel_kg, path.push_at(0.0).length()) { return none }
  if not keeps_to_tilt(path, briefing.max_tilt_deg(leg)) { return none }
  cost = path_cost(briefing.lander, path, fuel_kg)
  if cost.is_within_throttle { cost.fuel_left_kg } else { none }
}

// A lander that's directly above its site.
data Descent { altitude_m: F64, sink_m_s: F64, fuel_kg: F64 }

fn gravity_m_s2(altitude_m: F64) -> F64 {
  -State {
    position: vec3(0.0, 0.0, altitude_m),
    velocity: vec3(0.0, 0.0, 0.0),
  }.free_acceleration().z
}

// The fuel that's left on the ground, if the lander is near to its sink rate and can keep to it.
fn after_steady_descent_kg(briefing: Briefing, now: Descent, gravity: F64) -> F64? {
  excess_m_s = now.sink_m_s - briefing.final_descent_m_s
  if excess_m_s.abs() > 0.02 * briefing.final_descent_m_s { return none }

  // While it settles to its sink rate, a slow lander falls behind and a fast one gets ahead. A very
  // low one lands before it has settled, so no more than half of the height is counted as gained.
  gained_m = min(excess_m_s * guidance.settling_s, now.altitude_m / 2.0)
  seconds = (now.altitude_m - gained_m) / briefing.final_descent_m_s
  lander = briefing.lander
  left_kg = now.fuel_kg - burned_kg(lander, now.fuel_kg, gravity + excess_m_s / seconds, seconds)
  if can_push(lander, now.fuel_kg, gravity) and can_push(lander, left_kg, gravity) {
    left_kg
  } else {
    none
  }
}

// A descent that has neither landed nor become steady in this long is taken never to land.
const longest_unsteady_s = 600

// This is above zero, since a lander that would only just graze the ground could as well miss it.
const stalled_m_s = 0.2

// Follows guidance a tick at a time, until the rest is a steady sink that the throttle allows.
// Returns none if the lander won't come down.
fn after_final_descent_kg(briefing: Briefing, top: Descent) -> F64? {
  lander = briefing.lander
  gravity = gravity_m_s2(top.altitude_m / 2.0)
  kg_per_newton = moon.tick_s / lander.exhaust_m_s()  // in a tick
  var now = top
  for _ in 0..longest_unsteady_s * moon.ticks_per_second {
    if after_steady_descent_kg(briefing, now, gravity) is some(left_kg) { return left_kg }

    // The engine can't be switched off, so once its lowest throttle has stopped the lander, it goes
    // on lifting it until the tank is empty.
    now_kg = mass_kg(lander, now.fuel_kg)
    if now.sink_m_s < stalled_m_s and gravity * now_kg < lander.throttle.min_n { return none }

    wanted_m_s2 = gravity + (now.sink_m_s - briefing.final_descent_m_s) * guidance.settling_gain
    thrust_n = engine.limit_thrust(lander.throttle, wanted_m_s2.abs() * now_kg)
    used_kg = thrust_n * kg_per_newton
    push_m_s2 = thrust_n.copysign(wanted_m_s2) / mass_kg(lander, now.fuel_kg - used_kg / 2.0)
    sink_m_s = now.sink_m_s + (gravity - push_m_s2) * moon.tick_s
    drop_m = (now.sink_m_s + sink_m_s) / 2.0 * moon.tick_s
    if drop_m >= now.altitude_m { return now.fuel_kg - used_kg * now.altitude_m / drop_m }
    now = Descent { altitude_m: now.altitude_m - drop_m, sink_m_s, fuel_kg: now.fuel_kg - used_kg }
  }

  none
}

// The fuel that will be left at touchdown, after flying `leg` and every phase that follows it.
// Returns none if one of those would pass below the floor, or leave the throttle range or its tilt
// limit, or if there will be no touchdown while the engine burns.
pub fn fuel_at_touchdown_kg(briefing: Briefing, estimate: State, fuel_kg: F64, leg: Leg) -> F64? {
  // No fuel is promised unless a path for each phase has passed the check on the throttle range.
  claim if result is not none {
    path_cost.calls.size >= briefing.phases.size - leg.phase
      and every path_cost returned cost { cost.is_within_throttle }
  }

  // Each is checked for this lander, with the fuel that's predicted to be left by then.
  claim before path_cost(lander, _, start_kg) {
    identical(lander, briefing.lander)
      and identical(start_kg, path_cost.calls.last()?.result?.fuel_left_kg else fuel_kg)
  }

  // The same path has passed the check on its own phase's tilt limit.
  claim before path_cost(_, costed, _) {
    last keeps_to_tilt(checked, limit_deg) returned true
      and identical(checked, costed)
      and briefing.phases.get(leg.phase + path_cost.calls.size) is some(its)
      and identical(limit_deg, its.max_tilt_deg)
  }

  // And it keeps to the floor.
  claim before path_cost(_, costed, _) { costed.lowest_altitude_m() >= briefing.diversion_floor_m }

  var state = estimate, left_kg = fuel_kg
  for phase in leg.phase..briefing.phases.size {
    invariant path_cost.calls.size == phase - leg.phase

    next = if phase == leg.phase { leg } else { briefing.leg(leg.site, phase) }
    gate = briefing.gate(next)
    left_kg = try fuel_after_leg_kg(briefing, next, Path(state, gate, next.seconds_left()), left_kg)
    state = gate
  }

  top = Descent { altitude_m: state.altitude_m(), sink_m_s: state.sink_m_s(), fuel_kg: left_kg }
  after_final_descent_kg(briefing, top)
}
