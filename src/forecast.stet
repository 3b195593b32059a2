// Predicts the fuel that the rest of a flight will take, from what's known on board.
import ./briefing { Briefing, Leg }
import ./guidance { Path }
import ./mission { Lander }
import ./moon { State }

const slices = 16  // for each path

pub data Cost {
  fuel_left_kg: F64,  // This is negative by the shortfall, if there isn't enough.
  is_within_throttle: Bool,
}

fn mass_kg(lander: Lander, fuel_kg: F64) -> F64 { lander.dry_kg + max(fuel_kg, 0.0) }

// The fuel that's burned to keep up this acceleration. The engine can't burn less than it does at
// its lowest throttle.
fn burned_kg(lander: Lander, fuel_kg: F64, push_m_s2: F64, seconds: F64) -> F64 {
  wanted_kg = -mass_kg(lander, fuel_kg) * (-push_m_s2 * seconds / lander.exhaust_m_s()).expm1()
  max(wanted_kg, lander.throttle.min_n * seconds / lander.exhaust_m_s())
}

pub fn can_push(lander: Lander, fuel_kg: F64, push_m_s2: F64) -> Bool {
  lander.throttle.min_n <= push_m_s2 * mass_kg(lander, fuel_kg) <= lander.throttle.max_n
}

pub fn path_cost(lander: Lander, path: Path, fuel_kg: F64) -> Cost {
  slice_s = path.seconds / F64(slices)
  var left_kg = fuel_kg, is_within_throttle = can_push(lander, fuel_kg, path.push_at(0.0).length())
  for slice in 0..slices {
    push_m_s2 = path.push_at((F64(slice) + 0.5) * slice_s).length()
    used_kg = burned_kg(lander, left_kg, push_m_s2, slice_s)
    if not can_push(lander, left_kg - used_kg / 2.0, push_m_s2) { is_within_throttle = false }
    left_kg -= used_kg
  }

  if not can_push(lander, left_kg, path.push_at(path.seconds).length()) {
    is_within_throttle = false
  }

  Cost { fuel_left_kg: left_kg, is_within_throttle }
}

fn after_final_descent_kg(briefing: Briefing, top: State, fuel_kg: F64) -> F64 {
  // While it settles to its sink rate, a slow lander falls behind and a fast one gets ahead. A very
  // fast one lands before it has settled, so no more than half of the height is counted as gained.
  excess_m_s = top.sink_m_s() - briefing.final_descent_m_s
  gained_m = min(excess_m_s * guidance.settling_s, top.altitude_m() / 2.0)
  seconds = (top.altitude_m() - gained_m) / briefing.final_descent_m_s
  push_m_s2 = top.free_acceleration().length() + excess_m_s / seconds
  fuel_kg - burned_kg(briefing.lander, fuel_kg, push_m_s2, seconds)
}

// The fuel that will be left at touchdown, after flying `leg` and every phase that follows it.
pub fn fuel_at_touchdown_kg(briefing: Briefing, estimate: State, fuel_kg: F64, leg: Leg) -> F64 {
  var state = estimate, left_kg = fuel_kg
  for phase in leg.phase..briefing.phases.size {
    next = if phase == leg.phase { leg } else { briefing.leg(leg.site, phase) }
    gate = briefing.gate(next)
    left_kg =
      path_cost(briefing.lander, Path(state, gate, next.seconds_left()), left_kg).fuel_left_kg
    state = gate
  }

  after_final_descent_kg(briefing, state, left_kg)
}
