// The engine and its tank. All thrust comes from `Engine.burn`.
import ./mission { Lander, Throttle }
import ./moon

// Returns the nearest thrust that the engine can give.
pub fn limit_thrust(throttle: Throttle, wanted_n: F64) -> F64 {
  claim throttle.min_n <= result <= throttle.max_n
  claim if throttle.min_n <= wanted_n <= throttle.max_n { result == wanted_n }

  wanted_n.max_ignoring_nan(throttle.min_n).min_ignoring_nan(throttle.max_n)
}

// What the engine did in one tick. If the tank ran dry, it burned for only part of that tick.
pub data Burn { thrust_n: F64, speed_gained_m_s: F64 }

pub type Engine {
  pub readonly throttle: Throttle,
  pub readonly fuel_kg: F64,
  dry_kg: F64,
  exhaust_m_s: F64,
}
  claim @fuel_kg >= 0.0

// `efficiency` scales the specific impulse.
pub fn Engine.new(lander: Lander, efficiency: F64 = 1.0) -> Engine {
  Engine {
    throttle: lander.throttle,
    fuel_kg: lander.fuel_kg,
    dry_kg: lander.dry_kg,
    exhaust_m_s: lander.exhaust_m_s() * efficiency,
  }
}

// Burns for one tick. Returns none if the tank is empty.
pub fn Engine.burn(edit self, wanted_n: F64) -> Burn? {
  claim (result is none) == (old @fuel_kg == 0.0)
  claim if result is some(burn) { @throttle.min_n <= burn.thrust_n <= @throttle.max_n }
  claim @throttle == old @throttle

  if @fuel_kg == 0.0 { return none }
  thrust_n = limit_thrust(@throttle, wanted_n)
  needed_kg = thrust_n * moon.tick_s / @exhaust_m_s
  mass_before_kg = @dry_kg + @fuel_kg
  @fuel_kg = if needed_kg < @fuel_kg { @fuel_kg - needed_kg } else { 0.0 }
  Burn { thrust_n, speed_gained_m_s: @exhaust_m_s * (mass_before_kg / (@dry_kg + @fuel_kg)).ln() }
}
