// The engine and its tank. All thrust comes from `Engine.burn`.
import ./mission { Lander, Throttle }
import ./moon

// Returns the nearest thrust that the engine can give.
pub fn limit_thrust(throttle: Throttle, wanted_n: F64) -> F64 {
  claim throttle.min_n <= result <= throttle.max_n
  claim if throttle.min_n <= wanted_n <= throttle.max_n { result == wanted_n }

  wanted_n.max_ignoring_nan(throttle.min_n).min_ignoring_nan(throttle.max_n)
}

// What an engine does in one tick. If the tank runs dry, it burns for only part of that tick.
pub data Burn { thrust_n: F64, fuel_left_kg: F64, speed_gained_m_s: F64 }

// What the rocket equation needs to know of a lander, whether it's true or only believed on board.
pub data Rocket { dry_kg: F64, fuel_kg: F64, exhaust_m_s: F64 }

pub fn Rocket.burn_at(self, thrust_n: F64) -> Burn {
  burned_kg = (thrust_n * moon.tick_s / @exhaust_m_s).min_ignoring_nan(@fuel_kg)
  fuel_left_kg = @fuel_kg - burned_kg

  // The ratio of the two masses is so near to 1 that rounding it would change the thrust.
  speed_gained_m_s = @exhaust_m_s * (burned_kg / (@dry_kg + fuel_left_kg)).log1p()
  Burn { thrust_n, fuel_left_kg, speed_gained_m_s }
}

pub type Engine {
  pub readonly throttle: Throttle,
  pub readonly fuel_kg: F64,
  pub readonly dry_kg: F64,
  pub readonly exhaust_m_s: F64,
}
  claim 0.0 <= @fuel_kg <= 1e7 and @exhaust_m_s > 0.0
  // Only the fuel ever changes, and it never rises.
  claim every method {
    @fuel_kg <= old @fuel_kg and identical(self, Engine { ..old self, fuel_kg: @fuel_kg })
  }

// `efficiency` scales the specific impulse.
pub fn Engine.new(lander: Lander, efficiency: F64 = 1.0) -> Engine {
  require efficiency > 0.0

  claim result.throttle == lander.throttle
  claim result.fuel_kg == lander.fuel_kg and result.dry_kg == lander.dry_kg

  Engine {
    throttle: lander.throttle,
    fuel_kg: lander.fuel_kg,
    dry_kg: lander.dry_kg,
    exhaust_m_s: lander.exhaust_m_s() * efficiency,
  }
}

// The fuel that a tick at this thrust takes, which is never more than the tank holds.
pub spec fn Engine.price_kg(self, thrust_n: F64) -> F64 {
  (thrust_n * moon.tick_s / @exhaust_m_s).min_ignoring_nan(@fuel_kg)
}

// The rocket equation, for that fuel.
pub spec fn Engine.gain_m_s(self, thrust_n: F64) -> F64 {
  @exhaust_m_s * (@price_kg(thrust_n) / (@dry_kg + (@fuel_kg - @price_kg(thrust_n)))).log1p()
}

// Burns for one tick. Returns none if the tank is empty.
pub fn Engine.burn(edit self, wanted_n: F64) -> Burn? {
  claim (result is none) == (old @fuel_kg == 0.0)
  claim if result is some(burn) { @throttle.min_n <= burn.thrust_n <= @throttle.max_n }

  // The fuel that's spent and the speed that's gained are those of the thrust that's reported.
  claim if result is some(burn) {
    identical(@fuel_kg, old @fuel_kg - (old self).price_kg(burn.thrust_n))
      and identical(burn.speed_gained_m_s, (old self).gain_m_s(burn.thrust_n))
  }

  if @fuel_kg == 0.0 { return none }
  rocket = Rocket { dry_kg: @dry_kg, fuel_kg: @fuel_kg, exhaust_m_s: @exhaust_m_s }
  burn = rocket.burn_at(limit_thrust(@throttle, wanted_n))
  @fuel_kg = burn.fuel_left_kg
  burn
}
