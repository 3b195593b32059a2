import ./samples

test "a demand outside the throttle range gets the nearest end of it" {
  var engine = Engine.new(samples.example().lander)
  expect engine.burn(each(-5.0, 0.0, 799.0, F64.nan()))?.thrust_n == 800.0
  expect engine.burn(each(3401.0, F64.infinity()))?.thrust_n == 3400.0
  expect engine.burn(1234.0)?.thrust_n == 1234.0
}

test "emptying the tank gains what the rocket equation says, at any thrust" {
  var engine = Engine.new(samples.example().lander), gained_m_s = 0.0, ticks = 0
  thrust_n = each(800.0, 3400.0)
  while engine.burn(thrust_n) is some(burn) {
    gained_m_s += burn.speed_gained_m_s
    ticks += 1
  }

  expect gained_m_s.is_near(310.0 * 9.80665 * (1750.0 / 785.0).ln(), 1e-6)
  expect (F64(ticks) * moon.tick_s).is_near(965.0 * 310.0 * 9.80665 / thrust_n, moon.tick_s)
  expect engine.fuel_kg == 0.0
}

// The force is the mass times the acceleration, and the mass falls during the tick.
fn expect_true_thrust(lander: Lander, wanted_n: F64) {
  var engine = Engine.new(lander)
  burn = engine.burn(wanted_n) else panic("the tank is full")
  push_m_s2 = burn.speed_gained_m_s * 4.0
  expect 0.0 < push_m_s2 * (lander.dry_kg + engine.fuel_kg) <= burn.thrust_n * (1.0 + 1e-12)
  expect engine.fuel_kg == 0.0
    or push_m_s2 * (lander.dry_kg + lander.fuel_kg) >= burn.thrust_n * (1.0 - 1e-12)
}

test "any lander gains the speed that the reported thrust gives" (lander: Lander, wanted_n: F64) {
  expect_true_thrust(lander, wanted_n)
}

test "a thrust that's tiny beside the mass isn't rounded out of its range" {
  var lander = samples.example().lander
  lander.dry_kg = 1e7
  lander.specific_impulse_s = 10_000.0
  lander.throttle = Throttle { min_n: 0.001, max_n: each(0.001, 0.002) }
  expect_true_thrust(lander, 1.0)
}
