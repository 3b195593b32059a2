import ./samples

test "a demand outside the throttle range gets the nearest end of it" {
  var engine = Engine.new(samples.example().lander)
  expect engine.burn(each(-5.0, 0.0, 799.0, F64.nan()))?.thrust_n == 800.0
  expect engine.burn(each(3401.0, F64.infinity()))?.thrust_n == 3400.0
  expect engine.burn(1234.0)?.thrust_n == 1234.0
}

test "emptying the tank gains what the rocket equation says, at any thrust" {
  var engine = Engine.new(samples.example().lander), gained_m_s = 0.0, ticks = 0
  thrust_n = each(800.0, 3400.0)
  while engine.burn(thrust_n) is some(burn) {
    gained_m_s += burn.speed_gained_m_s
    ticks += 1
  }

  expect gained_m_s.is_near(310.0 * 9.80665 * (1750.0 / 785.0).ln(), 1e-6)
  expect (F64(ticks) * moon.tick_s).is_near(965.0 * 310.0 * 9.80665 / thrust_n, moon.tick_s)
  expect engine.fuel_kg == 0.0
}
