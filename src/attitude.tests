import ./results { degrees_between }

// With so few values, equal and opposite directions come up often.
type Part = Int where -3 <= it <= 3
type Degrees = Int where 1 <= it <= 89

fn vector(parts: [Part; 3]) -> Vector { vec3(F64(parts[0]), F64(parts[1]), F64(parts[2])) }

test "a push that leans too far keeps its upward part and its bearing" {
  expect (limit_tilt(vec3(-6.0, 8.0, 5.0), 45.0) - vec3(-3.0, 4.0, 5.0)).length() < 1e-12
}

test "a limited push leans as far as was wanted, or else exactly to the limit" (
  parts: [Part; 3],
  limit_deg: Degrees,
) {
  wanted = vector(parts)
  limited = limit_tilt(wanted, Tilt(F64(limit_deg)))
  if wanted.z > 0.0 {
    expect limited.z == wanted.z and tilt_deg(limited) == min(tilt_deg(wanted), F64(limit_deg))
  } else {
    expect limited == Vec3.zero()
  }

  expect limit_tilt(wanted, none) == wanted
}

test "a turn goes the shortest way, as far as a tick allows" (one: [Part; 3], other: [Part; 3]) {
  from = along(vector(one))
  for toward in [along(vector(other)), -from, along(vector(other) * 1e-15 - from)] {
    for rate_deg_s in [0.1, 10.0, 400.0, 720.0] {
      whole_deg = degrees_between(from, toward)
      step_deg = min(rate_deg_s / 4.0, whole_deg)
      turned = turn(from, toward, TurnRate(rate_deg_s))
      expect turned.length().is_near(1.0, 1e-12)
      expect degrees_between(from, turned).is_near(step_deg, 1e-9)
      expect degrees_between(turned, toward).is_near(whole_deg - step_deg, 1e-9)
    }

    expect turn(from, toward, none) == toward
  }
}

test "a push that has gone wild still leaves the lander pointing somewhere" {
  wild = [0.0, 1.0, 1e-320, -1e-160, 1e200, F64.infinity(), F64.nan()]
  push = limit_tilt(vec3(each(wild), 0.0, each(wild)), each(none, 30.0))
  expect turn(upright, along(push), each(0.1, 720.0)).length().is_near(1.0, 1e-12)
}
