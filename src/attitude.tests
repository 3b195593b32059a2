import vectors { vec3 }

// With so few values, equal and opposite directions come up often.
type Part = Int where -3 <= it <= 3
type Degrees = Int where 1 <= it <= 89

fn vector(parts: [Part; 3]) -> Vector { vec3(F64(parts[0]), F64(parts[1]), F64(parts[2])) }

test "a push that leans too far keeps its upward part and its bearing" {
  expect (limit_tilt(vec3(-6.0, 8.0, 5.0), 45.0) - vec3(-3.0, 4.0, 5.0)).length() < 1e-12
}

test "a limited push leans as far as was wanted, or else exactly to the limit" (
  parts: [Part; 3],
  limit_deg: Degrees,
) {
  wanted = vector(parts)
  limited = limit_tilt(wanted, Tilt(F64(limit_deg)))
  if wanted.z > 0.0 {
    expect limited.z == wanted.z and tilt_deg(limited) == min(tilt_deg(wanted), F64(limit_deg))
  } else {
    expect limited == Vec3.zero()
  }

  expect limit_tilt(wanted, none) == wanted
}
