// Which way the lander points, in the local axes.
import vectors { Vec3 }
import ./mission { Tilt }
import ./moon { Vector }

// The angle from upright. It's rounded, or else a lander that's held at a limit would measure a
// hair beyond it about half of the time.
pub fn tilt_deg(direction: Vector) -> F64 {
  direction.xy().length().atan2(direction.z).to_degrees().round_to(9)
}

// Keeps a push's upward part, and shortens its sideways part to fit. Nothing is left of a push that
// has no upward part.
pub fn limit_tilt(push: Vector, max_tilt_deg: Tilt?) -> Vector {
  limit_deg = max_tilt_deg else return push
  if not (push.z > 0.0) { return Vec3.zero() }
  (sideways, allowed) = (push.xy().length(), push.z * limit_deg.to_radians().tan())
  if sideways > allowed { Vec3.of(push.xy() * (allowed / sideways), push.z) } else { push }
}
