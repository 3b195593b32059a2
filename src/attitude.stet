// Which way the lander points, in the local axes.
import vectors { Vec3, vec3 }
import ./mission { Tilt, TurnRate }
import ./moon { Vector }

pub const upright = vec3(0.0, 0.0, 1.0)

// The engine burns even when no push is wanted, so it has to point somewhere.
pub fn along(push: Vector) -> Vector {
  // The square of a tiny push has too few digits to give a unit vector, which a turn relies on.
  scaled = if push.length_squared() < 1e-300 { push * 1e200 } else { push }
  scaled.normalize() else upright
}

// The angle from upright. It's rounded, or else a lander that's held at a limit would measure a
// hair beyond it about half of the time.
pub fn tilt_deg(direction: Vector) -> F64 {
  direction.xy().length().atan2(direction.z).to_degrees().round_to(9)
}

// The pushes that are within a tilt limit. One that has no upward part never is.
pub type Cone { slope: F64 }

pub fn Cone.new(limit_deg: Tilt) -> Cone { Cone { slope: limit_deg.to_radians().tan() } }

pub fn Cone.has(self, push: Vector) -> Bool {
  push.z > 0.0 and push.xy().length() <= push.z * @slope
}

// Keeps a push's upward part, and shortens its sideways part to fit. Nothing is left of a push that
// has no upward part.
pub fn limit_tilt(push: Vector, max_tilt_deg: Tilt?) -> Vector {
  limit_deg = max_tilt_deg else return push
  if not (push.z > 0.0) { return Vec3.zero() }
  (sideways, allowed) = (push.xy().length(), push.z * Cone(limit_deg).slope)
  if sideways > allowed { Vec3.of(push.xy() * (allowed / sideways), push.z) } else { push }
}

// The direction after a tick of turning the shortest way from one unit vector toward another.
pub fn turn(from: Vector, toward: Vector, max_turn_deg_s: TurnRate?) -> Vector {
  rate_deg_s = max_turn_deg_s else return toward
  step = (rate_deg_s * moon.tick_s).to_radians()
  if from.dot(toward) >= step.cos() { return toward }

  // If the two are opposite, any way round will do.
  side = from.cross(toward).cross(from).normalize()
    else from.unit_perpendicular()
    else panic("a direction is a unit vector")
  along(from * step.cos() + side * step.sin())
}
