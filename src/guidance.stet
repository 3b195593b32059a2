// Polynomial guidance: the path that joins two states in a given time, with a cubic on each axis.
import vectors { Vec2, Vec3, vec2, vec3 }
import ./moon { State, Vector }

pub type Path {
  pub readonly seconds: F64,
  start: State,
  acceleration: Vector,  // at the start
  jerk: Vector,
  // Positions are measured along the ground, and the same arc is longer at altitude.
  stretch: Vector,
}

pub fn Path.new(start: State, end: State, seconds: F64) -> Path {
  require seconds > 0.0

  over_flat_ground = fit(start, end, seconds, vec3(1.0, 1.0, 1.0))
  fit(start, end, seconds, over_flat_ground.mean_stretch())
}

// Gauss's rule for a mean: shares of the time, and their weights.
const gauss_points = [(0.1127016653792583, 5.0), (0.5, 8.0), (0.8872983346207417, 5.0)]

// The stretch along the whole path. Each moment counts for the ground that it covers, or else a
// braking path would miss its end, and replanning would ask for a push that wasn't forecast.
fn Path.mean_stretch(self) -> Vector {
  var total = vec2(0.0, 0.0), stretched = vec2(0.0, 0.0)
  for (share, weight) in gauss_points {
    state = @state_at(share * @seconds)
    covered = (state.velocity.xy().abs() + vec2(1e-9, 1e-9)) * weight  // A hover covers no ground.
    total += covered
    stretched += covered / stretch_at(state.position)
  }

  Vec3.of(total / stretched, 1.0)
}

// A wild path can pass through the Moon or over a pole, where this would otherwise be zero.
fn stretch_at(position: Vector) -> Vec2<F64> {
  widening = 1.0 + max(position.z, 0.0) / moon.radius_m
  vec2(widening * (min(position.y.abs(), moon.corridor_m) / moon.radius_m).cos(), widening)
}

fn fit(start: State, end: State, seconds: F64, stretch: Vector) -> Path {
  mean_velocity = (end.position - start.position) * stretch / seconds
  Path {
    seconds,
    start,
    acceleration: (mean_velocity * 6.0 - start.velocity * 4.0 - end.velocity * 2.0) / seconds,
    jerk: ((start.velocity + end.velocity) * 6.0 - mean_velocity * 12.0) / (seconds * seconds),
    stretch,
  }
}

// No path is planned over less time than this, since it would answer noise with ever more thrust.
pub const shortest_s = 4.0

// The path to a gate. If the gate is due too soon, it aims past it, along the gate's velocity.
pub fn Path.through(start: State, gate: State, seconds: F64) -> Path {
  beyond_s = max(shortest_s - seconds, 0.0)
  Path(
    start,
    State { ..gate, position: gate.position + gate.velocity * beyond_s },
    seconds + beyond_s,
  )
}

// The final descent always plans this far ahead, since it can't tell just when the ground will
// come.
const look_ahead_s = 8.0

// The time constant with which replanning that path brings the lander to its sink rate.
pub const settling_s = look_ahead_s / 4.0

// The push that it asks for in the middle of a tick, in m/s², for each m/s of excess sink.
pub const settling_gain = (4.0 - 3.0 * moon.tick_s / look_ahead_s) / look_ahead_s

// The path that settles into a steady sink above a site.
pub fn Path.sinking(start: State, site: Vector, sink_m_s: F64) -> Path {
  ahead = State {
    position: site + vec3(0.0, 0.0, start.altitude_m() - sink_m_s * look_ahead_s),
    velocity: vec3(0.0, 0.0, -sink_m_s),
  }

  Path(start, ahead, look_ahead_s)
}

pub fn Path.state_at(self, t: F64) -> State {
  moved = (@start.velocity + (@acceleration / 2.0 + @jerk * (t / 6.0)) * t) * t
  State {
    position: @start.position + moved / @stretch,
    velocity: @start.velocity + (@acceleration + @jerk * (t / 2.0)) * t,
  }
}

// The acceleration that the engine has to add, t seconds along the path.
pub fn Path.push_at(self, t: F64) -> Vector {
  @acceleration + @jerk * t - @state_at(t).free_acceleration()
}

pub fn Path.lowest_altitude_m(self) -> F64 {
  at_ends = min(@start.altitude_m(), @state_at(@seconds).altitude_m())

  // The climb rate is a quadratic, and this is the root at which it turns upward. Each form of the
  // root avoids a cancellation. If there's no such root, t is a NaN or infinite.
  (climb, a, j) = (@start.velocity.z, @acceleration.z, @jerk.z)
  root = (a * a - 2.0 * j * climb).sqrt()
  t = if a > 0.0 { -2.0 * climb / (a + root) } else { (root - a) / j }
  if 0.0 < t < @seconds { min(at_ends, @state_at(t).altitude_m()) } else { at_ends }
}
