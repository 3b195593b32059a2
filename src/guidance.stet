// Polynomial guidance: the path that joins two states in a given time, with a cubic on each axis.
import vectors { vec3 }
import ./moon { State, Vector }

pub type Path {
  pub readonly seconds: F64,
  start: State,
  acceleration: Vector,  // at the start
  jerk: Vector,
  // Positions are measured along the ground, and the same arc is longer at altitude.
  stretch: Vector,
}

pub fn Path.new(start: State, end: State, seconds: F64) -> Path {
  require seconds > 0.0

  widening = 1.0 + (start.altitude_m() + end.altitude_m()) / (2.0 * moon.radius_m)
  stretch = vec3(widening * (end.position.y / moon.radius_m).cos(), widening, 1.0)
  mean_velocity = (end.position - start.position) * stretch / seconds
  Path {
    seconds,
    start,
    acceleration: (mean_velocity * 6.0 - start.velocity * 4.0 - end.velocity * 2.0) / seconds,
    jerk: ((start.velocity + end.velocity) * 6.0 - mean_velocity * 12.0) / (seconds * seconds),
    stretch,
  }
}

pub fn Path.state_at(self, t: F64) -> State {
  moved = (@start.velocity + (@acceleration / 2.0 + @jerk * (t / 6.0)) * t) * t
  State {
    position: @start.position + moved / @stretch,
    velocity: @start.velocity + (@acceleration + @jerk * (t / 2.0)) * t,
  }
}

// The acceleration that the engine has to add, t seconds along the path.
pub fn Path.push_at(self, t: F64) -> Vector {
  @acceleration + @jerk * t - @state_at(t).free_acceleration()
}
