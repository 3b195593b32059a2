// Estimates the lander's state from its readings, with a Kalman filter on each axis.
import vectors { Axis, vec3 }
import ./mission { Errors, Sensor }
import ./moon { State, tick_s }
import ./signals { Readings }

// The filter doesn't estimate biases. It treats one as noise that adds up over this long, which
// keeps it listening to the other sensors.
const bias_memory_s = 20.0

// No reading is trusted completely, so the filter never divides by zero.
const least_variance = 1e-12

// The covariance of the position and the velocity on one axis.
type Doubt { position: F64, shared: F64, velocity: F64 }

// How much the variances of the position and the velocity grow by themselves in a tick.
data Drift { position: F64, velocity: F64 }

// Adds what steady errors in the speed and in the push come to in a tick.
fn Drift.with_biases(self, speed_variance: F64, push_variance: F64) -> Drift {
  Drift {
    position: @position + speed_variance * bias_memory_s * tick_s,
    velocity: @velocity + push_variance * bias_memory_s * tick_s,
  }
}

// What to add to the position and the velocity on one axis.
data Correction { position: F64, velocity: F64 }

fn Doubt.grow(edit self, drift: Drift) {
  // A wrong push moves the position too, as if it had all come in the middle of the tick.
  @position += (2.0 * @shared + (@velocity + drift.velocity / 4.0) * tick_s) * tick_s
    + drift.position
  @shared += (@velocity + drift.velocity / 2.0) * tick_s
  @velocity += drift.velocity
}

// `surprise` is the reading less the estimate.
fn Doubt.weigh_position(edit self, surprise: F64, variance: F64) -> Correction {
  total = @position + variance
  gain = Correction { position: @position / total, velocity: @shared / total }
  @velocity = max(@velocity - gain.velocity * @shared, 0.0)
  @shared *= variance / total
  @position *= variance / total
  Correction { position: gain.position * surprise, velocity: gain.velocity * surprise }
}

// This is the same sum, with the position and the velocity in each other's places.
fn Doubt.weigh_velocity(edit self, surprise: F64, variance: F64) -> Correction {
  swap(edit @position, edit @velocity)
  swapped = @weigh_position(surprise, variance)
  swap(edit @position, edit @velocity)
  Correction { position: swapped.velocity, velocity: swapped.position }
}

fn variance(sensor: Sensor) -> F64 { sensor.noise.powi(2) + sensor.bias.powi(2) + least_variance }

pub type Navigator {
  pub readonly estimate: State,
  doubts: [Doubt; 3],
  accelerometer_drift: Drift,
  errors: Errors,  // These are the spreads on the data sheets, and not this trial's errors.
}

pub fn Navigator.new(planned_start: State, errors: Errors) -> Navigator {
  doubt = Doubt {
    position: errors.start_position_m.powi(2),
    shared: 0.0,
    velocity: errors.start_velocity_m_s.powi(2),
  }

  accelerometer = errors.accelerometer_m_s2
  from_noise = Drift {
    position: least_variance,
    velocity: (accelerometer.noise * tick_s).powi(2) + least_variance,
  }

  accelerometer_drift = from_noise.with_biases(0.0, accelerometer.bias.powi(2))
  Navigator { estimate: planned_start, doubts: [doubt; 3], accelerometer_drift, errors }
}

// The velocimeter's bias gets into the estimate only in a tick that ends in a reading from it.
fn Navigator.sensor_drift(self, readings: Readings) -> Drift {
  if readings.velocity is none { return @accelerometer_drift }
  @accelerometer_drift.with_biases(@errors.velocimeter_m_s.bias.powi(2), 0.0)
}

// Over curved ground, an error in the estimate breeds others, even if the accelerometer is perfect.
// A wrong altitude gives the wrong speed over the ground, a wrong speed gives the wrong lift from
// the curve, and a wrong crossrange bends the track. Each axis counts its share as one more bias.
fn Navigator.drifts(self, sensor_drift: Drift) -> [Drift; 3] {
  r = moon.radius_m + @estimate.altitude_m()
  turn_rate = @estimate.ground_speed_m_s() / r
  gravity_slope = 2.0 * moon.gravitational_parameter / r.powi(3)
  [downrange, crossrange, up] = @doubts
  ground = sensor_drift.with_biases(
    speed_variance: turn_rate.powi(2) * up.position,
    push_variance: turn_rate.powi(2) * up.velocity + turn_rate.powi(4) * crossrange.position,
  )
  vertical = sensor_drift.with_biases(
    speed_variance: 0.0,
    push_variance: (2.0 * turn_rate).powi(2) * (downrange.velocity + crossrange.velocity)
      + gravity_slope.powi(2) * up.position,
  )

  [ground, ground, vertical]
}

// Carries the estimate through the tick that has just ended, and corrects it.
pub fn Navigator.update(edit self, readings: Readings) {
  @estimate = @estimate.after_tick(readings.push)
  for axis, drift in @drifts(@sensor_drift(readings)) { @doubts[axis].grow(drift) }
  if readings.altitude_m is some(altitude_m) { @fix_position(2, altitude_m, @errors.altimeter_m) }
  if readings.ground_position is some(position) {
    @fix_position(0, position.x, @errors.terrain_camera_m)
    @fix_position(1, position.y, @errors.terrain_camera_m)
  }

  if readings.velocity is some(velocity) {
    for axis in 0..3 {
      surprise = velocity.component(axis) - @estimate.velocity.component(axis)
      @correct(axis, @doubts[axis].weigh_velocity(surprise, variance(@errors.velocimeter_m_s)))
    }
  }
}

fn Navigator.fix_position(edit self, axis: Axis, reading: F64, sensor: Sensor) {
  surprise = reading - @estimate.position.component(axis)
  @correct(axis, @doubts[axis].weigh_position(surprise, variance(sensor)))
}

const unit_vectors = [vec3(1.0, 0.0, 0.0), vec3(0.0, 1.0, 0.0), vec3(0.0, 0.0, 1.0)]

fn Navigator.correct(edit self, axis: Axis, correction: Correction) {
  @estimate.position += unit_vectors[axis] * correction.position
  @estimate.velocity += unit_vectors[axis] * correction.velocity
}
