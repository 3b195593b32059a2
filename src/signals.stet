// All that passes between the simulated world and the software on board.
import vectors { Vec2 }
import ./moon { Vector }

// What the sensors report. One that's out of its range gives none.
pub data Readings {
  push: Vector,  // the accelerometer's mean over the last tick
  altitude_m: F64?,
  velocity: Vector?,
  ground_position: Vec2<F64>?,
  fuel_kg: F64,
  unsafe_sites: List<Int>,  // those at which the camera can see a hazard now
}

pub data Command {
  thrust_n: F64,
  direction: Vector,  // a unit vector
}
