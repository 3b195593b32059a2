import random
import ./flight
import ./mission { Gate, Mission }
import ./samples
import ./signals { Command }
import ./world { World }

// Roughly hovers from 3 km for a minute, and returns the estimate less the truth.
fn error_after_hover(take plan: Mission, seed: Int) -> State {
  plan.start = Gate { altitude_m: 3000.0 }
  var world = World(plan, random.new(seed))
  var navigator = Navigator(plan.planned_start(), plan.errors)
  for _ in 0..60 * moon.ticks_per_second {
    _ = world.advance(Command { thrust_n: 2800.0, direction: vec3(0.0, 0.0, 1.0) })
    navigator.update(world.measure())
  }

  State {
    position: navigator.estimate.position - world.state.position,
    velocity: navigator.estimate.velocity - world.state.velocity,
  }
}

test "with perfect sensors, the estimate is the truth" {
  error = error_after_hover(samples.perfect(), 1)
  expect error.position.length() == 0.0 and error.velocity.length() == 0.0
}

test "perfect sensors remove an error in the start" (seed: u16) {
  var plan = samples.perfect()
  plan.errors.start_position_m = 200.0
  plan.errors.start_velocity_m_s = 2.0
  error = error_after_hover(plan, seed)
  expect error.position.length() < 1e-6 and error.velocity.length() < 1e-6
}

test "noise is averaged down to well under one reading's" {
  var plan = samples.example()
  plan.errors.altimeter_m.bias = 0.0
  plan.errors.velocimeter_m_s.bias = 0.0
  plan.errors.terrain_camera_m.bias = 0.0
  errors = List.filled_by(50, seed => error_after_hover(plan, seed))
  expect errors.sum(error => error.position.x.abs()) / 50.0 < 1.0  // The camera's noise is 10 m.
  expect errors.sum(error => error.position.z.abs()) / 50.0 < 0.2
  expect errors.sum(error => error.velocity.y.abs()) / 50.0 < 0.025
}

test "an error that no sensor can see stays in the estimate" {
  var plan = samples.perfect()
  plan.errors.start_position_m = 200.0
  plan.errors.terrain_camera_m.below_m = 0.0
  error = error_after_hover(plan, 1)
  expect error.position.xy().length() > 20.0 and error.position.z.abs() < 1e-6
}

test "a reading as good as the estimate moves it half way" {
  var doubt = Doubt { position: 4.0, shared: 1.0, velocity: 1.0 }
  expect doubt.weigh_position(8.0, 4.0) == Correction { position: 4.0, velocity: 1.0 }
  expect doubt == Doubt { position: 2.0, shared: 0.5, velocity: 0.875 }
  expect doubt.weigh_velocity(7.0, 0.875) == Correction { position: 2.0, velocity: 3.5 }
}

test "the velocimeter alone corrects the velocity on every axis" (seed: u16) {
  var plan = samples.perfect()
  plan.errors.start_velocity_m_s = 2.0
  plan.errors.altimeter_m.below_m = 0.0
  plan.errors.terrain_camera_m.below_m = 0.0
  expect error_after_hover(plan, seed).velocity.length() < 1e-4
}

test "a velocimeter's bias stops counting once it's out of range again" {
  plan = samples.example()
  heard = Readings {
    push: vec3(0.0, 0.0, 1.0),
    altitude_m: none,
    velocity: plan.planned_start().velocity,
    ground_position: none,
    fuel_kg: 900.0,
    unsafe_sites: [],
  }

  var biased = Navigator(plan.planned_start(), plan.errors)
  biased.update(heard)
  var unbiased = copy biased
  unbiased.errors.velocimeter_m_s.bias = 0.0
  biased.update(Readings { ..heard, velocity: none })
  unbiased.update(Readings { ..heard, velocity: none })
  expect biased.doubts == unbiased.doubts
}

// How large an error is, beside a usual one.
table Level | scale: F64 {
  left_out  | 0.0
  small     | 0.2
  usual     | 1.0
  large     | 5.0
}

type Range = everywhere | low | nowhere

fn Range.below_m(self, low_m: mission.Amount) -> mission.Amount {
  match self {
    :everywhere => 1e7
    :low => low_m
    :nowhere => 0.0
  }
}

// A choice of errors. The altimeter and the terrain camera have no bias, so they can tell the
// truth.
data Mix {
  start_position: Level,
  start_velocity: Level,
  accelerometer_bias: Level,
  accelerometer_noise: Level,
  velocimeter_noise: Level,
  altimeter: Range,
  velocimeter: Range,
  terrain_camera: Range,
}

fn Mix.errors(self) -> Errors {
  Errors {
    start_position_m: mission.Spread(200.0 * @start_position.scale),
    start_velocity_m_s: mission.Spread(0.5 * @start_velocity.scale),
    accelerometer_m_s2: mission.Accelerometer {
      bias: mission.SmallSpread(0.004 * @accelerometer_bias.scale),
      noise: mission.SmallSpread(0.02 * @accelerometer_noise.scale),
    },
    altimeter_m: Sensor { noise: 1.0, below_m: @altimeter.below_m(20_000.0) },
    velocimeter_m_s: Sensor {
      noise: mission.Spread(0.1 * @velocimeter_noise.scale),
      below_m: @velocimeter.below_m(4000.0),
    },
    terrain_camera_m: Sensor { noise: 10.0, below_m: @terrain_camera.below_m(7500.0) },
  }
}

// Once a sensor has been heard for a minute, the estimate is no further out than a bad reading.
fn expect_sensors_heeded(mix: Mix, trial: Int) {
  errors = mix.errors()
  var altimeter_s = 0, camera_s = 0
  for sample in flight.fly(Mission { ..samples.perfect(), errors }, 1, trial).samples {
    truth = sample.truth.state.position
    error = sample.on_board.estimate.position - truth
    altimeter_s = if truth.z < errors.altimeter_m.below_m { altimeter_s + 1 } else { 0 }
    camera_s = if truth.z < errors.terrain_camera_m.below_m { camera_s + 1 } else { 0 }
    if altimeter_s > 60 { expect error.z.abs() < 3.0 * errors.altimeter_m.noise }
    if camera_s > 60 {
      expect error.xy().max_abs_component() < 3.0 * errors.terrain_camera_m.noise
    }
  }
}

test "from orbit to the ground, no mix of errors makes the filter ignore a sensor" (
  mix: Mix,
  trial: u16,
) {
  expect_sensors_heeded(mix, trial)
}

test "a start that's far to one side is put right, though its velocity was known exactly" {
  mix = Mix {
    start_position: :large,
    start_velocity: :left_out,
    accelerometer_bias: :left_out,
    accelerometer_noise: :left_out,
    velocimeter_noise: :usual,
    altimeter: :everywhere,
    velocimeter: :nowhere,
    terrain_camera: :low,
  }

  expect_sensors_heeded(mix, each(1..=5))
}
