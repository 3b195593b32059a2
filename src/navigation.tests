import random
import ./mission { Gate, Mission }
import ./samples
import ./signals { Command }
import ./world { World }

// Roughly hovers from 3 km for a minute, and returns the estimate less the truth.
fn error_after_hover(take plan: Mission, seed: Int) -> State {
  plan.start = Gate { altitude_m: 3000.0 }
  var world = World(plan, random.new(seed))
  var navigator = Navigator(plan.planned_start(), plan.errors)
  for _ in 0..60 * moon.ticks_per_second {
    _ = world.advance(Command { thrust_n: 2800.0, direction: vec3(0.0, 0.0, 1.0) })
    navigator.update(world.measure())
  }

  State {
    position: navigator.estimate.position - world.state.position,
    velocity: navigator.estimate.velocity - world.state.velocity,
  }
}

test "with perfect sensors, the estimate is the truth" {
  error = error_after_hover(samples.perfect(), 1)
  expect error.position.length() == 0.0 and error.velocity.length() == 0.0
}

test "perfect sensors remove an error in the start" (seed: u16) {
  var plan = samples.perfect()
  plan.errors.start_position_m = 200.0
  plan.errors.start_velocity_m_s = 2.0
  error = error_after_hover(plan, seed)
  expect error.position.length() < 1e-6 and error.velocity.length() < 1e-6
}

test "noise is averaged down to well under one reading's" {
  var plan = samples.example()
  plan.errors.altimeter_m.bias = 0.0
  plan.errors.velocimeter_m_s.bias = 0.0
  plan.errors.terrain_camera_m.bias = 0.0
  errors = List.filled_by(50, seed => error_after_hover(plan, seed))
  expect errors.sum(error => error.position.x.abs()) / 50.0 < 1.0  // The camera's noise is 10 m.
  expect errors.sum(error => error.position.z.abs()) / 50.0 < 0.2
  expect errors.sum(error => error.velocity.y.abs()) / 50.0 < 0.025
}

test "an error that no sensor can see stays in the estimate" {
  var plan = samples.perfect()
  plan.errors.start_position_m = 200.0
  plan.errors.terrain_camera_m.below_m = 0.0
  error = error_after_hover(plan, 1)
  expect error.position.xy().length() > 20.0 and error.position.z.abs() < 1e-6
}

test "a reading as good as the estimate moves it half way" {
  var doubt = Doubt { position: 4.0, shared: 1.0, velocity: 1.0 }
  expect doubt.weigh_position(8.0, 4.0) == Correction { position: 4.0, velocity: 1.0 }
  expect doubt == Doubt { position: 2.0, shared: 0.5, velocity: 0.875 }
  expect doubt.weigh_velocity(7.0, 0.875) == Correction { position: 2.0, velocity: 3.5 }
}

test "the velocimeter alone corrects the velocity on every axis" (seed: u16) {
  var plan = samples.perfect()
  plan.errors.start_velocity_m_s = 2.0
  plan.errors.altimeter_m.below_m = 0.0
  plan.errors.terrain_camera_m.below_m = 0.0
  expect error_after_hover(plan, seed).velocity.length() < 1e-4
}
