// The truth of one trial: where the lander really is, and what's really wrong with it.
import random { Rng }
import vectors { Vec3, vec3 }
import ./engine { Engine }
import ./mission { Errors, Mission, Sensor }
import ./moon { State, Vector }
import ./signals { Command, Readings }
import ./terrain { Terrain }

// The errors that stay the same throughout a trial.
data Flaws {
  thrust_scale: F64,
  misalignment: Vector,  // a small rotation, in radians about each axis
  fuel_gauge_kg: F64,
  accelerometer: Vector,
  altimeter_m: F64,
  velocimeter: Vector,
  terrain_camera: Vector,
}

pub type World {
  pub readonly state: State,
  pub readonly engine: Engine,
  pub readonly terrain: Terrain,
  errors: Errors,
  flaws: Flaws,
  last_push: Vector,
  rng: Rng,
}
  // Nothing else moves the lander or touches its tank.
  claim every method except [advance] {
    identical(@state, old @state) and identical(@engine, old @engine)
  }
  claim every method {
    identical(@terrain, old @terrain) and identical(@errors, old @errors)
  }

// Every error is drawn even if its spread is zero, so that switching one off leaves the others as
// they were.
fn draw(edit rng: Rng, spread: F64) -> F64 { rng.normal() * spread }

fn draw_vector(edit rng: Rng, spread: F64) -> Vector {
  vec3(draw(edit rng, spread), draw(edit rng, spread), draw(edit rng, spread))
}

// This is log-normal, so that it's never negative.
fn draw_scale(edit rng: Rng, percent: F64) -> F64 { draw(edit rng, percent / 100.0).exp() }

pub fn World.new(mission: Mission, take rng: Rng) -> World {
  claim result.engine.fuel_kg == mission.lander.fuel_kg
  claim result.engine.dry_kg == mission.lander.dry_kg
  claim result.terrain.is_from(mission) and identical(result.errors, mission.errors)

  errors = mission.errors
  planned = mission.planned_start()
  state = State {
    position: moon.moved(planned.position, draw_vector(edit rng, errors.start_position_m)),
    velocity: planned.velocity + draw_vector(edit rng, errors.start_velocity_m_s),
  }

  engine = Engine(mission.lander, draw_scale(edit rng, errors.specific_impulse_percent))
  flaws = Flaws {
    thrust_scale: draw_scale(edit rng, errors.thrust_percent),
    misalignment: draw_vector(edit rng, errors.pointing_deg.to_radians()),
    fuel_gauge_kg: draw(edit rng, errors.fuel_gauge_kg),
    accelerometer: draw_vector(edit rng, errors.accelerometer_m_s2.bias),
    altimeter_m: draw(edit rng, errors.altimeter_m.bias),
    velocimeter: draw_vector(edit rng, errors.velocimeter_m_s.bias),
    terrain_camera: draw_vector(edit rng, errors.terrain_camera_m.bias),
  }

  // The terrain has its own generator, so that a change to the hazards leaves the errors alone.
  terrain = Terrain(mission, rng.next())
  World { state, engine, terrain, errors, flaws, last_push: Vec3.zero(), rng }
}

spec fn is_within(v: Vector, limit: F64) -> Bool {
  v.x.abs() <= limit and v.y.abs() <= limit and v.z.abs() <= limit
}

// Where the engine really pushes.
fn nozzle_axis(direction: Vector, misalignment: Vector) -> Vector {
  // Any direction that's near to a unit vector will do, and an error of 28 times the widest spread.
  spec is_usual = is_within(direction, 2.0)
    and direction.length_squared() >= 0.9
    and is_within(misalignment, 10.0)

  // A pointing error turns the push, and doesn't make it any stronger or weaker.
  claim if is_usual { result.length_squared().is_near(1.0, 1e-12) }

  turned = direction + misalignment.cross(direction)
  prove if is_usual { turned.length_squared() >= 0.25 }
  unit_along(turned)
}

fn unit_along(v: Vector) -> Vector {
  claim if is_within(v, 100.0) and v.length_squared() >= 0.25 {
    result.length_squared().is_near(1.0, 1e-12)
  }

  v.normalize_or_zero()
}

// Flies for one tick. Returns the thrust that the engine really gave, or none if its tank was
// empty.
pub fn World.advance(edit self, command: Command) -> F64? {
  claim if result is some(thrust_n) { @engine.throttle.min_n <= thrust_n <= @engine.throttle.max_n }
  claim (result is none) == (old @engine.fuel_kg == 0.0)
  claim @engine.throttle == old @engine.throttle
  claim @engine.fuel_kg <= old @engine.fuel_kg
  claim identical(@engine.dry_kg, old @engine.dry_kg)
  claim identical(@engine.exhaust_m_s, old @engine.exhaust_m_s)

  // That thrust is paid for, and it's all that moves the lander, besides gravity.
  claim if result is some(thrust_n) {
    identical(@engine.fuel_kg, old @engine.fuel_kg - (old @engine).price_kg(thrust_n))
  }

  spec gain_m_s = if result is some(thrust_n) { (old @engine).gain_m_s(thrust_n) } else { 0.0 }
  claim identical(
    @last_push,
    nozzle_axis(command.direction, @flaws.misalignment) * (gain_m_s / moon.tick_s),
  )
  claim identical(@state, (old @state).after_tick(@last_push))

  burn = @engine.burn(command.thrust_n * @flaws.thrust_scale)
  direction = nozzle_axis(command.direction, @flaws.misalignment)
  @last_push = direction * ((burn?.speed_gained_m_s else 0.0) / moon.tick_s)
  @state = @state.after_tick(@last_push)
  burn?.thrust_n
}

fn World.is_in_range(self, sensor: Sensor) -> Bool { @state.altitude_m() < sensor.below_m }

pub fn World.measure(edit self) -> Readings {
  // A sensor says nothing from above its range.
  claim (result.altitude_m is not none) == (@state.position.z < @errors.altimeter_m.below_m)
  claim (result.velocity is not none) == (@state.position.z < @errors.velocimeter_m_s.below_m)
  claim (result.ground_position is not none)
    == (@state.position.z < @errors.terrain_camera_m.below_m)

  // The camera passes on all that it sees from where the lander truly is.
  claim result.unsafe_sites == @terrain.sites_with_visible_hazards(@state.position)

  push =
    @last_push + @flaws.accelerometer + draw_vector(edit @rng, @errors.accelerometer_m_s2.noise)
  altitude_m = @state.altitude_m() + @flaws.altimeter_m + draw(edit @rng, @errors.altimeter_m.noise)
  velocity =
    @state.velocity + @flaws.velocimeter + draw_vector(edit @rng, @errors.velocimeter_m_s.noise)
  position = moon.moved(
    @state.position,
    @flaws.terrain_camera + draw_vector(edit @rng, @errors.terrain_camera_m.noise),
  )
  Readings {
    push,
    altitude_m: if @is_in_range(@errors.altimeter_m) { altitude_m } else { none },
    velocity: if @is_in_range(@errors.velocimeter_m_s) { velocity } else { none },
    ground_position: if @is_in_range(@errors.terrain_camera_m) { position.xy() } else { none },
    fuel_kg: max(@engine.fuel_kg + @flaws.fuel_gauge_kg, 0.0),
    unsafe_sites: @terrain.sites_with_visible_hazards(@state.position),
  }
}
