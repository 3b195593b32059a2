import vectors { Vec2 }
import ./mission { Gate }
import ./samples

const straight_up = Command { thrust_n: 2000.0, direction: vec3(0.0, 0.0, 1.0) }

fn starting_at(altitude_m: F64, take plan: Mission) -> Mission {
  plan.start = Gate { altitude_m: mission.Positive(altitude_m) }
  plan.errors.start_position_m = 0.0
  plan
}

fn root_mean_square(values: [F64]) -> F64 { (values.sum(x => x * x) / F64(values.size)).sqrt() }

test "each sensor is silent until the lander is low enough" {
  altitude_m = each(20_001.0, 19_999.0, 7501.0, 7499.0, 4001.0, 3999.0)
  var world = World(starting_at(altitude_m, samples.example()), random.new(1))
  readings = world.measure()
  expect (readings.altitude_m is not none) == (altitude_m < 20_000.0)
  expect (readings.ground_position is not none) == (altitude_m < 7500.0)
  expect (readings.velocity is not none) == (altitude_m < 4000.0)
}

test "perfect sensors read the truth" {
  var world = World(starting_at(100.0, samples.perfect()), random.new(1))
  expect world.advance(straight_up) == 2000.0
  readings = world.measure()
  expect readings.altitude_m == world.state.altitude_m()
  expect readings.velocity == world.state.velocity
  expect readings.ground_position == world.state.position.xy()
  expect readings.fuel_kg == world.engine.fuel_kg
  expect readings.push.z.is_near(2000.0 / 1750.0, 1e-3)
}

// Each source of error, as a user would measure it in a world that has just flown for one tick.
table Symptom    | spread: F64 {
  start_velocity | 0.2
  thrust         | 0.01
  impulse        | 0.003
  pointing       | 0.005236
  gauge          | 2.0
  accelerometer  | 0.010012  // bias and noise together, here and below
  altimeter      | 1.044
  velocimeter    | 0.1118
  terrain_camera | 11.18
}

fn observe(symptom: Symptom, take world: World) -> F64 {
  start = world.state
  thrust_n = world.advance(straight_up) else panic("the tank is full")
  readings = world.measure()
  match symptom {
    :start_velocity => start.velocity.y
    :thrust => thrust_n / 2000.0 - 1.0
    :impulse => thrust_n * 0.25 / (965.0 - world.engine.fuel_kg) / (310.0 * 9.80665) - 1.0
    :pointing => world.last_push.x / world.last_push.z
    :gauge => readings.fuel_kg - world.engine.fuel_kg
    :accelerometer => readings.push.x - world.last_push.x
    :altimeter => (readings.altitude_m else panic("in range")) - world.state.altitude_m()
    :velocimeter => (readings.velocity?.x else panic("in range")) - world.state.velocity.x
    :terrain_camera => (readings.ground_position?.y else panic("in range")) - world.state.position.y
  }
}

test "each error has the spread that the mission gives it" {
  symptom = each(Symptom.all)
  plan = starting_at(100.0, samples.example())
  errors = List.filled_by(2000, i => observe(symptom, World(plan, random.stream(1, i))))
  expect (root_mean_square(errors) / symptom.spread).is_near(1.0, 0.05)
}

test "an engine that runs strong or weak still stays in its range" (seed: u16) {
  var plan = samples.example()
  plan.errors.thrust_percent = 20.0
  var world = World(plan, random.new(seed))
  for thrust_n in [800.0, 3400.0] {
    expect world.advance(Command { ..straight_up, thrust_n }) is some(n) and 800.0 <= n <= 3400.0
  }
}

type Tenths = Int where -10 <= it <= 10
type Newtons = Int where 0 <= it <= 5000

// This looks only at the motion and the tank, as someone outside the lander could.
test "the force that moves the lander is in range and paid for, however poor the engine" (
  seed: u16,
  wanted_n: Newtons,
  x: Tenths,
  y: Tenths,
  z: Tenths,
) {
  var plan = starting_at(100.0, samples.perfect())
  plan.errors.thrust_percent = 20.0
  plan.errors.pointing_deg = 20.0
  var world = World(plan, random.new(seed))
  direction = vec3(F64(x), F64(y), F64(z)).normalize() else straight_up.direction
  for _ in 0..3 {
    (coasted, fuel_kg) = (world.state.after_tick(Vec3.zero()), world.engine.fuel_kg)
    thrust_n = world.advance(Command { thrust_n: F64(wanted_n), direction }) else panic("it's full")
    mass_kg = 785.0 + (fuel_kg + world.engine.fuel_kg) / 2.0
    force_n = mass_kg * (world.state.velocity - coasted.velocity).length() / 0.25
    expect 799.99 <= force_n <= 3400.01 and force_n.is_near(thrust_n, 0.01)
    expect ((fuel_kg - world.engine.fuel_kg) / 0.25 * 310.0 * 9.80665).is_near(force_n, 0.01)
  }
}

test "the last of the fuel gives only its share of a push, and then the lander coasts" {
  var plan = starting_at(100.0, samples.perfect())
  plan.lander.reserve_kg = 0.0
  plan.lander.fuel_kg = 0.01
  var world = World(plan, random.new(1))
  falling = world.state.after_tick(Vec3.zero())
  expect world.advance(straight_up) == 2000.0 and world.engine.fuel_kg == 0.0
  expect (world.state.velocity - falling.velocity).z.is_near(310.0 * 9.80665 * 0.01 / 785.0, 1e-6)
  coasted = world.state.after_tick(Vec3.zero())
  expect world.advance(straight_up) is none and world.state == coasted
}

// What each sensor gets wrong on each of its axes, in the order of `sensor_spreads`.
fn reading_errors(edit world: World) -> List<F64> {
  readings = world.measure()
  push = readings.push - world.last_push
  velocity = (readings.velocity else panic("in range")) - world.state.velocity
  position = (readings.ground_position else panic("in range")) - world.state.position.xy()
  altitude_m = (readings.altitude_m else panic("in range")) - world.state.altitude_m()
  [push.x, push.y, push.z, velocity.x, velocity.y, velocity.z, position.x, position.y, altitude_m]
}

// The example's bias and noise.
const sensor_spreads: List<(F64, F64)> = List.filled(3, (0.0005, 0.01))
  + List.filled(3, (0.05, 0.1))
  + [(5.0, 10.0), (5.0, 10.0), (0.3, 1.0)]

// A small bias is lost beside the noise, so these two tests take one at a time.
test "a bias has its stated size on every axis, and stays the same throughout a trial" {
  var plan = starting_at(100.0, samples.example())
  plan.errors.accelerometer_m_s2.noise = 0.0
  plan.errors.velocimeter_m_s.noise = 0.0
  plan.errors.terrain_camera_m.noise = 0.0
  plan.errors.altimeter_m.noise = 0.0
  var trials = List<List<F64>>()
  for i in 0..2000 {
    var world = World(plan, random.stream(1, i))
    trials.push(reading_errors(edit world))
    expect reading_errors(edit world) == trials[i]
  }

  for axis, (bias, _) in sensor_spreads {
    expect (root_mean_square(trials.map(errors => errors[axis])) / bias).is_near(1.0, 0.05)
  }
}

test "noise has its stated size on every axis, and is drawn afresh for each reading" {
  var world = World(starting_at(100.0, samples.example()), random.new(1))
  readings = List.filled_by(4001, _ => reading_errors(edit world))
  for axis, (_, noise) in sensor_spreads {
    // The change from one reading to the next has no bias, and twice the variance.
    changes = List.filled_by(4000, i => readings[i + 1][axis] - readings[i][axis])
    expect (root_mean_square(changes) / noise).is_near(2.0.sqrt(), 0.07)
  }
}

test "the start is off by its stated spread on every axis" {
  plan = samples.example()
  planned = plan.planned_start()
  starts = List.filled_by(2000, i => World(plan, random.stream(1, i)).state)
  for axis in 0..3 {
    positions = starts.map(start => (start.position - planned.position).component(axis))
    velocities = starts.map(start => (start.velocity - planned.velocity).component(axis))
    expect root_mean_square(positions).is_near(200.0, 10.0)
    expect root_mean_square(velocities).is_near(0.2, 0.01)
  }
}

type Kilometers = Int where -500 <= it <= 500
type Meters = Int where -1000 <= it <= 1000

// From the site to the true start, and from there to the terrain camera's first reading.
fn start_offsets(plan: Mission, seed: Int) -> List<Vec2<F64>> {
  var world = World(plan, random.new(seed))
  reading = world.measure().ground_position else panic("in range")
  [
    moon.ground_offset(plan.sites[0].center(), world.state.position),
    moon.ground_offset(world.state.position, Vec3.of(reading, 0.0)),
  ]
}

test "distances over the ground are the same, however far the mission is from the track" (
  aside_km: Kilometers,
  short_m: Meters,
  hazard_m: Meters,
  seed: u16,
) {
  var plan = starting_at(100.0, samples.example().without_hazards())
  plan.start.short_of_site_m = F64(short_m)
  plan.errors.start_position_m = 20.0
  plan.sites.truncate(1)
  plan.sites[0].radius_m = 1000.0
  plan.sites[0].hazards.push(mission.Hazard {
    name: "a rock",
    downrange_m: F64(hazard_m),
    radius_m: 0.01,
    visible_below_m: 0.0,
  })

  on_track = start_offsets(plan, seed)
  plan.sites[0].crossrange_m = 1000.0 * F64(aside_km)
  for i, offset in start_offsets(plan, seed) { expect (offset - on_track[i]).length() < 0.01 }

  // A degree of longitude shrinks with the cosine of the latitude.
  center = plan.sites[0].center()
  rock = center + vec3(F64(hazard_m) / (center.y / 1_737_400.0).cos(), 0.0, 0.0)
  expect Terrain(plan, 1).hazard_at(rock) == "a rock"
}
