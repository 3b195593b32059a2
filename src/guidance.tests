type Meters = Int where 0 <= it <= 30_000
type Pace = Int where -1700 <= it <= 1700
type Span = Int where 1 <= it <= 7200

data Point { x: Meters, y: Meters, z: Meters, u: Pace, v: Pace, w: Pace }

fn Point.state(self) -> State {
  State { position: vec3(F64(@x), F64(@y), F64(@z)), velocity: vec3(F64(@u), F64(@v), F64(@w)) }
}

test "a path joins its two states" (from: Point, to: Point, seconds: Span) {
  path = Path(from.state(), to.state(), F64(seconds))
  expect path.state_at(0.0) == from.state()
  end = path.state_at(F64(seconds))
  expect (end.position - to.state().position).length() < 1e-6
  expect (end.velocity - to.state().velocity).length() < 1e-6
}

test "a hover holds up the lander's weight, and nothing more" {
  still = State { position: vec3(5.0, 7.0, 150.0), velocity: vec3(0.0, 0.0, 0.0) }
  expect (Path(still, still, 20.0).push_at(each(0.0, 20.0)) - vec3(0.0, 0.0, 1.624)).length() < 1e-3
}

test "replanning in each tick brakes from orbit to a gate" {
  gate = State { position: vec3(-31_000.0, 0.0, 7400.0), velocity: vec3(358.0, 0.0, -61.0) }
  var state = State {
    position: vec3(-745_000.0, 900.0, 30_000.0),
    velocity: vec3(1680.0, 0.0, 0.0),
  }

  for ticks_left in reverse 1..=680 * moon.ticks_per_second {
    path = Path(state, gate, F64(ticks_left) * moon.tick_s)
    state = state.after_tick(path.push_at(moon.tick_s / 2.0))
  }

  expect (state.position - gate.position).length() < 0.01
  expect (state.velocity - gate.velocity).length() < 0.01
}

test "the lowest altitude is the lowest that a close search finds" (
  from: Point,
  to: Point,
  seconds: Span,
) {
  path = Path(from.state(), to.state(), F64(seconds))
  altitudes = List.filled_by(2001, i => path.state_at(F64(i * seconds) / 2000.0).altitude_m())
  searched = altitudes.min() else panic("it isn't empty")
  expect searched - 1e-6 * (3e4 + 1700.0 * F64(seconds))
    <= path.lowest_altitude_m()
    <= searched + 1e-6
}

type Kilometers = Int where -200 <= it <= 200
type Height = Int where 10_000 <= it <= 30_000
type Delay = Int where 0 <= it <= 200

// The forecast prices the first path, so it's only as good as this.
test "with no errors, replanning asks for the push that the first path did" (
  height: Height,
  beyond_km: Kilometers,
  aside_km: Kilometers,
  delay_s: Delay,
) {
  gate = State {
    position: vec3(1000.0 * F64(beyond_km), 1000.0 * F64(aside_km), 7400.0),
    velocity: vec3(358.0, 0.0, -61.0),
  }

  var state = State {
    position: vec3(-714_000.0, 0.0, F64(height)),
    velocity: vec3(1680.0, 0.0, 0.0),
  }

  first = Path(state, gate, F64(680 + delay_s))
  for tick in 0..(676 + delay_s) * moon.ticks_per_second {
    flown_s = F64(tick) * moon.tick_s
    push = Path(state, gate, first.seconds - flown_s).push_at(moon.tick_s / 2.0)
    planned = first.push_at(flown_s + moon.tick_s / 2.0)

    // That's 0.1% of braking at full throttle.
    expect push.length().is_near(planned.length(), 0.003)
    state = state.after_tick(push)
  }
}
