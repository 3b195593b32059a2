type Meters = Int where 0 <= it <= 30_000
type Pace = Int where -1700 <= it <= 1700
type Span = Int where 1 <= it <= 7200

data Point { x: Meters, y: Meters, z: Meters, u: Pace, v: Pace, w: Pace }

fn Point.state(self) -> State {
  State { position: vec3(F64(@x), F64(@y), F64(@z)), velocity: vec3(F64(@u), F64(@v), F64(@w)) }
}

test "a path joins its two states" (from: Point, to: Point, seconds: Span) {
  path = Path(from.state(), to.state(), F64(seconds))
  expect path.state_at(0.0) == from.state()
  end = path.state_at(F64(seconds))
  expect (end.position - to.state().position).length() < 1e-6
  expect (end.velocity - to.state().velocity).length() < 1e-6
}

test "a hover holds up the lander's weight, and nothing more" {
  still = State { position: vec3(5.0, 7.0, 150.0), velocity: vec3(0.0, 0.0, 0.0) }
  expect (Path(still, still, 20.0).push_at(each(0.0, 20.0)) - vec3(0.0, 0.0, 1.624)).length() < 1e-3
}

test "replanning in each tick brakes from orbit to a gate" {
  gate = State { position: vec3(-31_000.0, 0.0, 7400.0), velocity: vec3(358.0, 0.0, -61.0) }
  var state = State {
    position: vec3(-745_000.0, 900.0, 30_000.0),
    velocity: vec3(1680.0, 0.0, 0.0),
  }

  for ticks_left in reverse 1..=680 * moon.ticks_per_second {
    path = Path(state, gate, F64(ticks_left) * moon.tick_s)
    state = state.after_tick(path.push_at(moon.tick_s / 2.0))
  }

  expect (state.position - gate.position).length() < 0.01
  expect (state.velocity - gate.velocity).length() < 0.01
}

test "the lowest altitude is the lowest that a close search finds" (
  from: Point,
  to: Point,
  seconds: Span,
) {
  path = Path(from.state(), to.state(), F64(seconds))
  altitudes = List.filled_by(2001, i => path.state_at(F64(i * seconds) / 2000.0).altitude_m())
  searched = altitudes.min() else panic("it isn't empty")
  expect searched - 1e-6 * (3e4 + 1700.0 * F64(seconds))
    <= path.lowest_altitude_m()
    <= searched + 1e-6
}
