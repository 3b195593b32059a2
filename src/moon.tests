fn coast(start: State, seconds: Int) -> State {
  var state = start
  for _ in 0..seconds * ticks_per_second { state = state.after_tick(Vec3.zero()) }
  state
}

test "a dropped stone falls at 1.62 m/s²" {
  end = coast(State { position: vec3(0.0, 0.0, 100.0), velocity: Vec3.zero() }, 10)
  expect end.sink_m_s().is_near(16.24, 0.01)
  expect end.altitude_m().is_near(100.0 - 81.2, 0.05)
}

test "a circular orbit at 100 km keeps its height, and takes 7,067 s" {
  end = coast(State { position: vec3(0.0, 0.0, 1e5), velocity: vec3(1633.504, 0.0, 0.0) }, 7067)
  expect end.altitude_m().is_near(1e5, 1.0)
  expect (end.position.x / radius_m).to_degrees().is_near(360.0, 0.05)
}

// The model below is Newton's law in fixed axes at the Moon's center, where nothing is curved.
data Axes { downrange: Vector, crossrange: Vector, up: Vector }

fn axes_at(up: Vector) -> Axes {
  downrange = vec3(-up.y, up.x, 0.0).normalize_or_zero()
  Axes { downrange, crossrange: up.cross(downrange), up }
}

fn Axes.to_fixed(self, local: Vector) -> Vector {
  @downrange * local.x + @crossrange * local.y + @up * local.z
}

fn in_fixed_axes(state: State) -> (Vector, Vector) {
  longitude = state.position.x / 1_737_400.0
  latitude = state.position.y / 1_737_400.0
  up = vec3(longitude.cos() * latitude.cos(), longitude.sin() * latitude.cos(), latitude.sin())
  (up * (1_737_400.0 + state.position.z), axes_at(up).to_fixed(state.velocity))
}

test "a slanting, powered arc matches Newton's law in fixed axes" {
  push = vec3(-1.9, 0.3, each(0.0, 0.8))
  var state = State {
    position: vec3(-7e5, each(0.0, 9e4), 3e4),
    velocity: vec3(1680.0, 150.0, 5.0),
  }

  start = in_fixed_axes(state)
  var position = start.0, velocity = start.1
  for _ in 0..20_000 {
    position += velocity * 0.005
    up = position.normalize_or_zero()
    velocity += (axes_at(up).to_fixed(push) - up * (4.9028e12 / position.length_squared())) * 0.01
    position += velocity * 0.005
  }

  for _ in 0..200 * ticks_per_second { state = state.after_tick(push) }
  end = in_fixed_axes(state)
  expect (end.0 - position).length() < 0.05
  expect (end.1 - velocity).length() < 0.001
}

test "a short offset is as long as the straight line, however far it is from the track" {
  from = vec3(3000.0, each(0.0, 5e5, -5e5), 0.0)
  to = from + each(vec3(30.0, 0.0, 0.0), vec3(-20.0, 25.0, 0.0))
  ends = [from, to].map(position => in_fixed_axes(State { position, velocity: Vec3.zero() }).0)
  expect ground_offset(from, to).length().is_near((ends[1] - ends[0]).length(), 0.001)
}
