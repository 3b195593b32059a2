// Motion over a smooth, round Moon that doesn't turn.
//
// In every vector, x is downrange, y is crossrange and z is up. A position's x and y are meters
// along the ground, like a longitude and a latitude whose equator is the approach track, and its z
// is the altitude.
import vectors { Vec2, Vec3, vec2, vec3 }

pub type Vector = Vec3<F64>

pub const radius_m = 1_737_400.0
pub const gravitational_parameter = 4.9028e12  // m³/s²

// Any further to one side of the track is too near to a pole of the coordinates.
pub const corridor_m = 2e6

// The flight is integrated, measured and replanned once in each tick.
pub const ticks_per_second = 4
pub const tick_s = 1.0 / F64(ticks_per_second)

// The meters downrange and crossrange from one position to another that's near it.
pub fn ground_offset(from: Vector, to: Vector) -> Vec2<F64> {
  vec2((to.x - from.x) * (from.y / radius_m).cos(), to.y - from.y)
}

// The position that's these meters downrange, crossrange and up from another.
pub fn moved(from: Vector, meters: Vector) -> Vector {
  from + vec3(meters.x / (from.y / radius_m).cos(), meters.y, meters.z)
}

pub data State { position: Vector, velocity: Vector }

pub fn State.altitude_m(self) -> F64 { @position.z }
pub fn State.sink_m_s(self) -> F64 { -@velocity.z }
pub fn State.ground_speed_m_s(self) -> F64 { @velocity.xy().length() }
pub fn State.has_left_corridor(self) -> Bool { @position.y.abs() > corridor_m }

// Returns the state that's this share of the way to `other`.
pub fn State.mix(self, other: State, share: F64) -> State {
  State {
    position: @position.mix(other.position, share),
    velocity: @velocity.mix(other.velocity, share),
  }
}

// How the velocity changes with the engine off. That's gravity, and the turning of the local axes
// as they're carried over the curved ground.
pub fn State.free_acceleration(self) -> Vector {
  r = radius_m + @position.z
  v = @velocity
  slant = (@position.y / radius_m).tan()
  vec3(
    v.x * (v.y * slant - v.z) / r,
    -(v.x * v.x * slant + v.y * v.z) / r,
    (v.x * v.x + v.y * v.y) / r - gravitational_parameter / (r * r),
  )
}

fn State.position_rate(self) -> Vector {
  shrink = radius_m / (radius_m + @position.z)
  vec3(@velocity.x * shrink / (@position.y / radius_m).cos(), @velocity.y * shrink, @velocity.z)
}

// Advances by the midpoint method. `push` is the acceleration that the engine adds.
pub fn State.after_tick(self, push: Vector) -> State {
  middle = State {
    position: @position + @position_rate() * (tick_s / 2.0),
    velocity: @velocity + (@free_acceleration() + push) * (tick_s / 2.0),
  }

  State {
    position: @position + middle.position_rate() * tick_s,
    velocity: @velocity + (middle.free_acceleration() + push) * tick_s,
  }
}
