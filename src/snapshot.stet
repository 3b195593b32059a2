// A lander at one instant. Flights and rehearsals share this, so it knows nothing of the world.
import ./moon { State }

pub data Snapshot { seconds: F64, state: State, fuel_kg: F64 }

pub fn Snapshot.new(ticks: Int, state: State, fuel_kg: F64) -> Snapshot {
  Snapshot { seconds: F64(ticks) * moon.tick_s, state, fuel_kg }
}

// The instant within a tick at which the lander reached the ground.
pub fn contact(above: Snapshot, below: Snapshot) -> Snapshot {
  share = above.state.altitude_m() / (above.state.altitude_m() - below.state.altitude_m())
  Snapshot {
    seconds: above.seconds + share * moon.tick_s,
    state: above.state.mix(below.state, share),
    fuel_kg: above.fuel_kg + share * (below.fuel_kg - above.fuel_kg),
  }
}
