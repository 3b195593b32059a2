// The software on board. It's given a Briefing and then Readings, and nothing else of the world.
import vectors { vec3 }
import ./briefing { Briefing, Leg }
import ./engine
import ./guidance { Path }
import ./moon { State, Vector }
import ./navigation { Navigator }
import ./signals { Command, Readings }

// This close to a gate, the last path is kept. Replanning would answer noise with ever more thrust.
const hold_s = 4.0

pub type Pilot {
  pub readonly leg: Leg,
  pub readonly fuel_kg: F64,  // by the gauge
  briefing: Briefing,
  navigator: Navigator,
  path: Path? = none,  // the latest that was planned for this leg
}

pub fn Pilot.new(take briefing: Briefing) -> Pilot {
  Pilot {
    leg: briefing.leg(0, 0),
    fuel_kg: briefing.lander.fuel_kg,
    navigator: Navigator(briefing.start, briefing.errors),
    briefing,
  }
}

pub fn Pilot.estimate(self) -> State { @navigator.estimate }

// Takes the readings at the end of a tick.
pub fn Pilot.observe(edit self, readings: Readings) {
  @navigator.update(readings)
  @fuel_kg = readings.fuel_kg
  if @briefing.is_final(@leg) { return }
  @leg.ticks_left -= 1
  if @leg.ticks_left == 0 {
    @leg = @briefing.leg(@leg.site, @leg.phase + 1)
    @path = none
  }
}

// Replans, and returns the command for the next tick.
pub fn Pilot.steer(edit self) -> Command {
  push = if @briefing.is_final(@leg) { @push_to_ground() } else { @push_to_gate() }
  lander = @briefing.lander
  Command {
    thrust_n: engine.limit_thrust(lander.throttle, push.length() * (lander.dry_kg + @fuel_kg)),
    // The engine burns even when no push is wanted, so it has to point somewhere.
    direction: push.normalize() else vec3(0.0, 0.0, 1.0),
  }
}

fn Pilot.push_to_gate(edit self) -> Vector {
  seconds_left = @leg.seconds_left()
  path = match @path {
    some(held) if seconds_left < hold_s => held
    else => Path(@estimate(), @briefing.gate(@leg), seconds_left)
  }

  @path = path
  path.push_at(path.seconds - seconds_left + moon.tick_s / 2.0)
}

fn Pilot.push_to_ground(self) -> Vector {
  path = Path.sinking(@estimate(), @briefing.sites[@leg.site], @briefing.final_descent_m_s)
  path.push_at(moon.tick_s / 2.0)
}
