// Flies one leg after another, by turning an estimate into a command in each tick.
import vectors { vec3 }
import ./attitude
import ./briefing { Briefing, Leg }
import ./engine
import ./guidance { Path }
import ./moon { State, Vector }
import ./signals { Command }

// A path, and the time that its leg had left when it was planned. The last seconds before a gate
// are flown on the latest one.
data Planned { path: Path, seconds_left: F64 }

pub type Helm {
  pub readonly leg: Leg,
  planned: Planned? = none,  // for this leg
}

pub fn Helm.new(leg: Leg) -> Helm { Helm { leg } }

pub fn Helm.begin(edit self, leg: Leg) {
  @leg = leg
  @planned = none
}

pub fn Helm.count_tick(edit self, briefing: Briefing) {
  if briefing.is_final(@leg) { return }
  @leg.ticks_left -= 1
  if @leg.ticks_left == 0 { @begin(briefing.leg(@leg.site, @leg.phase + 1)) }
}

// Replans, and returns the command for the next tick.
pub fn Helm.steer(edit self, briefing: Briefing, estimate: State, fuel_kg: F64) -> Command {
  claim @leg == old @leg

  wanted = if briefing.is_final(@leg) {
    @push_to_ground(briefing, estimate)
  } else {
    @push_to_gate(briefing, estimate)
  }

  push = attitude.limit_tilt(wanted, briefing.max_tilt_deg(@leg))
  lander = briefing.lander
  Command {
    thrust_n: engine.limit_thrust(lander.throttle, push.length() * (lander.dry_kg + fuel_kg)),
    // The engine burns even when no push is wanted, so it has to point somewhere.
    direction: push.normalize() else vec3(0.0, 0.0, 1.0),
  }
}

fn Helm.push_to_gate(edit self, briefing: Briefing, estimate: State) -> Vector {
  seconds_left = @leg.seconds_left()
  planned = match @planned {
    some(held) if seconds_left < guidance.shortest_s => held
    else => Planned {
      path: Path.through(estimate, briefing.gate(@leg), seconds_left),
      seconds_left,
    }
  }

  @planned = planned
  planned.path.push_at(planned.seconds_left - seconds_left + moon.tick_s / 2.0)
}

fn Helm.push_to_ground(self, briefing: Briefing, estimate: State) -> Vector {
  path = Path.sinking(estimate, briefing.sites[@leg.site], briefing.final_descent_m_s)
  path.push_at(moon.tick_s / 2.0)
}
