// Flies one leg after another, by turning an estimate into a command in each tick.
import ./attitude
import ./briefing { Briefing, Leg }
import ./engine
import ./guidance { Path }
import ./moon { State, Vector }
import ./signals { Command }

// A path, and the time that its leg had left when it was planned. The last seconds before a gate
// are flown on the latest one.
data Planned { path: Path, seconds_left: F64 }

pub type Helm {
  pub readonly leg: Leg,
  pub readonly direction: Vector,  // the way that the lander points now
  planned: Planned? = none,        // for this leg
}
  // Nothing else turns the lander, so a turn carries on across phases and diversions.
  claim every method except [steer] { identical(@direction, old @direction) }

pub fn Helm.new(leg: Leg, direction: Vector) -> Helm { Helm { leg, direction } }

// The lander begins its flight already pointing along its first push.
pub fn Helm.at_start(briefing: Briefing) -> Helm {
  var helm = Helm { leg: briefing.leg(0, 0), direction: attitude.upright }
  helm.direction = attitude.along(helm.replan(briefing, briefing.start))
  helm
}

pub fn Helm.begin(edit self, leg: Leg) {
  @leg = leg
  @planned = none
}

pub fn Helm.count_tick(edit self, briefing: Briefing) {
  if briefing.is_final(@leg) { return }
  @leg.ticks_left -= 1
  if @leg.ticks_left == 0 { @begin(briefing.leg(@leg.site, @leg.phase + 1)) }
}

// Replans, and returns the command for the next tick.
pub fn Helm.steer(edit self, briefing: Briefing, estimate: State, fuel_kg: F64) -> Command {
  claim @leg == old @leg

  // The engine burns in the direction that one tick's turn leads to, at this lander's rate.
  claim attitude.turn.calls.size == 1
  claim last attitude.turn(from, _, rate) returned turned
    and identical(from, old @direction)
    and identical(rate, briefing.lander.max_turn_deg_s)
    and identical(@direction, turned)
    and identical(result.direction, turned)

  lander = briefing.lander
  push = @replan(briefing, estimate)
  aim = attitude.along(push)
  @direction = attitude.turn(@direction, aim, lander.max_turn_deg_s)

  // Until the turn is done, only a part of the push lies along the engine.
  push_m_s2 = if @direction == aim { push.length() } else { push.dot(@direction) }
  Command {
    thrust_n: engine.limit_thrust(lander.throttle, push_m_s2 * (lander.dry_kg + fuel_kg)),
    direction: @direction,
  }
}

// Returns the push that guidance wants, within this phase's tilt limit.
fn Helm.replan(edit self, briefing: Briefing, estimate: State) -> Vector {
  wanted = if briefing.is_final(@leg) {
    @push_to_ground(briefing, estimate)
  } else {
    @push_to_gate(briefing, estimate)
  }

  attitude.limit_tilt(wanted, briefing.max_tilt_deg(@leg))
}

fn Helm.push_to_gate(edit self, briefing: Briefing, estimate: State) -> Vector {
  seconds_left = @leg.seconds_left()
  planned = match @planned {
    some(held) if seconds_left < guidance.shortest_s => held
    else => Planned {
      path: Path.through(estimate, briefing.gate(@leg), seconds_left),
      seconds_left,
    }
  }

  @planned = planned
  planned.path.push_at(planned.seconds_left - seconds_left + moon.tick_s / 2.0)
}

fn Helm.push_to_ground(self, briefing: Briefing, estimate: State) -> Vector {
  path = Path.sinking(estimate, briefing.sites[@leg.site].center, briefing.final_descent_m_s)
  path.push_at(moon.tick_s / 2.0)
}
