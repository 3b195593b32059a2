// Flies one trial, by passing commands and readings between the pilot and the world.
import random
import ./attitude
import ./briefing { Briefing, Situation }
import ./mission { Mission }
import ./moon { State, Vector }
import ./pilot { Entry, Pilot }
import ./signals { Command, Readings }
import ./snapshot { Snapshot, contact }
import ./terrain
import ./world { World }

// How things really stand at one instant.
fn truth_of(world: World, ticks: Int) -> Snapshot {
  Snapshot(ticks, world.state, world.engine.fuel_kg)
}

// The flight at one whole second.
pub data Sample {
  truth: Snapshot,
  on_board: Situation,
  thrust_n: F64?,  // none once the tank is empty
  direction: Vector,
}

// An error can put the start below the ground, and then there's no flight.
pub type Finish = touched_down | given_up | started_underground

pub data Ending {
  truth: Snapshot,
  finish: Finish,
  site: Int,      // the last one that the lander was aiming for
  hazard: Text?,  // the name of the hazard that it ended on or over
  tilt_deg: F64,  // in the last tick
}

pub data Flight { samples: List<Sample>, log: List<Entry>, ending: Ending }

// A pilot that has no world to look at, and is given just this briefing and these readings.
spec fn isolated_pilot(briefing: Briefing, history: [CallOf<World.measure>]) -> Pilot? {
  latest = history.last() else return new_pilot(briefing)
  after_reading(try isolated_pilot(briefing, history[..history.size - 1]), try latest.result)
}

// Only claims call these three. To a proof, none stands for a call that doesn't return.
fn new_pilot(briefing: Briefing) -> Pilot? { Pilot(briefing) }

fn next_command(take pilot: Pilot) -> Command? { pilot.steer() }

fn after_reading(take pilot: Pilot, readings: Readings) -> Pilot? {
  _ = pilot.steer()
  pilot.observe(readings)
  pilot
}

// A trial's errors depend only on the seed and its number.
pub fn fly(plan: Mission, seed: Int, trial: Int) -> Flight {
  // The briefing comes from the mission alone, so it has nothing of this trial's truth in it.
  claim before fly_briefed(_, briefing, _, _) { identical(briefing, Briefing(plan)) }
  claim identical(result, fly_briefed(plan, Briefing(plan), seed, trial))

  fly_briefed(plan, Briefing(plan), seed, trial)
}

// The pilot may be briefed for other errors than those that the world has.
pub fn fly_briefed(plan: Mission, briefing: Briefing, seed: Int, trial: Int) -> Flight {
  // The pilot is told nothing but what the sensors have just read.
  claim before Pilot.observe(_, told) {
    last World.measure returned measured and identical(measured, told)
  }

  // Each command is the one that the briefing and the readings so far lead to, so the truth can't
  // reach guidance in any other way, before the flight or during it.
  claim before World.advance(_, command) {
    isolated_pilot(briefing, World.measure.calls) is some(alone)
      and next_command(alone) is some(expected)
      and identical(command, expected)
  }

  // The same goes for the site that it's judged against, and the decisions that are reported.
  claim isolated_pilot(briefing, World.measure.calls) is some(alone)
    and result.ending.site == alone.helm.leg.site
    and identical(result.log, alone.log)

  // The camera reports a site only when the lander is truly low enough to see a hazard in it.
  claim every World.measure(measured_in) returned readings {
    every index in readings.unsafe_sites {
      terrain.could_show_hazard(plan, index, measured_in.state.position.z)
    }
  }

  // Only a lander that was in the air can touch down, and every such lander is flown.
  claim last World.new returned made
    and (result.ending.finish != :started_underground) == (made.state.position.z > 0.0)

  // It's judged on the ground that's really under it, whatever the pilot believes.
  claim last World.new returned made
    and result.ending.hazard == made.terrain.hazard_at(result.ending.truth.state.position)

  // The engine fires once for each reading, so no push goes uncounted.
  claim before World.advance(_, _) { World.advance.calls.size == World.measure.calls.size }

  // In every tick, the engine is held to the throttle range of this mission's lander.
  claim every World.advance returned thrust {
    if thrust is some(thrust_n) {
      plan.lander.throttle.min_n <= thrust_n <= plan.lander.throttle.max_n
    }
  }

  var world = World(plan, random.stream(seed, trial)), pilot = Pilot(briefing)
  var samples = List<Sample>(), now = truth_of(world, 0)
  starts_in_air = now.state.altitude_m() > 0.0
  var is_on_ground = not starts_in_air
  for tick in 0..briefing.tick_limit() {
    invariant isolated_pilot(briefing, World.measure.calls) is some(alone)
      and (is_on_ground or identical(alone, pilot))
      and pilot.helm.leg == alone.helm.leg
      and identical(pilot.log, alone.log)

    if is_on_ground or now.state.has_left_corridor() { break }
    on_board = pilot.situation()  // before this tick's turn
    command = pilot.steer()
    thrust_n = world.advance(command)
    if tick % moon.ticks_per_second == 0 {
      samples.push(Sample { truth: now, on_board, thrust_n, direction: command.direction })
    }

    next = truth_of(world, tick + 1)
    is_on_ground = next.state.altitude_m() <= 0.0
    now = if is_on_ground { contact(now, next) } else { next }
    if not is_on_ground { pilot.observe(world.measure()) }
  }

  finish: Finish = if not starts_in_air {
    :started_underground
  } else if is_on_ground {
    :touched_down
  } else {
    :given_up
  }

  hazard = world.terrain.hazard_at(now.state.position)
  tilt_deg = attitude.tilt_deg(pilot.helm.direction)
  Flight {
    samples,
    log: pilot.log,
    ending: Ending { truth: now, finish, site: pilot.helm.leg.site, hazard, tilt_deg },
  }
}
