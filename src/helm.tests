// These tests fly landers with limits on tilt and turning.
import random
import ./flight
import ./generated
import ./mission
import ./pilot { Pilot }
import ./results { degrees_between }
import ./samples
import ./world { World }

test "no lander turns faster than its limit, or leaves a phase's tilt limit once it's within it" (
  seed: u16,
  is_noisy: Bool,
) {
  var plan = generated.invented_with_limits(seed)
  if is_noisy {
    plan.errors = mission.Errors { ..samples.example().errors, start_position_m: 5.0 }
  }

  var world = World(plan, random.new(seed)), pilot = Pilot(Briefing(plan))
  var ticks = List<(Int, moon.Vector)>()
  while world.state.altitude_m() > 0.0 and ticks.size < 8000 {
    command = pilot.steer()
    ticks.push((min(pilot.helm.leg.phase, plan.phases.size - 1), command.direction))
    _ = world.advance(command)
    pilot.observe(world.measure())
  }

  for i in 1..ticks.size {
    ((_, earlier), (phase, direction)) = (ticks[i - 1], ticks[i])
    expect direction.length().is_near(1.0, 1e-12)
    if plan.lander.max_turn_deg_s is some(rate) {
      expect degrees_between(earlier, direction) <= rate / 4.0 + 1e-9
    }

    if plan.phases[phase].max_tilt_deg is some(limit) {
      least_upward = limit.to_radians().cos() - 1e-12
      expect earlier.z < least_upward or direction.z >= least_upward
    }
  }
}

test "a lander that points away from the push that it wants burns at its lowest throttle" {
  // From a hover, it's asked to drop faster than it would fall.
  var plan = samples.far_refuge(800.0).ideal()
  plan.lander.max_turn_deg_s = 20.0
  plan.phases[1].seconds = 20
  flown = flight.fly(plan, 1, 1)
  for second in 0..4 {
    sample = flown.samples[12 + second]
    expect sample.thrust_n == 800.0
    expect sample.direction.z.acos().to_degrees().is_near(5.0 + 20.0 * F64(second), 1e-6)
  }
}
