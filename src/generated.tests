// Missions that are made from a seed. Some tests name particular seeds, so keep the order of draws.
import random { Rng }
import ./mission { Amount, Gate, Lander, Mission, Offset, Phase, Positive, Site, Speed }
import ./recorded
import ./samples { bela, far_sighted, preferring, with_crater }

// A power of two, for a test's parameter whose sizes range widely.
pub type Doubling = Int where 0 <= it <= 12

fn between(edit rng: Rng, low: F64, high: F64) -> F64 { low + (high - low) * rng.float() }

// Each power of ten is as likely as the next.
fn roughly(edit rng: Rng, low: F64, high: F64) -> F64 { low * (high / low).pow(rng.float()) }

// Some of these can't throttle down to their own weight once their tanks are low.
fn invented_lander(edit rng: Rng) -> Lander {
  dry_kg = roughly(edit rng, 20.0, 20_000.0)
  fuel_kg = dry_kg * between(edit rng, 0.2, 1.5)
  Lander {
    dry_kg: Positive(dry_kg),
    fuel_kg: Positive(fuel_kg),
    reserve_kg: Amount(fuel_kg * between(edit rng, 0.0, 0.3)),
    throttle: mission.Throttle {
      min_n: Positive(dry_kg * 1.62 * between(edit rng, 0.05, 1.5)),
      max_n: Positive((dry_kg + fuel_kg) * 1.62 * between(edit rng, 1.3, 4.0)),
    },
    specific_impulse_s: between(edit rng, 150.0, 460.0),
    max_sink_m_s: 5.0,
    max_ground_speed_m_s: 1.0,
  }
}

// A gate from which this one might be reached in so many seconds.
fn gate_before(edit rng: Rng, gate: Gate, seconds: F64) -> Gate {
  forward_m_s = max(gate.forward_m_s + seconds * between(edit rng, -0.5, 1.5), 0.0)
  sink_m_s = max(gate.sink_m_s + seconds * between(edit rng, -0.4, 0.4), 0.0)
  drop_m =
    seconds * (max(sink_m_s + gate.sink_m_s, 0.0) / 2.0 + seconds * between(edit rng, 0.0, 0.08))
  run_m = seconds * (forward_m_s + gate.forward_m_s) / 2.0 * between(edit rng, 0.9, 1.1)
  Gate {
    altitude_m: Positive(gate.altitude_m + drop_m),
    short_of_site_m: Offset(gate.short_of_site_m + run_m),
    forward_m_s: Speed(forward_m_s),
    sink_m_s: Speed(sink_m_s),
  }
}

// A mission with no errors, and a lander and phases of its own. Its primary site has a crater
// that's seen from some height, and its other site is clear of it, from 5 m to 20 km away.
pub fn invented(seed: Int) -> Mission {
  var rng = random.new(seed), phases = List<Phase>()
  var gate = Gate {
    altitude_m: Positive(roughly(edit rng, 1.0, 100.0)),
    sink_m_s: Speed(between(edit rng, -2.0, 6.0)),
  }

  floor_m = gate.altitude_m * between(edit rng, 0.0, 0.9)
  for _ in 0..=rng.below(4) {
    seconds = mission.Seconds(roughly(edit rng, 1.0, 200.0).to_int() else panic("it's in range"))
    phases.insert(0, Phase { name: "a phase", seconds, to: gate })
    gate = gate_before(edit rng, gate, F64(seconds))
  }

  (distance_m, bearing) = (roughly(edit rng, 5.0, 20_000.0), between(edit rng, 0.0, 6.28))
  plan = Mission {
    name: "An invented mission",
    lander: invented_lander(edit rng),
    start: gate,
    phases,
    final_descent_m_s: Positive(roughly(edit rng, 0.3, 3.0)),
    diversion_floor_m: Amount(floor_m),
    sites: [
      Site { name: "Primary", downrange_m: 0.0, crossrange_m: 0.0, radius_m: 5.0 },
      Site {
        name: "Other",
        downrange_m: Offset(distance_m * bearing.cos()),
        crossrange_m: mission.Crossrange(distance_m * bearing.sin()),
        radius_m: 1.0,
      },
    ],
  }

  with_crater(
    plan,
    0,
    Amount(roughly(edit rng, floor_m + 0.1, 1.5 * gate.altitude_m)),
    radius_m: 1.0,
  )
}

// An invented mission with one clear site, and errors that often lose some of its trials.
pub fn invented_with_errors(seed: Int) -> Mission {
  var plan = invented(seed).without_hazards()
  plan.sites.truncate(1)
  plan.errors.thrust_percent = 20.0
  plan.errors.specific_impulse_percent = 20.0
  plan.errors.start_position_m = 20.0
  plan.errors.start_velocity_m_s = 2.0
  plan
}

// An invented mission with some of the limits on tilt and turning, and at least one.
pub fn invented_with_limits(seed: Int) -> Mission {
  var plan = invented(seed), rng = random.stream(seed, 1)
  while plan == invented(seed) {
    if rng.below(4) > 0 {
      plan.lander.max_turn_deg_s = mission.TurnRate(roughly(edit rng, 0.1, 720.0))
    }

    if rng.below(2) > 0 {
      plan.lander.max_touchdown_tilt_deg = mission.Tilt(roughly(edit rng, 1.0, 89.0))
    }

    for edit phase in plan.phases {
      if rng.below(2) > 0 {
        phase.max_tilt_deg = mission.Tilt(between(edit rng, 1.0, 89.0))
      }
    }
  }

  plan
}

// An invented mission with two more sites, any of which may have a crater, and a preferred site.
pub fn invented_with_preference(seed: Int) -> Mission {
  var rng = random.stream(seed, 2)
  var plan = if seed % 2 == 0 { invented(seed) } else { invented_with_limits(seed) }
  for name in ["Third", "Fourth"] {
    plan.sites.push(Site {
      name,
      downrange_m: Offset(5.0 * 2.0.powi(rng.below(12))),
      crossrange_m: mission.Crossrange(F64(rng.below(20))),
      radius_m: 1.0,
    })
  }

  first_seen_m = plan.sites[0].hazards[0].visible_below_m
  for site in 1..4 {
    if rng.below(3) > 0 { continue }
    plan = with_crater(plan, site, Amount(first_seen_m * 2.0.powi(1 - rng.below(3))), radius_m: 1.0)
  }

  preferring(plan, 1 + rng.below(3))
}

// Two descents and a hover among four sites, near and far, which show their craters one by one.
pub fn changing_its_mind(seed: Int) -> Mission {
  var rng = random.new(seed), plan = far_sighted(samples.far_refuge(800.0)).ideal()
  plan.start.altitude_m = 200.0
  plan.phases = plan.phases[1..]
  plan.phases[0].seconds = 25
  if seed % 4 == 0 { plan.phases[rng.below(3)].max_tilt_deg = 30.0 }
  plan.sites = List.filled_by(4, site => Site {
    name: "site {site}",
    downrange_m: Offset(if site == 0 { 0.0 } else { 50.0 * 2.0.powi(rng.below(8)) }),
    crossrange_m: mission.Crossrange(F64(50 * site)),
    radius_m: 10.0,
  })

  var visible_below_m = 250.0
  for site in 0..3 {
    visible_below_m *= 0.3 + 0.7 * rng.float()
    plan = with_crater(plan, site, Amount(visible_below_m), radius_m: 1.0)
  }

  preferring(plan, 1 + rng.below(2))
}

// A lander that sees its crater late, with little fuel to spare for either of two other sites. It
// may prefer one, turn slowly, or come down too hard wherever it goes.
pub fn hard_pressed(seed: Int) -> Mission {
  var rng = random.new(seed), plan = recorded.plan("too-hard-a-landing")
  plan.lander.fuel_kg = Positive(F64(55 + rng.below(25)))
  plan.lander.max_turn_deg_s = if rng.below(4) == 0 {
    none
  } else {
    mission.TurnRate(2.0.powi(rng.below(6)))
  }

  if rng.below(2) == 0 { plan.final_descent_m_s = 1.0 }
  plan.sites[0].hazards[0].visible_below_m = Amount(F64(10 + rng.below(50)))
  downrange_m = Offset(F64(rng.below(1000)))
  plan.sites.push(Site { ..plan.sites[bela], name: "Charu", downrange_m })
  if rng.below(2) == 0 { plan.preferred_site = "Charu" }
  plan
}
