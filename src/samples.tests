// Missions for the tests to fly, and helpers for reading the results.
import random { Rng }
import ./mission { Amount, Gate, Hazard, Lander, Mission, Offset, Phase, Positive, Site, Speed }
import ./moon { Vector }

pub const example_json: Str = embed "../examples/kalpana.json"

pub fn example() -> Mission {
  mission.parse(example_json) catch e { panic("{e}") }
}

const limited_json: Str = embed "../examples/kalpana-limited.json"

// The second example, which has limits on tilt and turning.
pub fn limited() -> Mission {
  mission.parse(limited_json) catch e { panic("{e}") }
}

// The example, with no errors or hazards.
pub fn perfect() -> Mission { example().ideal() }

// Its engine and its camera vary so much that trials end in several ways.
pub fn risky() -> Mission {
  var plan = example().without_hazards()
  plan.errors.specific_impulse_percent = 5.0
  plan.errors.terrain_camera_m.bias = 20.0
  plan
}

// The third trial of seed 14 has too little thrust to brake, and crashes with 241 kg in its tank.
pub fn uneven_engine() -> Mission {
  var plan = Mission {
    ..perfect(),
    name: "An uneven engine",
    errors: mission.Errors { thrust_percent: 5.0 },
  }

  plan.sites.truncate(1)
  plan
}

// Adds a crater that covers the middle of a site.
pub fn with_crater(
  take plan: Mission,
  site: Int,
  visible_below_m: Amount,
  radius_m: Positive = 20.0,
) -> Mission {
  plan.sites[site].hazards.push(Hazard { name: "a crater", radius_m, visible_below_m })
  plan
}

// The example's last four phases, with fuel to spare. A crater at the edge of site A is seen at
// once, and site B is 8 km away.
pub fn far_refuge(min_n: Positive) -> Mission {
  var plan = perfect()
  plan.lander.dry_kg = 800.0
  plan.lander.fuel_kg = 400.0
  plan.lander.throttle.min_n = min_n
  plan.start = plan.phases[1].to
  plan.phases = plan.phases[2..]
  crater = Hazard { name: "a crater", downrange_m: 20.0, radius_m: 5.0, visible_below_m: 1000.0 }
  plan.sites = [
    Site { name: "A", downrange_m: 0.0, crossrange_m: 0.0, radius_m: 30.0, hazards: [crater] },
    Site { name: "B", downrange_m: 8000.0, crossrange_m: 0.0, radius_m: 30.0 },
  ]

  plan
}

// After the flight to B, it would be too light for its lowest throttle to let it down.
pub fn too_light() -> Mission {
  var plan = far_refuge(1690.0)
  plan.phases[1].seconds = 180
  plan.phases[1].to.altitude_m = 50.0
  plan.phases[2].to.altitude_m = 50.0
  plan
}

fn between(edit rng: Rng, low: F64, high: F64) -> F64 { low + (high - low) * rng.float() }

// Each power of ten is as likely as the next.
fn roughly(edit rng: Rng, low: F64, high: F64) -> F64 { low * (high / low).pow(rng.float()) }

// Some of these can't throttle down to their own weight once their tanks are low.
fn invented_lander(edit rng: Rng) -> Lander {
  dry_kg = roughly(edit rng, 20.0, 20_000.0)
  fuel_kg = dry_kg * between(edit rng, 0.2, 1.5)
  Lander {
    dry_kg: Positive(dry_kg),
    fuel_kg: Positive(fuel_kg),
    reserve_kg: Amount(fuel_kg * between(edit rng, 0.0, 0.3)),
    throttle: mission.Throttle {
      min_n: Positive(dry_kg * 1.62 * between(edit rng, 0.05, 1.5)),
      max_n: Positive((dry_kg + fuel_kg) * 1.62 * between(edit rng, 1.3, 4.0)),
    },
    specific_impulse_s: between(edit rng, 150.0, 460.0),
    max_sink_m_s: 5.0,
    max_ground_speed_m_s: 1.0,
  }
}

// A gate from which this one might be reached in so many seconds.
fn gate_before(edit rng: Rng, gate: Gate, seconds: F64) -> Gate {
  forward_m_s = max(gate.forward_m_s + seconds * between(edit rng, -0.5, 1.5), 0.0)
  sink_m_s = max(gate.sink_m_s + seconds * between(edit rng, -0.4, 0.4), 0.0)
  drop_m =
    seconds * (max(sink_m_s + gate.sink_m_s, 0.0) / 2.0 + seconds * between(edit rng, 0.0, 0.08))
  run_m = seconds * (forward_m_s + gate.forward_m_s) / 2.0 * between(edit rng, 0.9, 1.1)
  Gate {
    altitude_m: Positive(gate.altitude_m + drop_m),
    short_of_site_m: Offset(gate.short_of_site_m + run_m),
    forward_m_s: Speed(forward_m_s),
    sink_m_s: Speed(sink_m_s),
  }
}

// A mission with no errors, and a lander and phases of its own. Its primary site has a crater
// that's seen from some height, and its other site is clear of it, from 5 m to 20 km away.
pub fn invented(seed: Int) -> Mission {
  var rng = random.new(seed), phases = List<Phase>()
  var gate = Gate {
    altitude_m: Positive(roughly(edit rng, 1.0, 100.0)),
    sink_m_s: Speed(between(edit rng, -2.0, 6.0)),
  }

  floor_m = gate.altitude_m * between(edit rng, 0.0, 0.9)
  for _ in 0..=rng.below(4) {
    seconds = mission.Seconds(roughly(edit rng, 1.0, 200.0).to_int() else panic("it's in range"))
    phases.insert(0, Phase { name: "a phase", seconds, to: gate })
    gate = gate_before(edit rng, gate, F64(seconds))
  }

  (distance_m, bearing) = (roughly(edit rng, 5.0, 20_000.0), between(edit rng, 0.0, 6.28))
  plan = Mission {
    name: "An invented mission",
    lander: invented_lander(edit rng),
    start: gate,
    phases,
    final_descent_m_s: Positive(roughly(edit rng, 0.3, 3.0)),
    diversion_floor_m: Amount(floor_m),
    sites: [
      Site { name: "Primary", downrange_m: 0.0, crossrange_m: 0.0, radius_m: 5.0 },
      Site {
        name: "Other",
        downrange_m: Offset(distance_m * bearing.cos()),
        crossrange_m: mission.Crossrange(distance_m * bearing.sin()),
        radius_m: 1.0,
      },
    ],
  }

  with_crater(
    plan,
    0,
    Amount(roughly(edit rng, floor_m + 0.1, 1.5 * gate.altitude_m)),
    radius_m: 1.0,
  )
}

// An invented mission with one clear site, and errors that often lose some of its trials.
pub fn invented_with_errors(seed: Int) -> Mission {
  var plan = invented(seed).without_hazards()
  plan.sites.truncate(1)
  plan.errors.thrust_percent = 20.0
  plan.errors.specific_impulse_percent = 20.0
  plan.errors.start_position_m = 20.0
  plan.errors.start_velocity_m_s = 2.0
  plan
}

// An invented mission with some of the limits on tilt and turning, and at least one.
pub fn invented_with_limits(seed: Int) -> Mission {
  var plan = invented(seed), rng = random.stream(seed, 1)
  while plan == invented(seed) {
    if rng.below(4) > 0 {
      plan.lander.max_turn_deg_s = mission.TurnRate(roughly(edit rng, 0.1, 720.0))
    }

    if rng.below(2) > 0 {
      plan.lander.max_touchdown_tilt_deg = mission.Tilt(roughly(edit rng, 1.0, 89.0))
    }

    for edit phase in plan.phases {
      if rng.below(2) > 0 {
        phase.max_tilt_deg = mission.Tilt(between(edit rng, 1.0, 89.0))
      }
    }
  }

  plan
}

pub fn degrees_between(one: Vector, other: Vector) -> F64 {
  one.cross(other).length().atan2(one.dot(other)).to_degrees()
}

// The rest of the report's first line that begins with this label, split into words.
pub fn cells(report: Str, label: Str) -> List<Text> {
  for line in report.lines() {
    if line.trim().strip_prefix(label) is some(rest) { return rest.words().map(word => "{word}") }
  }

  panic("the report has no such line")
}
