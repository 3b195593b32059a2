// The examples, and fixed missions that are made from them.
import ./mission { Amount, Hazard, Mission, Positive, Site }

pub const example_json: Str = embed "../examples/kalpana.json"

pub fn example() -> Mission {
  mission.parse(example_json) catch e { panic("{e}") }
}

const limited_json: Str = embed "../examples/kalpana-limited.json"

// The second example, which has limits on tilt and turning.
pub fn limited() -> Mission {
  mission.parse(limited_json) catch e { panic("{e}") }
}

// The sites of both examples.
pub const asha = 0
pub const bela = 1
pub const charu = 2
pub const disha = 3

// The seconds at which the example's last three phases begin, and its final descent.
pub const vertical_descent_s = 872
pub const second_hover_s = 972
pub const slow_descent_s = 994
pub const final_descent_s = 1049

// With no errors, the lander can now afford Bela or Charu with over 16 kg to spare, but not Disha.
pub const hovering_s = second_hover_s + 8

// The example, with no errors or hazards.
pub fn perfect() -> Mission { example().ideal() }

// Its engine and its camera vary so much that trials end in several ways.
pub fn risky() -> Mission {
  var plan = example().without_hazards()
  plan.errors.specific_impulse_percent = 5.0
  plan.errors.terrain_camera_m.bias = 20.0
  plan
}

// The third trial of seed 14 has too little thrust to brake, and crashes with 241 kg in its tank.
pub fn uneven_engine() -> Mission {
  var plan = Mission {
    ..perfect(),
    name: "An uneven engine",
    errors: mission.Errors { thrust_percent: 5.0 },
  }

  plan.sites.truncate(1)
  plan
}

// Adds a crater that covers the middle of a site.
pub fn with_crater(
  take plan: Mission,
  site: Int,
  visible_below_m: Amount,
  radius_m: Positive = 20.0,
) -> Mission {
  plan.sites[site].hazards.push(Hazard { name: "a crater", radius_m, visible_below_m })
  plan
}

// Its hazard camera sees any distance over the ground.
pub fn far_sighted(take plan: Mission) -> Mission {
  plan.errors.hazard_camera.range_m = 1e7
  plan
}

pub fn preferring(plan: Mission, site: Int) -> Mission {
  Mission { ..plan, preferred_site: plan.sites[site].name }
}

// The example's last four phases, with fuel to spare. A crater at the edge of site A is seen at
// once, and site B is 8 km away.
pub fn far_refuge(min_n: Positive) -> Mission {
  var plan = perfect()
  plan.lander.dry_kg = 800.0
  plan.lander.fuel_kg = 400.0
  plan.lander.throttle.min_n = min_n
  plan.start = plan.phases[1].to
  plan.phases = plan.phases[2..]
  crater = Hazard { name: "a crater", downrange_m: 20.0, radius_m: 5.0, visible_below_m: 1000.0 }
  plan.sites = [
    Site { name: "A", downrange_m: 0.0, crossrange_m: 0.0, radius_m: 30.0, hazards: [crater] },
    Site { name: "B", downrange_m: 8000.0, crossrange_m: 0.0, radius_m: 30.0 },
  ]

  plan
}

// After the flight to B, it would be too light for its lowest throttle to let it down.
pub fn too_light() -> Mission {
  var plan = far_refuge(1690.0)
  plan.phases[1].seconds = 180
  plan.phases[1].to.altitude_m = 50.0
  plan.phases[2].to.altitude_m = 50.0
  plan
}
