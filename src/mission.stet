// The mission file, which describes a lander and its descent. Every number's range is checked here.
import json { Json }
import vectors { vec3 }
import ./moon { State, Vector }

// These ranges are far wider than any lunar landing needs. They keep the arithmetic finite.
pub type Amount = F64 where 0.0 <= it <= 1e7, "must be from 0 to 10,000,000"
pub type Positive = F64 where 0.001 <= it <= 1e7, "must be from 0.001 to 10,000,000"
pub type Offset = F64 where -5e6 <= it <= 5e6, "must be within 5,000 km"
pub type Crossrange = F64 where -5e5 <= it <= 5e5, "must be within 500 km"
pub type Speed = F64 where -5000.0 <= it <= 5000.0, "must be within 5,000 m/s"
pub type Tilt = F64 where 1.0 <= it <= 89.0, "must be from 1 to 89"
pub type TurnRate = F64 where 0.1 <= it <= 720.0, "must be from 0.1 to 720"
pub type Seconds = Int where 1 <= it <= 7200
pub type Name = Text where is_name(it), "must be one line of text, and not blank"

fn is_name(text: Str) -> Bool {
  not text.is_blank() and not text.char_list().any(c => c.is_unsafe_to_print())
}

pub data Throttle { min_n: Positive, max_n: Positive } where min_n <= max_n, "min_n is above max_n"

pub data Lander {
  dry_kg: Positive,
  fuel_kg: Positive,  // This includes the reserve.
  reserve_kg: Amount,
  throttle: Throttle,
  specific_impulse_s: F64 where 10.0 <= it <= 10_000.0, "must be from 10 to 10,000",
  // The hardest touchdown that the legs can take.
  max_sink_m_s: Positive,
  max_ground_speed_m_s: Positive,
  max_touchdown_tilt_deg: Tilt? = none,
  // How fast it can swing its engine round.
  max_turn_deg_s: TurnRate? = none,
} where reserve_kg <= fuel_kg, "reserve_kg is more than fuel_kg"

const standard_gravity = 9.80665

pub fn Lander.exhaust_m_s(self) -> F64 { @specific_impulse_s * standard_gravity }

// A point on the approach, and the velocity there. It's measured from whichever site is the target.
pub data Gate {
  altitude_m: Positive,
  short_of_site_m: Offset = 0.0,
  forward_m_s: Speed = 0.0,
  sink_m_s: Speed = 0.0,
}

pub fn Gate.state(self, site: Vector) -> State {
  State {
    position: moon.moved(site, vec3(-@short_of_site_m, 0.0, @altitude_m)),
    velocity: vec3(@forward_m_s, 0.0, -@sink_m_s),
  }
}

// A hover is a phase that ends at the gate where it began.
pub data Phase { name: Name, seconds: Seconds, to: Gate, max_tilt_deg: Tilt? = none }

pub type Phases = List<Phase>
  where ends_over_site(it), "must end directly above the site, with no forward speed"

fn ends_over_site(phases: [Phase]) -> Bool {
  phases.last() is some(last) and last.to.short_of_site_m == 0.0 and last.to.forward_m_s == 0.0
}

// The final descent is numbered as if it were one more phase.
pub fn is_final_descent(phases: [Phase], phase: Int) -> Bool { phase == phases.size }

pub type Chance = F64 where 0.0 <= it <= 1.0, "must be from 0 to 1"

// A circle of bad ground, which is placed from the center of its site.
pub data Hazard {
  name: Name,
  downrange_m: Offset = 0.0,
  crossrange_m: Crossrange = 0.0,
  radius_m: Positive,
  visible_below_m: Amount,
  chance: Chance = 1.0,  // that it's there, in any one trial
}

pub data Site {
  name: Name,
  downrange_m: Offset,
  crossrange_m: Crossrange,
  radius_m: Positive,
  hazards: List<Hazard> = [],
} where hazards.all(hazard => hazard.overlaps_site(radius_m)), "has a hazard that lies outside it"

fn Hazard.overlaps_site(self, site_radius_m: F64) -> Bool {
  @downrange_m.hypot(@crossrange_m) < @radius_m + site_radius_m
}

pub fn Site.center(self) -> Vector { vec3(@downrange_m, @crossrange_m, 0.0) }

pub fn Site.center_of(self, hazard: Hazard) -> Vector {
  moon.moved(@center(), vec3(hazard.downrange_m, hazard.crossrange_m, 0.0))
}

// A hazard is at the site that lists it, and at any other that it reaches into.
pub fn Site.is_reached_by(self, hazard: Hazard, owner: Site) -> Bool {
  @name == owner.name
    or moon.ground_offset(owner.center_of(hazard), @center()).length() < hazard.radius_m + @radius_m
}

// The first is the primary site.
pub type Sites = List<Site>
  where it.size > 0 and has_distinct_names(it), "must list one site or more, with different names"

fn has_distinct_names(sites: [Site]) -> Bool {
  Set.of(sites.map(site => site.name[..])).size == sites.size
}

pub type Spread = F64 where 0.0 <= it <= 10_000.0, "must be from 0 to 10,000"
pub type SmallSpread = F64 where 0.0 <= it <= 20.0, "must be from 0 to 20"

// `bias` is drawn once for each trial and axis, and `noise` for each reading. The sensor gives
// readings while the lander is below `below_m`.
pub data Sensor { bias: Spread = 0.0, noise: Spread = 0.0, below_m: Amount = 1e7 }

// The accelerometer works at any altitude.
pub data Accelerometer { bias: SmallSpread = 0.0, noise: SmallSpread = 0.0 }

pub data HazardCamera {
  range_m: Amount = 1e7,      // over the ground, to the nearest edge of a hazard
  miss_chance: Chance = 0.0,  // that it never sees a hazard, in any one trial
}

// The size of each error is its standard deviation.
pub data Errors {
  // The lander starts this far from where it believes it is, on each axis.
  start_position_m: Spread = 0.0,
  start_velocity_m_s: Spread = 0.0,
  thrust_percent: SmallSpread = 0.0,
  specific_impulse_percent: SmallSpread = 0.0,
  pointing_deg: SmallSpread = 0.0,
  fuel_gauge_kg: Spread = 0.0,
  accelerometer_m_s2: Accelerometer = Accelerometer {},
  altimeter_m: Sensor = Sensor {},
  velocimeter_m_s: Sensor = Sensor {},
  terrain_camera_m: Sensor = Sensor {},  // This gives the position over the ground.
  hazard_camera: HazardCamera = HazardCamera {},
}

// The same sensors, with nothing wrong with them.
pub fn Errors.zeroed(self) -> Errors {
  Errors {
    altimeter_m: Sensor { below_m: @altimeter_m.below_m },
    velocimeter_m_s: Sensor { below_m: @velocimeter_m_s.below_m },
    terrain_camera_m: Sensor { below_m: @terrain_camera_m.below_m },
    hazard_camera: HazardCamera { range_m: @hazard_camera.range_m },
  }
}

pub data Mission {
  name: Name,
  lander: Lander,
  start: Gate,
  phases: Phases,
  final_descent_m_s: Positive,  // After the last phase, the lander sinks at this rate.
  diversion_floor_m: Amount,    // No diversion may be planned to pass below this altitude.
  sites: Sites,
  preferred_site: Name? = none,  // the first choice for a diversion
  errors: Errors = Errors {},
}
  where phases.all(phase => phase.to.altitude_m > diversion_floor_m),
    "diversion_floor_m must be below the end of every phase",
    preferred_site is none or sites[1..].any(site => site.name == preferred_site),
    "preferred_site must be the name of a listed site other than the primary one"

pub Throttle is Json
pub Lander is Json
pub Gate is Json
pub Phase is Json
pub Hazard is Json
pub Site is Json
pub Sensor is Json
pub Accelerometer is Json
pub HazardCamera is Json
pub Errors is Json
pub Mission is Json

pub fn Mission.planned_start(self) -> State { @start.state(@sites[0].center()) }

pub fn Mission.without_errors(self) -> Mission { Mission { ..self, errors: @errors.zeroed() } }

pub fn Mission.without_hazards(self) -> Mission {
  Mission { ..self, sites: @sites.map(site => Site { ..site, hazards: [] }) }
}

// The mission as it's planned, when nothing goes wrong.
pub fn Mission.ideal(self) -> Mission { @without_errors().without_hazards() }

pub fn parse(source: [u8]) -> Mission {
  json.decode_strict<Mission>(source, accepts_non_finite: false)
}
