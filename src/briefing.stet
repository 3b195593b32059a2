// What the software on board is told before the flight, and where it is in that plan.
import ./mission { Errors, Lander, Mission, Phases, Positive, Tilt, is_final_descent }
import ./moon { State, Vector }

// A site, without its hazards.
pub data Target { center: Vector, radius_m: Positive }

pub data Briefing {
  lander: Lander,
  start: State,
  phases: Phases,
  final_descent_m_s: Positive,
  diversion_floor_m: F64,
  sites: List<Target>,
  preferred_site: Int?,  // an index into the sites
  errors: Errors,
}

pub fn Briefing.new(plan: Mission) -> Briefing {
  // The lander prefers the site that the mission names, and none if it names none.
  claim if result.preferred_site is some(site) {
    0 <= site < plan.sites.size and plan.sites[site].name == plan.preferred_site
  } else {
    plan.preferred_site is none
  }

  Briefing {
    lander: plan.lander,
    start: plan.planned_start(),
    phases: plan.phases,
    final_descent_m_s: plan.final_descent_m_s,
    diversion_floor_m: plan.diversion_floor_m,
    sites: plan.sites.map(site => Target { center: site.center(), radius_m: site.radius_m }),
    preferred_site: plan.sites.find_where(site => site.name == plan.preferred_site),
    errors: plan.errors,
  }
}

// Two missions that differ only in their hazards give the same briefing.
pub proof fn hazards_are_hidden(plan: Mission) {
  claim identical(Briefing(plan), Briefing(plan.without_hazards()))
}

// Whether there's any limit on tilt or turning.
pub fn Briefing.has_limits(self) -> Bool {
  @lander.max_turn_deg_s is not none
    or @lander.max_touchdown_tilt_deg is not none
    or @phases.any(phase => phase.max_tilt_deg is not none)
}

// A flight is given up once it has overrun its phases by more than a low orbit.
const overrun_s = 7200

pub fn Briefing.tick_limit(self) -> Int {
  (@phases.sum(phase => phase.seconds) + overrun_s) * moon.ticks_per_second
}

// The part of the flight that's being flown. `phase` is an index into the phases, and one past the
// last of them is the final descent, which has no set time.
pub data Leg {
  site: Int,
  phase: Int,
  ticks_left: Int,
  delay_ticks: Int = 0,  // how much later than on time a diversion's leg reaches its gate
}

// What's known on board at one moment, between two ticks.
pub data Situation { ticks: Int, estimate: State, direction: Vector, gauge_kg: F64, leg: Leg }

pub fn Briefing.is_final(self, leg: Leg) -> Bool { is_final_descent(@phases, leg.phase) }

// The latest of the listed phases to have begun. In the final descent, that's the last of them.
pub fn Briefing.listed_phase(self, leg: Leg) -> Int {
  if @is_final(leg) { leg.phase - 1 } else { leg.phase }
}

// The whole of a phase, as planned.
pub fn Briefing.leg(self, site: Int, phase: Int) -> Leg {
  seconds = if is_final_descent(@phases, phase) { 0 } else { @phases[phase].seconds }
  Leg { site, phase, ticks_left: seconds * moon.ticks_per_second }
}

pub fn Leg.seconds_left(self) -> F64 { F64(@ticks_left) * moon.tick_s }

// Where a leg ends. The final descent has no gate.
pub fn Briefing.gate(self, leg: Leg) -> State {
  @phases[leg.phase].to.state(@sites[leg.site].center)
}

// The final descent has the last phase's limit.
pub fn Briefing.max_tilt_deg(self, leg: Leg) -> Tilt? { @phases[@listed_phase(leg)].max_tilt_deg }
