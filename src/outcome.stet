// Gives each flight its one outcome, and says which of two flights ended worse.
import vectors { Vec2 }
import ./flight { Ending }
import ./mission { Lander, Mission }
import ./moon

pub table Outcome | severity: Int | is_lost: Bool | label: Str {
  safe            | 0             | false         | "landed safely"
  into_reserve    | 1             | false         | "landed, but used the reserve"
  off_site        | 2             | false         | "landed outside the site"
  on_hazard       | 3             | false         | "landed on a hazard"
  underground     | 4             | true          | "started below the ground"
  tipped_over     | 5             | true          | "tipped over"
  crashed         | 6             | true          | "crashed under power"
  out_of_fuel     | 6             | true          | "ran out of fuel and crashed"
  never_landed    | 7             | true          | "never reached the ground"
}

pub data Touchdown {
  sink_m_s: F64,
  ground_speed_m_s: F64,
  tilt_deg: F64,
  offset_m: Vec2<F64>,  // from the center of the site that the lander was aiming for
  is_on_site: Bool,
  is_on_hazard: Bool,
}

fn touchdown_of(plan: Mission, ending: Ending) -> Touchdown? {
  if ending.finish != :touched_down { return none }
  state = ending.truth.state
  site = plan.sites[ending.site]
  offset_m = moon.ground_offset(site.center(), state.position)
  Touchdown {
    sink_m_s: state.sink_m_s(),
    ground_speed_m_s: state.ground_speed_m_s(),
    tilt_deg: ending.tilt_deg,
    offset_m,
    is_on_site: offset_m.length() <= site.radius_m,
    is_on_hazard: ending.hazard is not none,
  }
}

spec fn can_stand(lander: Lander, tilt_deg: F64) -> Bool {
  if lander.max_touchdown_tilt_deg is some(limit_deg) { tilt_deg <= limit_deg } else { true }
}

// The first fault that applies decides. Each test is worded so that a NaN would fail it.
fn classify(lander: Lander, touchdown: Touchdown?, fuel_kg: F64) -> Outcome {
  spec is_soft = touchdown is some(it)
    and it.sink_m_s <= lander.max_sink_m_s
    and it.ground_speed_m_s <= lander.max_ground_speed_m_s
  spec is_upright = touchdown is some(it) and can_stand(lander, it.tilt_deg)
  spec is_well_placed = touchdown is some(it) and it.is_on_site and not it.is_on_hazard

  claim (result == :safe)
    == (is_soft and is_upright and is_well_placed and fuel_kg >= lander.reserve_kg)
  claim (result == :tipped_over) == (is_soft and not is_upright)

  // No crash is passed off as a landing of any kind.
  claim (result is :crashed | :out_of_fuel) == (touchdown is not none and not is_soft)
  claim (result == :never_landed) == (touchdown is none)

  landing = touchdown else return :never_landed
  if not (landing.sink_m_s <= lander.max_sink_m_s
      and landing.ground_speed_m_s <= lander.max_ground_speed_m_s) {
    return if fuel_kg > 0.0 { :crashed } else { :out_of_fuel }
  }

  if lander.max_touchdown_tilt_deg is some(limit_deg) and not (landing.tilt_deg <= limit_deg) {
    return :tipped_over
  }

  if landing.is_on_hazard { return :on_hazard }
  if not landing.is_on_site { return :off_site }
  if fuel_kg >= lander.reserve_kg { :safe } else { :into_reserve }
}

pub type Verdict {
  pub outcome: Outcome,
  pub site: Int,
  pub touchdown: Touchdown?,
  // The fuel that's left, less the reserve. It's private, since an early crash leaves the most.
  margin_kg: F64,
}

// The margin by which the reports rank a trial. A lost one is below any other.
pub fn Verdict.ranked_margin_kg(self) -> F64 {
  if @outcome.is_lost { -F64.infinity() } else { @margin_kg }
}

spec fn is_soft_landing(lander: Lander, ending: Ending) -> Bool {
  ending.finish == :touched_down
    and -ending.truth.state.velocity.z <= lander.max_sink_m_s
    and ending.truth.state.velocity.xy().length() <= lander.max_ground_speed_m_s
    and can_stand(lander, ending.tilt_deg)
}

// Whatever is in their tanks, a lander that came down in one piece ranks above one that didn't.
pub proof fn losing_a_lander_saves_no_fuel(plan: Mission, landed: Ending, lost: Ending) {
  require is_soft_landing(plan.lander, landed), not is_soft_landing(plan.lander, lost)
  require landed.truth.fuel_kg >= 0.0
  require judge(plan, landed) returns _, judge(plan, lost) returns _

  claim judge(plan, lost).ranked_margin_kg() < judge(plan, landed).ranked_margin_kg()
  claim judge(plan, landed).ranked_margin_kg() == landed.truth.fuel_kg - plan.lander.reserve_kg
}

pub fn judge(plan: Mission, ending: Ending) -> Verdict {
  // Nobody is told that a landing was safe when it would have broken the lander, or missed the
  // site.
  claim if result.outcome == :safe {
    ending.finish == :touched_down
      and ending.hazard is none
      and ending.truth.fuel_kg >= plan.lander.reserve_kg
      and -ending.truth.state.velocity.z <= plan.lander.max_sink_m_s
      and ending.truth.state.velocity.xy().length() <= plan.lander.max_ground_speed_m_s
      and can_stand(plan.lander, ending.tilt_deg)
      and moon.ground_offset(plan.sites[ending.site].center(), ending.truth.state.position).length()
        <= plan.sites[ending.site].radius_m
  }

  // Only a real touchdown goes into the speeds and the scatter.
  claim (result.touchdown is not none) == (ending.finish == :touched_down)

  touchdown = touchdown_of(plan, ending)
  Verdict {
    outcome: if ending.finish is :started_underground {
      :underground
    } else {
      classify(plan.lander, touchdown, ending.truth.fuel_kg)
    },
    site: ending.site,
    touchdown,
    margin_kg: ending.truth.fuel_kg - plan.lander.reserve_kg,
  }
}

// Orders verdicts of the same severity: a faster crash, more tilt, a wider miss, or else less fuel
// is worse.
fn Verdict.badness(self) -> F64 {
  match (@outcome, @touchdown) {
    (:crashed | :out_of_fuel, some(landing)) => landing.sink_m_s.hypot(landing.ground_speed_m_s)
    (:tipped_over, some(landing)) => landing.tilt_deg
    (:off_site, some(landing)) => landing.offset_m.length()
    else => -@margin_kg
  }
}

pub fn Verdict.is_worse_than(self, other: Verdict) -> Bool {
  if @outcome.severity != other.outcome.severity {
    return @outcome.severity > other.outcome.severity
  }

  @badness() > other.badness()
}
