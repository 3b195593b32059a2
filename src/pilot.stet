// The software on board. It's given a Briefing and then Readings, and nothing else of the world.
import vectors { vec3 }
import ./briefing { Briefing, Leg }
import ./diversion { Answer, Situation }
import ./engine
import ./forecast
import ./guidance { Path }
import ./moon { State, Vector }
import ./navigation { Navigator }
import ./signals { Command, Readings }

pub type Happening = saw_hazard(site: Int) | asked_to_divert(Answer)

pub data Entry { second: Int, happening: Happening }

// A path, and the time that its leg had left when it was planned. The last seconds before a gate
// are flown on the latest one.
data Planned { path: Path, seconds_left: F64 }

pub type Pilot {
  pub readonly leg: Leg,
  fuel_kg: F64,  // by the gauge
  pub readonly log: List<Entry> = [],
  briefing: Briefing,
  navigator: Navigator,
  planned: Planned? = none,  // for this leg
  ticks: Int = 0,
  ruled_out: List<Int> = [],  // the sites at which a hazard has been seen
}
  // No method changes the target unless the gauge is predicted to leave the reserve intact. Nor
  // does any go to a site at which a hazard has been seen, or forget one.
  claim every method {
    identical(@briefing, old @briefing)
      and (every site in old @ruled_out { @ruled_out.has(site) })
      and if @leg.site != old @leg.site {
        not @ruled_out.has(@leg.site)
          and forecast.fuel_at_touchdown_kg(@briefing, @navigator.estimate, @fuel_kg, @leg)
            is some(kg)
          and kg >= @briefing.lander.reserve_kg
      }
  }

pub fn Pilot.new(take briefing: Briefing) -> Pilot {
  Pilot {
    leg: briefing.leg(0, 0),
    fuel_kg: briefing.lander.fuel_kg,
    navigator: Navigator(briefing.start, briefing.errors),
    briefing,
  }
}

fn Pilot.estimate(self) -> State { @navigator.estimate }

pub fn Pilot.situation(self) -> Situation {
  Situation { estimate: @estimate(), gauge_kg: @fuel_kg, leg: @leg }
}

// Takes the readings at the end of a tick.
pub fn Pilot.observe(edit self, readings: Readings) {
  // The target changes only if the fuel that was just read is predicted to leave the reserve
  // intact.
  claim if @leg.site != old @leg.site {
    forecast.fuel_at_touchdown_kg(@briefing, @navigator.estimate, readings.fuel_kg, @leg)
        is some(kg)
      and kg >= @briefing.lander.reserve_kg
  }

  claim identical(@briefing, old @briefing)

  @navigator.update(readings)
  @fuel_kg = readings.fuel_kg
  @count_tick()
  if @ticks % moon.ticks_per_second == 0 {
    @rule_out(readings.unsafe_sites)
    if @ruled_out.has(@leg.site) { @try_to_divert() }
  }
}

fn Pilot.count_tick(edit self) {
  @ticks += 1
  if @briefing.is_final(@leg) { return }
  @leg.ticks_left -= 1
  if @leg.ticks_left == 0 {
    @leg = @briefing.leg(@leg.site, @leg.phase + 1)
    @planned = none
  }
}

fn Pilot.note(edit self, take happening: Happening) {
  @log.push(Entry { second: @ticks / moon.ticks_per_second, happening })
}

fn Pilot.rule_out(edit self, sites: [Int]) {
  for site in sites {
    if @ruled_out.has(site) { continue }
    @ruled_out.push(site)
    @note(:saw_hazard(site))
  }
}

fn Pilot.try_to_divert(edit self) {
  others =
    List.filled_by(@briefing.sites.size, site => site).filter(site => not @ruled_out.has(site))
  answer = diversion.assess(@briefing, @situation(), others)
  if answer is :accepted(route) {
    @leg = route.leg
    @planned = none
  }

  // It asks again each second, and only the first of a run of refusals is worth noting.
  was_refused = @log.last()?.happening is some(:asked_to_divert(:too_costly(_) | :no_path))
  if answer is :accepted(_) or not was_refused { @note(:asked_to_divert(answer)) }
}

// Replans, and returns the command for the next tick.
pub fn Pilot.steer(edit self) -> Command {
  claim @leg == old @leg and identical(@briefing, old @briefing)

  push = if @briefing.is_final(@leg) { @push_to_ground() } else { @push_to_gate() }
  lander = @briefing.lander
  Command {
    thrust_n: engine.limit_thrust(lander.throttle, push.length() * (lander.dry_kg + @fuel_kg)),
    // The engine burns even when no push is wanted, so it has to point somewhere.
    direction: push.normalize() else vec3(0.0, 0.0, 1.0),
  }
}

fn Pilot.push_to_gate(edit self) -> Vector {
  seconds_left = @leg.seconds_left()
  planned = match @planned {
    some(held) if seconds_left < guidance.shortest_s => held
    else => Planned {
      path: Path.through(@estimate(), @briefing.gate(@leg), seconds_left),
      seconds_left,
    }
  }

  @planned = planned
  planned.path.push_at(planned.seconds_left - seconds_left + moon.tick_s / 2.0)
}

fn Pilot.push_to_ground(self) -> Vector {
  path = Path.sinking(@estimate(), @briefing.sites[@leg.site], @briefing.final_descent_m_s)
  path.push_at(moon.tick_s / 2.0)
}
