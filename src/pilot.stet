// The software on board. It's given a Briefing and then Readings, and nothing else of the world.
import ./briefing { Briefing, Situation }
import ./diversion { Answer }
import ./forecast
import ./helm { Helm }
import ./moon { State }
import ./navigation { Navigator }
import ./rehearsal
import ./signals { Command, Readings }

pub type Happening = saw_hazard(site: Int) | asked_to_divert(Answer)

pub data Entry { second: Int, happening: Happening }

pub type Pilot {
  pub readonly helm: Helm,
  fuel_kg: F64,  // by the gauge
  pub readonly log: List<Entry> = [],
  briefing: Briefing,
  navigator: Navigator,
  ticks: Int = 0,
  ruled_out: List<Int> = [],  // the sites at which a hazard has been seen
}
  // No method changes the target unless the gauge is predicted to leave the reserve intact. Nor
  // does any leave a site before a hazard has been seen at it, go to one at which a hazard has been
  // seen, or forget one.
  claim every method {
    identical(@briefing, old @briefing)
      and (every site in old @ruled_out { @ruled_out.has(site) })
      and if @helm.leg.site != old @helm.leg.site {
        @ruled_out.has(old @helm.leg.site)
          and not @ruled_out.has(@helm.leg.site)
          and forecast.fuel_at_touchdown_kg(@briefing, @navigator.estimate, @fuel_kg, @helm.leg)
            is some(kg)
          and kg >= @briefing.lander.reserve_kg
      }
  }

pub fn Pilot.new(take briefing: Briefing) -> Pilot {
  Pilot {
    helm: Helm.at_start(briefing),
    fuel_kg: briefing.lander.fuel_kg,
    navigator: Navigator(briefing.start, briefing.errors),
    briefing,
  }
}

fn Pilot.estimate(self) -> State { @navigator.estimate }

pub fn Pilot.situation(self) -> Situation {
  Situation {
    ticks: @ticks,
    estimate: @estimate(),
    direction: @helm.direction,
    gauge_kg: @fuel_kg,
    leg: @helm.leg,
  }
}

// Takes the readings at the end of a tick.
pub fn Pilot.observe(edit self, readings: Readings) {
  // The target changes only if the fuel that was just read is predicted to leave the reserve
  // intact.
  claim if @helm.leg.site != old @helm.leg.site {
    forecast.fuel_at_touchdown_kg(@briefing, @navigator.estimate, readings.fuel_kg, @helm.leg)
        is some(kg)
      and kg >= @briefing.lander.reserve_kg
  }

  // With any limit, so does a rehearsal from just where the lander is, and the way that it points.
  claim if @helm.leg.site != old @helm.leg.site and @briefing.has_limits() {
    last diversion.assess(_, now, _) returned :accepted(_)
      and identical(Situation { ..now, leg: @helm.leg }, @situation())
      and rehearsal.fuel_left_kg(@briefing, now, @helm.leg) is some(kg)
      and kg >= @briefing.lander.reserve_kg
  }

  // Only the camera rules a site out, so a preference can't start a diversion that way either.
  claim every site in @ruled_out {
    (old @ruled_out).has(site) or readings.unsafe_sites.has(site)
  }

  // It goes to any site but the preferred one only if that has been ruled out, or has just been
  // refused.
  claim if @helm.leg.site != old @helm.leg.site
      and @briefing.preferred_site is some(site)
      and 0 <= site < @briefing.sites.size
      and @helm.leg.site != site
      and not @ruled_out.has(site) {
    last diversion.choose(_, now, _) returned _
      and identical(Situation { ..now, leg: @helm.leg }, @situation())
      and diversion.assess(@briefing, now, [site]) is not :accepted(_)
  }

  claim identical(@briefing, old @briefing) and identical(@helm.direction, old @helm.direction)

  @navigator.update(readings)
  @fuel_kg = readings.fuel_kg
  @ticks += 1
  @helm.count_tick(@briefing)
  if @ticks % moon.ticks_per_second == 0 {
    @rule_out(readings.unsafe_sites)
    if @ruled_out.has(@helm.leg.site) { @try_to_divert() }
  }
}

fn Pilot.note(edit self, take happening: Happening) {
  @log.push(Entry { second: @ticks / moon.ticks_per_second, happening })
}

fn Pilot.rule_out(edit self, sites: [Int]) {
  for site in sites {
    if @ruled_out.has(site) { continue }
    @ruled_out.push(site)
    @note(:saw_hazard(site))
  }
}

fn Pilot.try_to_divert(edit self) {
  proved require @ruled_out.has(@helm.leg.site)

  others =
    List.filled_by(@briefing.sites.size, site => site).filter(site => not @ruled_out.has(site))
  prove every site in 0..@briefing.sites.size { others.has(site) or @ruled_out.has(site) }
  answer = diversion.choose(@briefing, @situation(), others)
  if answer is :accepted(route) { @helm.begin(route.leg) }

  // It asks again each second, and only the first of a run of refusals is worth noting.
  was_refused = @log.last()?.happening is some(:asked_to_divert(:too_costly(_, _) | :no_path))
  if answer is :accepted(_) or not was_refused { @note(:asked_to_divert(answer)) }
}

// Replans, and returns the command for the next tick.
pub fn Pilot.steer(edit self) -> Command {
  claim @helm.leg == old @helm.leg and identical(@briefing, old @briefing)

  @helm.steer(@briefing, @estimate(), @fuel_kg)
}
