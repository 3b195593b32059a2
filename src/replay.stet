// Shows one flight as a timeline.
import ./attitude
import ./diversion { Route }
import ./flight { Flight, Sample }
import ./layout { columns, fixed }
import ./mission { Mission, Seconds, is_final_descent }
import ./moon { State }
import ./outcome
import ./pilot { Happening }

pub fn phase_name(plan: Mission, phase: Int) -> Text {
  if is_final_descent(plan.phases, phase) { "final descent" } else { plan.phases[phase].name }
}

fn describe(plan: Mission, happening: Happening) -> Text {
  match happening {
    :saw_hazard(site) => "hazard seen at {plan.sites[site].name}"
    :asked_to_divert(:accepted(route)) => "diverting to {describe_route(plan, route)}"
    :asked_to_divert(:too_costly(route, :fuel_alone)) =>
      "can't afford {describe_route(plan, route)}"
    :asked_to_divert(:too_costly(route, :failed_rehearsals)) =>
      "can't afford {describe_route(plan, route)}; affordable routes failed their rehearsals"
    :asked_to_divert(:no_path) => "no path to another site"
  }
}

fn describe_route(plan: Mission, route: Route) -> Text {
  margin_kg = route.fuel_left_kg - plan.lander.reserve_kg
  "{plan.sites[route.leg.site].name} (predicted margin {fixed(margin_kg, 2)} kg)"
}

// What's new at this second of the flight.
fn events_at(plan: Mission, flown: Flight, second: Int) -> List<Text> {
  sample = flown.samples[second]
  earlier = flown.samples.get(second - 1)
  var events =
    flown.log.filter(entry => entry.second == second).map(entry => describe(plan, entry.happening))
  if earlier?.on_board.leg.phase != sample.on_board.leg.phase {
    events.push(phase_name(plan, sample.on_board.leg.phase))
  }

  if sample.thrust_n is none and earlier?.thrust_n is not none { events.push("tank empty") }
  events
}

// The rows come closer together toward the end, where the flight is decided.
fn usual_spacing(seconds_left: Int) -> Int {
  match seconds_left {
    0..=40 => 10
    41..=240 => 30
    241..=1200 => 100
    else => 600
  }
}

fn motion_cells(plan: Mission, seconds: Text, state: State, site: Int) -> List<Text> {
  [
    seconds,
    fixed(state.altitude_m(), 1),
    fixed(moon.ground_offset(plan.sites[site].center(), state.position).length(), 1),
    fixed(state.ground_speed_m_s(), 2),
    fixed(state.sink_m_s(), 2),
  ]
}

fn row(plan: Mission, sample: Sample, events: [Text]) -> List<Text> {
  truth = sample.truth
  tilt = attitude.tilt_deg(sample.direction)
  (actual, believed) = (truth.state.position, sample.on_board.estimate.position)
  error_m = moon.ground_offset(actual, believed).length().hypot(believed.z - actual.z)
  var cells = motion_cells(plan, fixed(truth.seconds, 0), truth.state, sample.on_board.leg.site)
  cells.append([
    fixed(truth.fuel_kg, 1),
    if sample.thrust_n is some(thrust_n) { fixed(thrust_n, 0) } else { "off" },
    if sample.thrust_n is none { "" } else { fixed(tilt, 0) },
    // An estimate that nothing corrects can fall through the Moon's center, and overflow there.
    if error_m.is_finite() { fixed(error_m, 1) } else { "lost" },
    events.join("; "),
  ])

  cells
}

// Shows the true flight, with a row for each event, and one each `spacing` seconds.
pub fn timeline(plan: Mission, flown: Flight, spacing: Seconds?) -> Text {
  var rows: List<List<Text>> = [
    ["time", "altitude", "to site", "speed", "sink", "fuel", "thrust", "tilt", "nav error"],
    ["s", "m", "m", "m/s", "m/s", "kg", "N", "deg", "m"],
  ]

  for second, sample in flown.samples {
    events = events_at(plan, flown, second)
    is_due = second % (spacing else usual_spacing(flown.samples.size - second)) == 0
    if is_due or not events.is_empty() { rows.push(row(plan, sample, events)) }
  }

  end = flown.ending
  event = match (end.finish, end.hazard) {
    (:given_up, _) => "given up"
    (:started_underground, _) => "not flown"
    (:touched_down, some(hazard)) => "touchdown on {hazard}"
    (:touched_down, none) => "touchdown"
  }

  var last = motion_cells(plan, fixed(end.truth.seconds, 1), end.truth.state, end.site)
  last.append([fixed(end.truth.fuel_kg, 1), "", "", "", event])
  rows.push(last)
  columns(rows, [9])
}

pub fn replay(plan: Mission, seed: Int, trial: Int, spacing: Seconds?) -> Text uses nothing {
  claim timeline returned _
  claim before timeline(_, shown, _) { identical(shown, flight.fly(plan, seed, trial)) }

  flown = flight.fly(plan, seed, trial)
  verdict = outcome.judge(plan, flown.ending)
  site = plan.sites[verdict.site].name
  "Trial {trial} of seed {seed}, aiming for {site}: {verdict.outcome.label}\n"
    + timeline(plan, flown, spacing)
}
