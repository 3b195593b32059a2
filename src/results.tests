// Helpers that read the results of flights and reports.
import ./diversion { Route }
import ./flight { Flight }
import ./mission { Mission }
import ./moon { Vector }
import ./outcome { Outcome }

pub fn accepted_routes(flown: Flight) -> List<Route> {
  flown.log.filter_map(entry => if entry.happening is :asked_to_divert(:accepted(route)) {
    route
  } else {
    none
  })
}

pub fn outcome_of(plan: Mission, flown: Flight) -> Outcome {
  outcome.judge(plan, flown.ending).outcome
}

// This has its own list of outcomes, so that it can catch a mistake in `is_lost`.
pub fn has_landed(plan: Mission, flown: Flight) -> Bool {
  outcome_of(plan, flown) is :safe | :into_reserve | :off_site | :on_hazard
}

pub fn degrees_between(one: Vector, other: Vector) -> F64 {
  one.cross(other).length().atan2(one.dot(other)).to_degrees()
}

// The rest of the report's first line that begins with this label, split into words.
pub fn cells(report: Str, label: Str) -> List<Text> {
  for line in report.lines() {
    if line.trim().strip_prefix(label) is some(rest) { return rest.words().map(word => "{word}") }
  }

  panic("the report has no such line")
}
