// A slow model of which site a lander diverts to, and when it gets there, over whole flights.
import ./briefing { Briefing, Leg, Situation }
import ./diversion { Route }
import ./flight { Flight }
import ./generated
import ./mission { Mission }

type Choice = preferred | dearer_preferred | another

// How the leg that a diversion replaces stood. An overdue one would have ended but for its delay.
type Replaced = on_time | delayed | overdue

data Decision { choice: Choice, replaced: Replaced }

// A gate, and the seconds at which it will be reached and at which it would be on time.
data Timetable { site: Int, phase: Int, arrival: Int, due: Int }

// The final descent has no set length.
fn length_s(plan: Mission, phase: Int) -> Int {
  if phase < plan.phases.size { plan.phases[phase].seconds } else { 0 }
}

// A whole phase that begins at this second.
fn Timetable.new(plan: Mission, site: Int, phase: Int, second: Int) -> Timetable {
  due = second + length_s(plan, phase)
  Timetable { site, phase, arrival: due, due }
}

fn Timetable.after_diverting(self, plan: Mission, leg: Leg, second: Int) -> Timetable {
  Timetable {
    site: leg.site,
    phase: leg.phase,
    arrival: second + leg.ticks_left / 4,
    due: max(@due, second) + if leg.phase > @phase { length_s(plan, leg.phase) } else { 0 },
  }
}

// What would be left of this leg, if it had never been delayed.
fn Timetable.leg_on_time(self, second: Int) -> Leg {
  Leg { site: @site, phase: @phase, ticks_left: 4 * max(@due - second, 0) }
}

fn Timetable.standing(self, second: Int) -> Replaced {
  if @arrival == @due { :on_time } else if second < @due { :delayed } else { :overdue }
}

fn is_ruled_out(flown: Flight, site: Int, second: Int) -> Bool {
  flown.log.any(entry => entry.second <= second and entry.happening == :saw_hazard(site))
}

// Asks about each of these sites by itself, and picks the route that the rules give.
fn ruled_route(plan: Mission, now: Situation, sites: [Int]) -> (Route, Choice)? {
  briefing = Briefing(Mission { ..plan, preferred_site: none })
  var routes = List<Route>()
  for site in sites {
    if diversion.assess(briefing, now, [site]) is :accepted(route) { routes.push(route) }
  }

  cheapest = try routes.min_by(route => -route.fuel_left_kg)
  preferred = routes.first_where(route => plan.sites[route.leg.site].name == plan.preferred_site)
    else return (cheapest, :another)
  (preferred, if preferred == cheapest { :preferred } else { :dearer_preferred })
}

// Goes through a flight second by second, and expects the target and the timing that the rules
// give.
fn expect_choices_as_ruled(plan: Mission) -> List<Decision> {
  flown = flight.fly(plan, 1, 1)
  sites = List.filled_by(plan.sites.size, site => site)
  var decisions = List<Decision>(), gate = Timetable(plan, 0, 0, 0)
  for second in 1..flown.samples.size {
    on_board = flown.samples[second].on_board
    if second == gate.arrival { gate = Timetable(plan, gate.site, gate.phase + 1, second) }
    if is_ruled_out(flown, gate.site, second) {
      now = Situation { ..on_board, leg: gate.leg_on_time(second) }
      others = sites.filter(site => not is_ruled_out(flown, site, second))
      if ruled_route(plan, now, others) is some((route, choice)) {
        decisions.push(Decision { choice, replaced: gate.standing(second) })
        gate = gate.after_diverting(plan, route.leg, second)
      }
    }

    expect (on_board.leg.site, on_board.leg.phase, on_board.leg.ticks_left)
      == (gate.site, gate.phase, 4 * max(gate.arrival - second, 0))
  }

  decisions
}

test "a lander leaves only a ruled-out target, for the preferred site or else the cheapest" (
  seed: u16,
) {
  set_time_limit(120s)
  _ = expect_choices_as_ruled(generated.invented_with_preference(seed))
}

test "invented missions with a preferred site make every kind of choice, and some divert twice" {
  set_time_limit(120s)
  flights =
    List.filled_by(100, seed => expect_choices_as_ruled(generated.invented_with_preference(seed)))
  expect Choice.all.all(choice => flights.count(made => made.any(it => it.choice == choice)) >= 5)
  expect flights.any(it => it.size > 1)
}

test "an abandoned diversion's delay never binds the one that replaces it" (seed: u16) {
  set_time_limit(120s)
  _ = expect_choices_as_ruled(generated.changing_its_mind(seed))
}

test "landers that change their minds leave every kind of leg, and some do so three times" {
  set_time_limit(120s)
  flights = List.filled_by(100, seed => expect_choices_as_ruled(generated.changing_its_mind(seed)))
  expect Replaced.all.all(kind => flights.count(made => made.any(it => it.replaced == kind)) >= 5)
  expect flights.count(made => made.size == 3) >= 5
}
