// A slow model of which site a lander diverts to, and when it gets there, over whole flights.
import ./briefing { Briefing, Leg, Situation }
import ./diversion { Route }
import ./flight
import ./generated
import ./mission { Mission }

type Choice = preferred | dearer_preferred | another

// How the leg that a diversion replaces stood. An overdue one would have ended but for its delay.
type Replaced = on_time | delayed | overdue

data Decision { choice: Choice, replaced: Replaced }

// A gate, and the seconds at which it will be reached and at which it would be on time.
data Timetable { site: Int, phase: Int, arrival: Int, due: Int }

fn Timetable.leg(self, briefing: Briefing, seconds_left: Int) -> Leg {
  Leg { ..briefing.leg(@site, @phase), ticks_left: 4 * max(seconds_left, 0) }
}

// Goes through a flight second by second with a timetable of its own, asks about each site by
// itself, and expects the target and the timing that the rules give.
fn expect_choices_as_ruled(plan: Mission) -> List<Decision> {
  briefing = Briefing(Mission { ..plan, preferred_site: none })
  flown = flight.fly(plan, 1, 1)
  lengths = plan.phases.map(phase => Int(phase.seconds)) + [0]
  var decisions = List<Decision>(), is_ruled_out = [false; 4]
  var gate = Timetable { site: 0, phase: 0, arrival: lengths[0], due: lengths[0] }
  for second in 1..flown.samples.size {
    for entry in flown.log {
      if entry.second == second and entry.happening is :saw_hazard(site) {
        is_ruled_out[site] = true
      }
    }

    if second == gate.arrival {
      due = second + lengths[gate.phase + 1]
      gate = Timetable { ..gate, phase: gate.phase + 1, arrival: due, due }
    }

    // Each site is asked about from a leg that was never delayed.
    on_board = flown.samples[second].on_board
    now = Situation { ..on_board, leg: gate.leg(briefing, gate.due - second) }
    var routes = List<Route>()
    for site in 0..4 {
      if not is_ruled_out[gate.site] or is_ruled_out[site] { continue }
      if diversion.assess(briefing, now, [site]) is :accepted(route) { routes.push(route) }
    }

    cheapest = routes.min_by(route => -route.fuel_left_kg)
    preferred = routes.first_where(route => plan.sites[route.leg.site].name == plan.preferred_site)
    if (preferred?.leg else cheapest?.leg) is some(leg) {
      decisions.push(Decision {
        choice: if preferred is none {
          :another
        } else if preferred == cheapest {
          :preferred
        } else {
          :dearer_preferred
        },
        replaced: if gate.arrival == gate.due {
          :on_time
        } else if second < gate.due {
          :delayed
        } else {
          :overdue
        },
      })

      gate = Timetable {
        site: leg.site,
        phase: leg.phase,
        arrival: second + leg.ticks_left / 4,
        due: max(gate.due, second) + if leg.phase > gate.phase { lengths[leg.phase] } else { 0 },
      }
    }

    expect (on_board.leg.site, on_board.leg.phase, on_board.leg.ticks_left)
      == (gate.site, gate.phase, 4 * max(gate.arrival - second, 0))
  }

  decisions
}

test "a lander leaves only a ruled-out target, for the preferred site or else the cheapest" (
  seed: u16,
) {
  set_time_limit(120s)
  _ = expect_choices_as_ruled(generated.invented_with_preference(seed))
}

test "invented missions with a preferred site make every kind of choice, and some divert twice" {
  set_time_limit(120s)
  flights =
    List.filled_by(100, seed => expect_choices_as_ruled(generated.invented_with_preference(seed)))
  expect Choice.all.all(choice => flights.count(made => made.any(it => it.choice == choice)) >= 5)
  expect flights.any(it => it.size > 1)
}

test "an abandoned diversion's delay never binds the one that replaces it" (seed: u16) {
  set_time_limit(120s)
  _ = expect_choices_as_ruled(generated.changing_its_mind(seed))
}

test "landers that change their minds leave every kind of leg, and some do so three times" {
  set_time_limit(120s)
  flights = List.filled_by(100, seed => expect_choices_as_ruled(generated.changing_its_mind(seed)))
  expect Replaced.all.all(kind => flights.count(made => made.any(it => it.replaced == kind)) >= 5)
  expect flights.count(made => made.size == 3) >= 5
}
