import ./flight
import ./mission { Amount, Mission, Positive, Tilt }
import ./recorded

// It's still leaning and drifting when it touches down.
fn unsettled() -> Mission {
  var plan = recorded.plan("narrow-legs").ideal()
  plan.lander.max_ground_speed_m_s = 5.0
  plan.lander.max_touchdown_tilt_deg = 45.0
  plan
}

// Rehearses carrying on to the primary site, from this second of the flight.
fn rehearse(plan: Mission, second: Int = 1) -> F64? {
  now = flight.fly(plan, 1, 1).samples[second].on_board
  fuel_left_kg(Briefing(plan), now, now.leg)
}

test "a rehearsal ends exactly as the flight does, even from the middle of a turn" {
  plan = recorded.plan("slow-turn")
  flown = flight.fly(plan, 1, 1)
  (now, end) = (flown.samples[each(0, 10, 20, 22)].on_board, flown.ending)
  expect fly_ahead(Briefing(plan), now, now.leg)
    == Arrival { state: end.truth.state, fuel_kg: end.truth.fuel_kg, tilt_deg: end.tilt_deg }
}

type Limit = radius | sink | ground_speed | tilt

test "a rehearsal may use all of the site and the sink limit, and half of the other two" {
  var plan = unsettled()
  end = flight.fly(plan, 1, 1).ending
  (state, share) = (end.truth.state, each(0.999, 1.0))
  match each(Limit.all) {
    :radius => plan.sites[0].radius_m = Positive(share * state.position.xy().length())
    :sink => plan.lander.max_sink_m_s = Positive(share * state.sink_m_s())
    :ground_speed =>
      plan.lander.max_ground_speed_m_s = Positive(share * 2.0 * state.ground_speed_m_s())
    :tilt => plan.lander.max_touchdown_tilt_deg = Tilt(share * 2.0 * end.tilt_deg)
  }

  expect rehearse(plan) == if share == 1.0 { end.truth.fuel_kg } else { none }
}

test "a rehearsal is held to the floor in a later phase, but not in the final descent" {
  var plan = recorded.plan("slow-turn")
  plan.phases[1].to.sink_m_s = -2.0  // It dips below this gate, to reach it climbing.
  lowest_m = flight.fly(plan, 1, 1).samples[..50].map(it => it.truth.state.altitude_m()).min()
    else panic("it flew")
  plan.diversion_floor_m = Amount(lowest_m - 0.1)
  expect rehearse(plan) is not none
  plan.diversion_floor_m = Amount(lowest_m + 0.001)
  expect rehearse(plan) is none
}

test "a rehearsal is given up when the flight would be" {
  var plan = recorded.plan("slow-turn")
  plan.lander.specific_impulse_s = 10_000.0
  plan.lander.fuel_kg = 300.0
  plan.phases[1].to.sink_m_s = 0.0

  // It gets lighter within each tick, and so sinks a little slowly, and takes some 45 s longer.
  for (seconds, lands) in [(7140.0, true), (7170.0, false)] {
    plan.final_descent_m_s = Positive(8.0 / seconds)
    expect (flight.fly(plan, 1, 1).ending.finish == :touched_down) == lands
    expect (rehearse(plan, 45) is not none) == lands
  }
}

test "a rehearsal that runs dry falls" {
  var plan = unsettled()
  plan.lander.reserve_kg = 0.0
  plan.lander.fuel_kg = 3.0
  expect rehearse(plan) is none
}
