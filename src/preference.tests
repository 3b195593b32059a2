// These tests fly the example with a preferred site.
import ./briefing { Briefing }
import ./diversion
import ./flight
import ./pilot { flown_for, fly_tick }
import ./results { outcome_of }
import ./samples { asha, bela, charu, disha, hovering_s, preferring, with_crater }

test "a preferred site that's too costly, or has no path, doesn't keep a lander over a hazard" {
  var plan = with_crater(samples.perfect(), asha, 200.0)
  is_too_far_to_fly = each(false, true)
  if is_too_far_to_fly { plan.sites[disha].downrange_m = 5e6 }
  flown = flight.fly(preferring(plan, disha), 1, 1)
  now = flight.fly(plan.without_hazards(), 1, 1).samples[flown.log[0].second].on_board
  refusal = diversion.assess(Briefing(plan), now, [disha])
  expect refusal is not :accepted(_) and (refusal == :no_path) == is_too_far_to_fly
  expect flown == flight.fly(plan, 1, 1) and outcome_of(plan, flown) == :safe
}

test "when every site is too costly, the refusal names the cheapest, preferred or not" {
  var plan = with_crater(samples.perfect(), asha, 40.0)
  plan.lander.reserve_kg = 40.0
  flown = flight.fly(preferring(plan, each(bela, charu, disha)), 1, 1)
  expect flown.log[1].happening is :asked_to_divert(:too_costly(route, _))
    and route.leg.site == bela
  expect flown == flight.fly(plan, 1, 1)
}

test "a preferred site that was refused is taken at the next hazard, and not before" {
  var plan = preferring(samples.perfect(), charu)
  plan.sites[disha].downrange_m = 180.0  // So Disha is next to Bela, and cheaper than Charu.
  plan.sites[disha].crossrange_m = 90.0

  // Halfway through the slow descent, a gauge that's 12 kg low can afford Bela, but not Charu.
  var (pilot, world) = flown_for(plan, samples.slow_descent_s + 26)
  for _ in 0..4 { fly_tick(edit pilot, edit world, [asha], -12.0) }
  expect pilot.helm.leg.site == bela
  for _ in 0..8 { fly_tick(edit pilot, edit world, [], 0.0) }
  expect pilot.helm.leg.site == bela
  expect diversion.assess(Briefing(plan), pilot.situation(), [charu]) is :accepted(_)
  for _ in 0..4 { fly_tick(edit pilot, edit world, [bela], 0.0) }
  expect pilot.helm.leg.site == charu
}

test "a preferred site that was ruled out earlier is passed over, though it's out of sight" {
  var (pilot, world) = flown_for(preferring(samples.perfect(), charu), hovering_s)
  for _ in 0..4 { fly_tick(edit pilot, edit world, [charu], 0.0) }
  expect pilot.helm.leg.site == asha
  for _ in 0..4 { fly_tick(edit pilot, edit world, [asha], 0.0) }
  expect pilot.helm.leg.site == bela
}
