import ./recorded
import ./results { cells }
import ./samples

fn trial_with(chance: LastChance?) -> Trial {
  Trial { ..campaign.fly_trial(samples.perfect(), 1, 1), last_chances: [chance, none, none] }
}

test "trials in which a site was never affordable stay in its figures" {
  late =
    trial_with(LastChance { altitude_m: 8.0, seconds_before_end: 7.0, is_ended_by_fuel: false })
  early =
    trial_with(LastChance { altitude_m: 90.0, seconds_before_end: 40.0, is_ended_by_fuel: true })
  report = section(samples.perfect(), [early, trial_with(none), late, early], late)
  expect cells(report, "Bela,") == ["150", "m", "away"]
  expect cells(report, "altitude, m ") == ["8.0", "90.0", "never", "never", "never", "8.0", "50.0%"]
  expect cells(report, "seconds to go") == ["7.0", "40.0", "never", "never", "never", "7.0"]
}

test "a diversion's predicted margin is shown even where it would be refused" {
  row = cells(ideal_margins(samples.example()), "final descent")
  expect row == ["10", "6.39", "-4.34", "no", "path"]
}

test "a mission may have just one site" {
  var plan = samples.perfect()
  plan.sites.truncate(1)
  trial = campaign.fly_trial(plan, 1, 1)
  expect section(plan, [trial], trial) == "There's no other site to divert to.\n"
}

test "a later phase beyond the throttle range leaves no path, and no last chance" {
  plan = samples.too_light()
  trial = campaign.fly_trial(plan, 1, 1)
  report = section(plan, [trial], trial)
  expect cells(report, "seconds to go") == ["never", "never", "never", "never", "never", "never"]
  for phase in plan.phases { expect cells(report, phase.name)[1..] == ["no", "path"] }
}

test "a later phase below the floor leaves no path, with or without limits, at any price" {
  var plan = recorded.plan("under-the-floor").ideal()
  plan.lander.max_turn_deg_s = each(none, 720.0)
  plan.lander.reserve_kg = each(25.0, 110.0)
  margins = ideal_margins(plan)
  expect cells(margins, "hover") == ["150", "no", "path"]
  expect cells(margins, "drop")[1].to_float() is not none
}

test "a last chance isn't a second whose only routes pass below the floor" {
  var plan = recorded.plan("under-the-floor").ideal()
  var hovering = flight.fly(plan, 1, 1)
  hovering.samples.truncate(12)
  expect window.last_chance(Briefing(plan), hovering, 1) is none
  plan.diversion_floor_m = 0.0
  expect window.last_chance(Briefing(plan), hovering, 1) is not none
}

fn flown_section(plan: Mission) -> Text {
  section(plan, campaign.fly_trials(plan, 1, 3), campaign.fly_trial(plan.ideal(), 1, 1))
}

test "a preferred site changes no last chance or predicted margin" {
  plan = samples.with_crater(each(samples.example(), samples.limited()), 0, 700.0)
  expect flown_section(Mission { ..plan, preferred_site: "Charu" }) == flown_section(plan)
}
