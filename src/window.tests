import ./campaign
import ./generated
import ./mission { Amount, Mission }
import ./samples { far_sighted, with_crater }

fn chance_at(plan: Mission, site: Int, trial: Int = 1) -> LastChance? {
  last_chance(Briefing(plan), flight.fly(plan, 1, trial), site)
}

test "a hazard that's seen at the last chance is escaped, and one that's seen just after isn't" {
  // With limits, Disha's last chance is kilometers out.
  var plan = far_sighted(each(samples.example(), samples.limited())).without_hazards()
  plan.sites = [plan.sites[0], plan.sites[each(1, 2, 3)]]
  trial = each(1..=3)
  chance = chance_at(plan, 1, trial) else panic("every site is affordable at first")
  in_time = flight.fly(with_crater(plan, 0, Amount(chance.altitude_m + 1e-6)), 1, trial)
  too_late = flight.fly(with_crater(plan, 0, Amount(chance.altitude_m - 1e-6)), 1, trial)
  expect in_time.ending.site == 1 and too_late.ending.site == 0
  expect chance.seconds_before_end.is_near(
    too_late.ending.truth.seconds - F64(in_time.log[0].second),
    1e-9,
  )
}

test "the floor ends the chance of a near site, and the fuel that of a far one" {
  expect chance_at(samples.perfect(), 1) is some(near) and not near.is_ended_by_fuel
  expect chance_at(samples.perfect(), 3) is some(far) and far.is_ended_by_fuel
}

test "a larger reserve ends the chance higher up, or leaves none" {
  var plan = samples.perfect()
  usual = chance_at(plan, 2) else panic("it's affordable")
  plan.lander.reserve_kg = 35.0
  expect chance_at(plan, 2) is some(sooner) and sooner.altitude_m > usual.altitude_m
  plan.lander.reserve_kg = 60.0
  expect chance_at(plan, 2) is none
}

test "a trial's last chances don't depend on whether it diverted" {
  clear = samples.example().without_hazards()
  diverted = campaign.fly_trial(with_crater(clear, 0, 700.0), 1, 2)
  expect diverted.has_diverted
  expect diverted.last_chances
    == [chance_at(clear, 1, 2), chance_at(clear, 2, 2), chance_at(clear, 3, 2)]
}

type Reserve = Int where 0 <= it <= 60

// The search skips the seconds in which the gauge is below the reserve, and this one skips none.
test "the last chance is the last second at which asking would have worked" (reserve_kg: Reserve) {
  var plan = samples.perfect()
  plan.lander.reserve_kg = Amount(F64(reserve_kg))
  var flown = flight.fly(plan, 1, 1)
  flown.samples = flown.samples.split_off(1000)
  briefing = Briefing(plan)
  latest =
    flown.samples.last_where(it => diversion.assess(briefing, it.on_board, [1]) is :accepted(_))
  expect last_chance(briefing, flown, 1)?.altitude_m == latest?.truth.state.position.z
}

test "a site next door is affordable with the gauge only just above the reserve" {
  var plan = samples.perfect()
  plan.sites[1].downrange_m = 1.0
  plan.sites[1].crossrange_m = 0.0
  plan.diversion_floor_m = 0.0
  plan.phases[5].to.altitude_m = 1.0
  plan.lander.reserve_kg = Amount(flight.fly(plan, 1, 1).ending.truth.fuel_kg - 0.2)
  expect chance_at(plan, 1) is some(chance) and chance.seconds_before_end < 6.0
}

test "a gauge that always reads too low leaves no chance, even at the very start" {
  // The margin is just over 1 kg, and this trial's gauge reads several kg low.
  var plan = far_sighted(samples.perfect())
  plan.lander.reserve_kg = 41.0
  plan.errors.fuel_gauge_kg = 10.0
  plan.sites.truncate(2)
  trial = 2
  expect flight.fly(with_crater(plan, 0, 1e7), 1, trial).ending.site == 0
  expect chance_at(plan, 1, trial) is none
}

// This asks the pilot itself, by putting a crater in its way.
test "for any mission, there's a last chance just when a hazard could really be escaped" (
  seed: u16,
) {
  var plan = generated.invented(seed).without_hazards()
  plan.errors.fuel_gauge_kg = mission.Spread(plan.lander.fuel_kg / 4.0)
  plan.errors.start_velocity_m_s = 1.0
  chance = chance_at(plan, 1, seed)
  visible_below_m = if chance is some(it) { it.altitude_m + 1e-6 } else { 1e7 }
  flown = flight.fly(with_crater(plan, 0, Amount(visible_below_m), radius_m: 1.0), 1, seed)
  expect (flown.ending.site == 1) == (chance is not none)
}

test "limits on tilt and turning raise Charu's last chance from 29 m to over 100" {
  expect chance_at(samples.perfect(), 2) is some(free) and free.altitude_m.round() == 29.0
  expect chance_at(samples.limited().ideal(), 2) is some(limited) and limited.altitude_m > 100.0
}
