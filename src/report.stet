// The report on a run of many trials.
import ./campaign { Trial, TrialNumber }
import ./layout { columns, fixed, fuel_cell, percent }
import ./mission { Mission }
import ./outcome { Outcome }
import ./replay
import ./scatter
import ./spread { Danger }
import ./window_report

fn spread_heading() -> List<Text> { [""] + spread.headings }

fn spread_row(label: Str, values: [F64], danger: Danger, places: Int) -> List<Text> {
  ["{label}"] + spread.best_to_worst(values, danger).map(value => fixed(value, places))
}

fn outcomes_section(plan: Mission, trials: [Trial]) -> Text {
  counts = campaign.tally(trials)
  var rows = List<List<Text>>()
  for kind in Outcome.all {
    if kind is :tipped_over and plan.lander.max_touchdown_tilt_deg is none { continue }
    count = counts[Int(kind)]
    rows.push([kind.label, count.with_commas(), percent(count, trials.size)])
  }

  rows.push(["total", counts.sum().with_commas()])
  "Outcomes\n" + columns(rows, [0])
}

fn group_row(label: Str, trials: [Trial], is_in_group: fn(Trial) -> Bool) -> List<Text> {
  group = trials.filter(is_in_group)
  [
    "{label}",
    group.size.with_commas(),
    group.count(it => it.verdict.outcome is :safe).with_commas(),
  ]
}

fn diversions_section(trials: [Trial]) -> Text {
  rows: List<List<Text>> = [
    ["", "trials", "safe"],
    group_row("diverted at least once", trials, trial => trial.has_diverted),
    group_row("saw a hazard, and couldn't leave", trials, trial => trial.was_left_at_unsafe_site),
  ]

  "Diversions\n" + columns(rows, [0])
}

fn touchdown_section(plan: Mission, trials: [Trial]) -> Text {
  touchdowns = trials.filter_map(trial => trial.verdict.touchdown)
  if touchdowns.is_empty() { return "No trial reached the ground.\n" }
  var rows: List<List<Text>> = [
    spread_heading() + ["limit"],
    spread_row("sink, m/s", touchdowns.map(it => it.sink_m_s), :high, 2)
      + [fixed(plan.lander.max_sink_m_s, 2)],
    spread_row("ground speed, m/s", touchdowns.map(it => it.ground_speed_m_s), :high, 2)
      + [fixed(plan.lander.max_ground_speed_m_s, 2)],
    spread_row("miss, m", touchdowns.map(it => it.offset_m.length()), :high, 1),
  ]

  if plan.lander.max_touchdown_tilt_deg is some(limit_deg) {
    rows.push(
      spread_row("tilt, deg", touchdowns.map(it => it.tilt_deg), :high, 1) + [fixed(limit_deg, 1)]
    )
  }

  "Touchdown, in the {touchdowns.size.with_noun("trial", "trials")} that reached the ground, crashes included\n"
    + columns(rows, [0])
}

// `ideal` is the flight with no errors or hazards.
fn fuel_section(plan: Mission, trials: [Trial], ideal: Trial) -> Text {
  var rows: List<List<Text>> = [spread_heading() + ["no errors"]]
  for phase, ideal_kg in ideal.burned_kg {
    burned_kg = trials.filter_map(trial => trial.burned_kg[phase])
    if burned_kg.is_empty() { continue }
    rows.push(
      spread_row("burned in {replay.phase_name(plan, phase)}", burned_kg, :high, 2)
        + [if ideal_kg is some(kg) { fixed(kg, 2) } else { "-" }]
    )
  }

  margins_kg = spread.best_to_worst(trials.map(trial => trial.verdict.ranked_margin_kg()), :low)
    + [ideal.verdict.ranked_margin_kg()]
  rows.push(["margin over the reserve"] + margins_kg.map(fuel_cell))
  "Fuel, in kg, of {plan.lander.fuel_kg} with a reserve of {plan.lander.reserve_kg}\n"
    + columns(rows, [0])
}

pub fn run(plan: Mission, seed: Int, count: TrialNumber) -> Text uses nothing {
  // The outcomes are counted over all the trials that were asked for.
  claim campaign.tally returned _
  claim before campaign.tally(counted) {
    identical(counted, campaign.fly_trials(plan, seed, count))
  }

  // The replay is of the worst of those same trials.
  claim replay.replay returned _
  claim before replay.replay(replayed, replayed_seed, number, _) {
    identical(replayed, plan)
      and replayed_seed == seed
      and number == campaign.find_worst(campaign.fly_trials(plan, seed, count)) + 1
  }

  trials = campaign.fly_trials(plan, seed, count)
  ideal = campaign.fly_trial(plan.ideal(), seed, 1)
  worst = trials[campaign.find_worst(trials)]
  sections: List<Text> = [
    "{plan.name}: {count.with_noun("trial", "trials")} of seed {seed}\n",
    outcomes_section(plan, trials),
    touchdown_section(plan, trials),
    scatter.section(plan, trials),
    fuel_section(plan, trials, ideal),
    diversions_section(trials),
    window_report.section(plan, trials, ideal),
    "The worst trial\n" + replay.replay(plan, seed, worst.number, none),
  ]

  sections.join("\n")
}
