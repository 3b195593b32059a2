// Shows what each error costs, by flying the same trials with only that error switched on.
import parallel
import ./briefing { Briefing }
import ./campaign { TrialNumber }
import ./flight
import ./layout { columns, fixed, fuel_cell }
import ./mission { Errors, Mission }
import ./outcome { Verdict }
import ./spread

// An error has a row over clear ground, or one with the hazards if it sways an escape, or both.
table Source       | label: Str?                   | label_with_hazards: Str? {
  start            | "start position and velocity" | none
  thrust           | "thrust"                      | none
  specific_impulse | "specific impulse"            | none
  pointing         | "pointing"                    | none
  fuel_gauge       | "fuel gauge"                  | "hazards and fuel gauge"
  accelerometer    | "accelerometer"               | none
  altimeter        | "altimeter"                   | none
  velocimeter      | "velocimeter"                 | none
  terrain_camera   | "terrain camera"              | none
  hazard_camera    | none                          | "hazards and camera misses"
}

fn only(source: Source, all: Errors) -> Errors {
  var errors = all.zeroed()
  match source {
    :start => {
      errors.start_position_m = all.start_position_m
      errors.start_velocity_m_s = all.start_velocity_m_s
    }
    :thrust => errors.thrust_percent = all.thrust_percent
    :specific_impulse => errors.specific_impulse_percent = all.specific_impulse_percent
    :pointing => errors.pointing_deg = all.pointing_deg
    :fuel_gauge => errors.fuel_gauge_kg = all.fuel_gauge_kg
    :accelerometer => errors.accelerometer_m_s2 = all.accelerometer_m_s2
    :altimeter => errors.altimeter_m = all.altimeter_m
    :velocimeter => errors.velocimeter_m_s = all.velocimeter_m_s
    :terrain_camera => errors.terrain_camera_m = all.terrain_camera_m
    :hazard_camera => errors.hazard_camera = all.hazard_camera
  }

  errors
}

// What every row shares. The navigation filter stays tuned for all of the mission's errors. If it
// were told that the other sensors are perfect, it would ignore the faulty one, and hide its cost.
data Study { briefing: Briefing, seed: Int, count: TrialNumber, ideal: Verdict }

fn high_end(values: [F64], places: Int) -> Text {
  if values.is_empty() { return "-" }
  fixed(spread.percentile(values.sorted_by(value => value), 95), places)
}

// A lost trial has no figure.
fn extra_fuel_kg(ideal: Verdict, verdict: Verdict) -> F64? {
  if verdict.outcome.is_lost { return none }
  ideal.ranked_margin_kg() - verdict.ranked_margin_kg()
}

// The mean, 95% and worst extra fuel. A lost trial ranks worst, and is left out of the mean.
fn extra_fuel_cells(ideal: Verdict, verdicts: [Verdict]) -> (Text, Text, Text) {
  if ideal.outcome.is_lost { return ("-", "-", "-") }
  landed_kg = verdicts.filter_map(verdict => extra_fuel_kg(ideal, verdict))
  var ranked_kg = landed_kg.sorted_by(kg => kg)
  ranked_kg.grow_to(verdicts.size, F64.infinity())
  (
    if landed_kg.is_empty() { "-" } else { fixed(spread.mean(landed_kg), 2) },
    fuel_cell(spread.percentile(ranked_kg, 95)),
    fuel_cell(spread.percentile(ranked_kg, 100)),
  )
}

fn Study.verdict(self, plan: Mission, number: Int) -> Verdict {
  claim before flight.fly_briefed(_, briefing, _, _) { identical(briefing, @briefing) }
  claim identical(
    result,
    outcome.judge(plan, flight.fly_briefed(plan, @briefing, @seed, number).ending),
  )

  outcome.judge(plan, flight.fly_briefed(plan, @briefing, @seed, number).ending)
}

fn Study.verdicts(self, plan: Mission) -> List<Verdict> {
  // Each trial is in a row once, and all of them have the same briefing.
  claim result.size == @count
  claim every i, verdict in result { identical(verdict, @verdict(plan, i + 1)) }

  parallel.filled_by(@count, i => @verdict(plan, i + 1))
}

fn Study.row(self, label: Str, plan: Mission) -> List<Text> {
  claim before Study.verdicts(study, _) { identical(study, self) }
  claim never uses flight.fly_briefed except [Study.verdicts]

  verdicts = @verdicts(plan)
  (mean_extra, high_extra, worst_extra) = extra_fuel_cells(@ideal, verdicts)
  touchdowns = verdicts.filter_map(verdict => verdict.touchdown)
  [
    "{label}",
    mean_extra,
    high_extra,
    worst_extra,
    high_end(touchdowns.map(it => it.offset_m.length()), 1),
    high_end(touchdowns.map(it => it.sink_m_s), 2),
    verdicts.count(verdict => verdict.outcome is not :safe).with_commas(),
  ]
}

pub fn budget(plan: Mission, seed: Int, count: TrialNumber) -> Text uses nothing {
  // Whichever errors a row has, its pilots are briefed from the mission alone.
  claim before Study.row(study, _, _) { identical(study.briefing, Briefing(plan)) }
  claim never uses flight.fly_briefed except [Study.row, flight.fly]

  ideal = outcome.judge(plan, flight.fly(plan.ideal(), seed, 1).ending)
  study = Study { briefing: Briefing(plan), seed, count, ideal }
  var rows: List<List<Text>> = [
    ["", "mean", "95%", "worst", "95%", "95%", "trials"],
    ["", "extra kg", "extra kg", "extra kg", "miss, m", "sink, m/s", "not safe"],
  ]

  sources = Source.all.filter(source => only(source, plan.errors) != plan.errors.zeroed())
  for source in sources {
    label = source.label else continue
    errors = only(source, plan.errors)
    rows.push(study.row(label, Mission { ..plan.without_hazards(), errors }))
  }

  rows.push(study.row("all errors", plan.without_hazards()))
  if plan != plan.without_hazards() {
    rows.push(study.row("hazards alone", plan.without_errors()))
    for source in sources {
      label = source.label_with_hazards else continue
      rows.push(study.row(label, Mission { ..plan, errors: only(source, plan.errors) }))
    }

    rows.push(study.row("all errors and hazards", plan))
  }

  margin = if ideal.outcome.is_lost {
    ""
  } else {
    " (margin {fixed(ideal.ranked_margin_kg(), 2)} kg)"
  }

  """
    {plan.name}: {count.with_noun("trial", "trials")} of seed {seed} for each row
    Extra fuel is beyond the flight with no errors, which {ideal.outcome.label}{margin}.

    {columns(rows, [0])}
    """
}
