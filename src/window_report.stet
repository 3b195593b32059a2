// The part of the report on how late a diversion remains affordable.
import ./briefing { Briefing }
import ./campaign { Trial }
import ./diversion { Answer }
import ./flight
import ./layout { columns, fixed, percent }
import ./mission { Mission }
import ./moon
import ./replay
import ./spread
import ./window { LastChance }

// A trial in which the site was never affordable counts as the worst.
fn chance_row(
  label: Str,
  chances: [LastChance?],
  ideal: LastChance?,
  measure: fn(LastChance) -> F64,
) -> List<Text> {
  values = chances.map(chance => chance.map(measure) else F64.infinity())
  shown = spread.best_to_worst(values, :high) + [ideal.map(measure) else F64.infinity()]
  ["  {label}"] + shown.map(value => if value.is_finite() { fixed(value, 1) } else { "never" })
}

fn last_chances(plan: Mission, trials: [Trial], ideal: Trial) -> Text {
  var rows: List<List<Text>> = [[""] + spread.headings + ["no errors", "ended by fuel"]]
  for i, site in plan.sites[1..] {
    chances = trials.map(trial => trial.last_chances[i])
    distance_m = moon.ground_offset(plan.sites[0].center(), site.center()).length()
    by_fuel = chances.count(chance => chance?.is_ended_by_fuel == true)
    rows.push(["{site.name}, {fixed(distance_m, 0)} m away"])
    rows.push(
      chance_row("altitude, m", chances, ideal.last_chances[i], it => it.altitude_m)
        + [percent(by_fuel, trials.size)]
    )
    rows.push(
      chance_row("seconds to go", chances, ideal.last_chances[i], it => it.seconds_before_end)
    )
  }

  "The last chance to divert from {plan.sites[0].name}, in each trial flown without its hazards\n"
    + columns(rows, [0])
}

fn margin_cell(plan: Mission, answer: Answer) -> Text {
  match answer {
    :accepted(route) | :too_costly(route, _) =>
      fixed(route.fuel_left_kg - plan.lander.reserve_kg, 2)
    :no_path => "no path"
  }
}

fn ideal_margins(plan: Mission) -> Text {
  briefing = Briefing(plan)
  var rows: List<List<Text>> = [["", "altitude, m"] + plan.sites[1..].map(site => site.name)]
  for samples in flight.fly(plan.ideal(), 0, 0).samples
      .chunks_by(sample => sample.on_board.leg.phase) {
    first = samples[0]
    var row: List<Text> = [
      replay.phase_name(plan, first.on_board.leg.phase),
      fixed(first.truth.state.altitude_m(), 0),
    ]
    for site in 1..plan.sites.size {
      row.push(margin_cell(plan, diversion.assess(briefing, first.on_board, [site])))
    }

    rows.push(row)
  }

  "Predicted margin over the reserve, in kg, after diverting as a phase begins, with no errors\n"
    + columns(rows, [0])
}

// `ideal` is the flight with no errors or hazards.
pub fn section(plan: Mission, trials: [Trial], ideal: Trial) -> Text {
  if plan.sites.size == 1 { return "There's no other site to divert to.\n" }
  "{last_chances(plan, trials, ideal)}\n{ideal_margins(plan)}"
}
