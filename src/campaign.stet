// Flies many trials, and counts how they ended.
import parallel
import ./briefing { Briefing }
import ./flight { Flight }
import ./mission { Mission }
import ./outcome { Outcome, Verdict }
import ./window { LastChance }

// Trials are numbered from 1. The limit keeps their results in memory.
pub type TrialNumber = Int where 1 <= it <= 1_000_000

// What's kept of a flight. The rest can be had by flying it again.
pub data Trial {
  number: Int,
  verdict: Verdict,
  // By phase, with the final descent last. It's none for a phase that wasn't flown, or that a lost
  // flight didn't finish.
  burned_kg: List<F64?>,
  has_diverted: Bool,
  // It saw a hazard at its last target, and no diversion was accepted.
  was_left_at_unsafe_site: Bool,
  last_chances: List<LastChance?>,  // for each site but the primary one
}

fn burned_by_phase(plan: Mission, flown: Flight) -> List<F64?> {
  var burned_kg = List<F64?>.filled(plan.phases.size + 1, none)
  for second, sample in flown.samples {
    later = flown.samples.get(second + 1)?.truth else flown.ending.truth
    edit total = burned_kg[sample.on_board.leg.phase]
    total = (total else 0.0) + sample.truth.fuel_kg - later.fuel_kg
  }

  burned_kg
}

// Leaves out the phase in which a lost flight ended or ran dry, and any later one.
fn burned_before_loss(plan: Mission, flown: Flight) -> List<F64?> {
  var burned_kg = burned_by_phase(plan, flown)

  // The phases needn't be in order, since a diversion from the final descent goes back by one.
  for sample in reverse flown.samples {
    for phase in sample.on_board.leg.phase..burned_kg.size { burned_kg[phase] = none }
    if sample.truth.fuel_kg > 0.0 { break }
  }

  burned_kg
}

fn last_chances(plan: Mission, approach: Flight) -> List<LastChance?> {
  briefing = Briefing(plan)
  List.filled_by(plan.sites.size - 1, i => window.last_chance(briefing, approach, i + 1))
}

pub fn fly_trial(plan: Mission, seed: Int, number: Int) -> Trial {
  claim result.number == number

  // What's counted is the flight that this mission, seed and number give, as in a replay.
  claim identical(result.verdict, outcome.judge(plan, flight.fly(plan, seed, number).ending))

  flown = flight.fly(plan, seed, number)
  verdict = outcome.judge(plan, flown.ending)
  has_diverted = flown.log.any(entry => entry.happening is :asked_to_divert(:accepted(_)))

  Trial {
    number,
    verdict,
    burned_kg: if verdict.outcome.is_lost {
      burned_before_loss(plan, flown)
    } else {
      burned_by_phase(plan, flown)
    },
    has_diverted,
    was_left_at_unsafe_site: flown.log.any(
      entry => entry.happening == :saw_hazard(flown.ending.site)
    ),
    // A diversion cuts the approach short, so then the same errors are flown over clear ground.
    last_chances: if has_diverted {
      last_chances(plan, flight.fly(plan.without_hazards(), seed, number))
    } else {
      last_chances(plan, flown)
    },
  }
}

pub fn fly_trials(plan: Mission, seed: Int, count: TrialNumber) -> List<Trial> {
  // No trial is dropped or repeated, however it ends.
  claim result.size == count
  claim every i, trial in result { trial.number == i + 1 }
  claim every i, trial in result { identical(trial, fly_trial(plan, seed, i + 1)) }

  parallel.filled_by(count, i => fly_trial(plan, seed, i + 1))
}

// Returns how many trials had each outcome, in the order of `Outcome.all`.
pub fn tally(trials: [Trial]) -> List<Int> {
  claim result.size == Outcome.all.size and result.sum() == trials.size
  claim every kind: Outcome {
    result[Int(kind)] == trials.count(it => it.verdict.outcome == kind)
  }

  var counts = List.filled(Outcome.all.size, 0)
  for trial in trials { counts[Int(trial.verdict.outcome)] += 1 }
  counts
}

// Returns the index of the worst trial, or of the first of several that are as bad.
pub fn find_worst(trials: [Trial]) -> Int {
  require trials.size > 0

  claim 0 <= result < trials.size
  claim every trial in trials {
    trial.verdict.outcome.severity <= trials[result].verdict.outcome.severity
  }

  var worst = 0
  for i, trial in trials {
    if trial.verdict.is_worse_than(trials[worst].verdict) { worst = i }
  }

  worst
}
