// Estimates the effect of a change on one unit, by comparing it with a stand-in: a blend of
// untouched units that tracks its earlier history. This is the synthetic control method.

pub module

must only panic explicitly

import math
import parallel
import time { Date }
import ./blend
import ./figures
import ./observations
import ./ranks
import ./sizes { Resizing }
import ./studies
import ./trials { Trial }

// One unit's `name`, and its `outcomes`, with one for each of the study's dates.
pub type History = studies.History

// The `dates` in rising order, the date of the `change`, the `treated` unit that changed, and the
// untouched `donors`. The date of the change counts as after it.
pub type Study = studies.Study

// The `outcome` of one `unit` on one `date`.
pub type Observation = observations.Observation

// A `donor` that was left out of a study. It has no row for `missing_count` of the study's dates,
// and the earliest of those is `first_missing`.
pub type LeftOut = observations.LeftOut

// How donors are brought to the size of the unit that they stand in for, by the means before the
// change. They're left `:as_they_are`, `:scaled` by a factor, or `:shifted` by an offset.
pub type Sizing = sizes.Sizing

pub type InputError = studies.InputError

// The fraction `position`/`out_of`, which prints as 1/20. Its `p_value()` is the same as a float.
pub type Rank = ranks.Rank

pub data Report {
  blend: List<Share>,     // One for each donor, in the study's order.
  earlier: List<Period>,  // The dates before the change.
  fit_error: F64,         // The root mean square of the earlier gaps, in the outcome's units.
  verdict: Verdict,
}

// The stand-in is the sum, over the donors, of `weight` × (`factor` × outcome + `offset`).
pub data Share { donor: Text, weight: F64, factor: F64, offset: F64 }

// The gap is the actual outcome minus the stand-in's.
pub data Period { date: Date, actual: F64, stand_in: F64, gap: F64 }

// A stand-in that couldn't track the past says nothing about what would have happened, so a poor
// fit comes with no projection that could be mistaken for an effect.
pub type Verdict = poor_fit | estimate(Effect)

pub data Effect {
  later: List<Period>,  // The dates from the change onward.
  mean_gap: F64,
  total_gap: F64,

  // `total_gap` over the stand-in's later total, so 0.1 means 10% more. There's none if that total
  // isn't above zero beyond rounding, or the quotient isn't finite. It's 0 if `total_gap` is only
  // rounding.
  lift: F64?,
  score: F64,  // The root mean square of the later gaps, over that of the earlier ones.
  lowest_score: F64,  // The least that `score` might have been, but for rounding.
  placebos: List<Placebo>,  // One for each donor, in the study's order.
  rank: Rank,  // Where `score` stands among itself and the placebos' scores. First is highest.
}

// The analysis of a donor as if it had changed, with a stand-in made of the other donors. `gaps`
// has one for each of the study's dates. `highest_score` is the most that `score` might have been,
// but for rounding. `lift` is as for an Effect.
pub data Placebo {
  unit: Text,
  gaps: List<F64>,
  fit_error: F64,
  lift: F64?,
  score: F64,
  highest_score: F64,
}

// Arranges rows, in any order, as a study. Every unit but `treated` becomes a donor, in order of
// name. Each unit has to have exactly one row for each date that any unit has.
pub fn study_from(rows: [Observation], treated: Str, change: Date) -> Study fails InputError {
  claim never panics
  claim terminates
  claim succeeds == observations.are_complete(rows, treated)
  claim if succeeds { observations.arranges(result, rows, treated, change) }
  claim if succeeds {
    every row in rows { observations.has_outcome(result, row) }
  }

  observations.to_study(rows, treated, change)
}

// Like `study_from`, but leaves out each donor that lacks a date before the change, and returns
// those too, in order of name. A donor that only lacks later dates is still refused, since nothing
// from the change onward may affect the blend. So is a repeat or a bad number in any unit.
pub fn study_leaving_out_donors(
  rows: [Observation],
  treated: Str,
  change: Date,
) -> (Study, List<LeftOut>) fails InputError {
  claim never panics
  claim terminates
  claim succeeds == observations.can_leave_out(rows, treated, change)
  claim if succeeds { observations.are_dates_of(result.0.dates, rows) }
  claim if succeeds {
    observations.tells_of(result.1, rows, result.0.dates, change)
  }

  claim if succeeds {
    study_from(observations.without_donors(rows, result.1), treated, change) returns by_hand
      and identical(result.0, by_hand)
  }

  observations.to_study_leaving_out(rows, treated, change)
}

// Builds a stand-in for the treated unit. If its `fit_error` is at most `tolerance`, this goes on
// to estimate the effect, and to rank it among placebos. Only donors are resized, so every figure
// is in the units of the unit that it's about.
pub fn analyze(study: Study, tolerance: F64, sizing: Sizing = :as_they_are) -> Report
    fails InputError {
  claim succeeds == (study.is_valid_for(sizing) and tolerance >= 0.0)
  claim if succeeds {
    (result.verdict is :estimate(_)) == (result.fit_error <= tolerance)
  }

  claim if succeeds {
    result.blend.size == study.donors.size
      and blend.are_weights(result.blend.map(share => share.weight))
  }

  // The weights are what `fit` makes of the outcomes before the change, and it sees nothing else.
  claim if succeeds {
    trials.is_fit_to(
      result.blend.map(share => share.weight),
      sizing,
      study.before_change(study.treated),
      study.donors.map(donor => study.before_change(donor)),
    )
  }

  claim if succeeds {
    every j, share in result.blend { figures.share_is_right(study, sizing, j, share) }
  }

  claim if succeeds { figures.earlier_is_right(study, sizing, result) }
  claim if succeeds and result.verdict is :estimate(effect) {
    figures.effect_is_right(study, sizing, result, effect)
      and identical(effect.total_gap, math.exact_sum(effect.later.map(period => period.gap)))
  }

  claim if succeeds and result.verdict is :estimate(effect) {
    effect.placebos.size == study.donors.size
      and effect.rank.is_of(effect.lowest_score, effect.placebos.map(it => it.highest_score))
  }

  claim if succeeds and result.verdict is :estimate(effect) {
    every j, placebo in effect.placebos { figures.placebo_is_right(study, sizing, j, placebo) }
  }

  if tolerance.is_nan() or tolerance < 0.0 { fail :bad_tolerance }
  study.validate_for(sizing)

  earlier_count = study.earlier_count()
  donors = study.donors.map(donor => donor.outcomes[..])
  trial = trials.run(study.treated.outcomes, donors, earlier_count, sizing)
  Report {
    blend: shares(study.donors, trial.weights, trial.resizings),
    earlier: periods(study, trial, 0, earlier_count),
    fit_error: trial.fit_error,
    verdict: if trial.fit_error <= tolerance {
      :estimate(estimate_effect(study, sizing, trial))
    } else {
      :poor_fit
    },
  }
}

fn shares(donors: [History], weights: [F64], resizings: [Resizing]) -> List<Share> {
  require weights.size == donors.size, resizings.size == donors.size

  claim identical(result.map(share => share.weight), weights)
  claim result.size == donors.size and every j, share in result { share.donor == donors[j].name }
  claim every j, share in result {
    identical(share.factor, resizings[j].factor) and identical(share.offset, resizings[j].offset)
  }

  List.filled_by(donors.size, j => Share {
    donor: donors[j].name,
    weight: weights[j],
    factor: resizings[j].factor,
    offset: resizings[j].offset,
  })
}

fn estimate_effect(study: Study, sizing: Sizing, trial: Trial) -> Effect {
  proved require study.is_valid() and study.has_valid_sizing(sizing)
  proved require figures.trial_is_right(study, sizing, trial)

  spec earlier_count = studies.earlier_count_of(study)
  claim result.later.size == study.dates.size - earlier_count
  claim every t, period in result.later {
    figures.period_is_right(study, sizing, trial.weights, earlier_count + t, period)
  }

  claim identical(figures.gaps_of(result.later), trial.gaps[earlier_count..])
  claim identical(result.total_gap, math.exact_sum(result.later.map(period => period.gap)))
  claim identical(result.mean_gap, result.total_gap / F64(result.later.size))
  claim identical(result.score, trial.score) and identical(result.lowest_score, trial.lowest_score)
  claim identical(result.lift, trial.lift)
  claim identical(figures.stand_ins_of(result.later), trial.stand_in[earlier_count..])
  claim result.placebos.size == study.donors.size
  claim every j, placebo in result.placebos { figures.placebo_is_right(study, sizing, j, placebo) }

  claim result.rank.is_of(result.lowest_score, result.placebos.map(it => it.highest_score))

  later = periods(study, trial, study.earlier_count(), study.dates.size)
  total_gap = math.exact_sum(later.map(period => period.gap))
  placebos = run_placebos(study, sizing)

  // Any doubt that rounding leaves goes to the placebos.
  rank = ranks.rank(trial.lowest_score, placebos.map(placebo => placebo.highest_score))
  Effect {
    mean_gap: total_gap / F64(later.size),
    total_gap,
    lift: trial.lift,
    later,
    score: trial.score,
    lowest_score: trial.lowest_score,
    placebos,
    rank,
  }
}

// The treated unit is in no placebo's blend, as it would carry the real effect into them.
fn run_placebos(study: Study, sizing: Sizing) -> List<Placebo> {
  proved require study.is_valid() and study.has_valid_sizing(sizing)

  claim result.size == study.donors.size
  claim every j, placebo in result { figures.placebo_is_right(study, sizing, j, placebo) }

  earlier_count = study.earlier_count()
  parallel.filled_by(study.donors.size, j => run_placebo(study, sizing, j, earlier_count))
}

fn run_placebo(study: Study, sizing: Sizing, j: Size, earlier_count: Size) -> Placebo {
  require j < study.donors.size
  proved require study.is_valid()
    and study.has_valid_sizing(sizing)
    and earlier_count == studies.earlier_count_of(study)

  claim figures.placebo_is_right(study, sizing, j, result)

  donors = study.donors.map(donor => donor.outcomes[..])
  spec others = study.donors.without(j)
  prove identical(donors.without(j), figures.outcomes_of(others))
  prove identical(donors[j][..earlier_count], study.before_change(study.donors[j]))
  prove identical(
    donors.without(j).map(donor => donor[..earlier_count]),
    others.map(other => study.before_change(other)),
  )

  trial = trials.run_placebo(donors, j, earlier_count, sizing)
  Placebo {
    unit: study.donors[j].name,
    gaps: trial.gaps,
    fit_error: trial.fit_error,
    lift: trial.lift,
    score: trial.score,
    highest_score: trial.highest_score,
  }
}

fn periods(study: Study, trial: Trial, from: Size, to: Size) -> List<Period> {
  require from <= to <= study.dates.size, study.treated.outcomes.size == study.dates.size
  require trial.covers(study.dates.size)

  claim result.size == to - from and identical(figures.gaps_of(result), trial.gaps[from..to])
  claim identical(figures.stand_ins_of(result), trial.stand_in[from..to])
  claim every t, period in result {
    period.date == study.dates[from + t]
      and identical(period.actual, study.treated.outcomes[from + t])
      and identical(period.stand_in, trial.stand_in[from + t])
      and identical(period.gap, trial.gaps[from + t])
  }

  List.filled_by(to - from, i => Period {
    date: study.dates[from + i],
    actual: study.treated.outcomes[from + i],
    stand_in: trial.stand_in[from + i],
    gap: trial.gaps[from + i],
  })
}
