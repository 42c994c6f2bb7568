// What each figure in a report means, in terms of the study and the report's own blend. Only claims
// use these. The only code that they share with the analysis is `blend.fit`, so they don't say that
// a blend is a good one.
import ./blend
import ./lengths
import ./standin { Effect, Period, Placebo, Report }
import ./studies { History, Study }
import ./trials { Trial }

// The earlier periods are the dates before the change, and the fit error is that of their gaps.
pub spec fn earlier_is_right(study: Study, report: Report) -> Bool {
  report.earlier.size == study.dates.count(date => date < study.change)
    and (every t, period in report.earlier {
      period_is_right(study, weights_of(report), t, period)
    })
    and identical(report.fit_error, lengths.rms(gaps_of(report.earlier)))
}

// The later periods are the rest of the dates, and the effect sums up their gaps.
pub spec fn effect_is_right(study: Study, report: Report, effect: Effect) -> Bool {
  weights = weights_of(report)
  if weights.size != study.donors.size { return false }

  start = report.earlier.size
  later_error = lengths.rms(gaps_of(effect.later))
  size = trials.magnitude_of(study.treated.outcomes, outcomes_of(study.donors), weights)
  start + effect.later.size == study.dates.size
    and (every t, period in effect.later { period_is_right(study, weights, start + t, period) })
    and effect.lowest_score <= effect.score
    and identical(effect.mean_gap, effect.total_gap / F64(effect.later.size))
    and identical(effect.score, trials.score_of(report.fit_error, later_error, size))
    and identical(effect.lowest_score, trials.lowest_score_of(report.fit_error, later_error, size))
}

// The placebo is donor `j`, set against a blend that's fitted to the other donors' outcomes before
// the change. Neither that donor nor the treated unit is in the blend.
pub spec fn placebo_is_right(study: Study, j: Int, placebo: Placebo) -> Bool {
  require 0 <= j < study.donors.size

  unit = study.donors[j]
  others = study.donors.without(j)
  target = study.before_change(unit)
  histories = others.map(other => study.before_change(other))
  blend.fit(target, histories) returns _
    and has_figures_of(study, placebo, unit, others, blend.fit(target, histories))
}

spec fn has_figures_of(
  study: Study,
  placebo: Placebo,
  unit: History,
  others: [History],
  weights: [F64],
) -> Bool {
  start = study.dates.count(date => date < study.change)
  placebo.unit == unit.name
    and placebo.gaps.size == study.dates.size
    and unit.outcomes.size == study.dates.size
    and weights.size == others.size
    and (every other in others { other.outcomes.size == study.dates.size })
    and (every t, gap in placebo.gaps {
      identical(gap, unit.outcomes[t] - blend.outcome_at(weights, outcomes_of(others), t))
    })
    and identical(placebo.fit_error, lengths.rms(placebo.gaps[..start]))
    and has_scores_of(
      placebo,
      lengths.rms(placebo.gaps[start..]),
      trials.magnitude_of(unit.outcomes, outcomes_of(others), weights),
    )
}

spec fn has_scores_of(placebo: Placebo, later_error: F64, size: F64) -> Bool {
  identical(placebo.score, trials.score_of(placebo.fit_error, later_error, size))
    and identical(
      placebo.highest_score,
      trials.highest_score_of(placebo.fit_error, later_error, size),
    )
    and placebo.score <= placebo.highest_score
}

pub spec fn period_is_right(study: Study, weights: [F64], t: Int, period: Period) -> Bool {
  0 <= t < study.dates.size
    and t < study.treated.outcomes.size
    and weights.size == study.donors.size
    and (every donor in study.donors { t < donor.outcomes.size })
    and period.date == study.dates[t]
    and identical(period.actual, study.treated.outcomes[t])
    and identical(period.stand_in, blend.outcome_at(weights, outcomes_of(study.donors), t))
    and identical(period.gap, period.actual - period.stand_in)
    and period.gap.is_finite()
}

pub spec fn trial_is_right(study: Study, trial: Trial) -> Bool {
  trial.lowest_score <= trial.score
    and trial.follows_from(
      study.treated.outcomes,
      outcomes_of(study.donors),
      study.dates.count(date => date < study.change),
    )
}

pub spec fn weights_of(report: Report) -> [F64] { report.blend.map(share => share.weight) }

pub spec fn gaps_of(periods: [Period]) -> [F64] { periods.map(period => period.gap) }

pub spec fn outcomes_of(units: [History]) -> [[F64]] { units.map(unit => unit.outcomes[..]) }
