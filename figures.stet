// What each figure in a report means, in terms of the study and the report's own blend. Only claims
// use these. The only code of ours that they share with the analysis is `blend.fit` and
// `drift.of_stand_in`, so they don't say that a blend is a good one, or that its drift is right.
import ./blend
import ./lengths
import ./lifts
import ./rounding { Rounding, rounding_of }
import ./scores
import ./sizes { Sizing }
import ./standin { Effect, Period, Placebo, Report, Share }
import ./studies { History, Study }
import ./trials { Trial }

// Share `j` is that donor's, with the factor and offset that its earlier outcomes give it.
pub spec fn share_is_right(study: Study, sizing: Sizing, j: Int, share: Share) -> Bool {
  require 0 <= j < study.donors.size

  donor = study.donors[j]
  resizing =
    sizes.resizing_of(sizing, study.before_change(study.treated), study.before_change(donor))
  share.donor == donor.name
    and identical(share.factor, resizing.factor)
    and identical(share.offset, resizing.offset)
}

// The earlier periods are the dates before the change, and the fit error is that of their gaps.
pub spec fn earlier_is_right(study: Study, sizing: Sizing, report: Report) -> Bool {
  report.earlier.size == studies.earlier_count_of(study)
    and (every t, period in report.earlier {
      period_is_right(study, sizing, weights_of(report), t, period)
    })
    and identical(report.fit_error, lengths.rms(gaps_of(report.earlier)))
}

// The later periods are the rest of the dates, and the effect sums up their gaps.
pub spec fn effect_is_right(study: Study, sizing: Sizing, report: Report, effect: Effect) -> Bool {
  weights = weights_of(report)
  earlier_count = report.earlier.size
  (actual, donors) = (study.treated.outcomes[..], outcomes_of(study.donors))
  is_complete = weights.size == study.donors.size
    and earlier_count + effect.later.size == study.dates.size
    and actual.size == study.dates.size
    and every donor in donors { donor.size == study.dates.size }
  if not is_complete { return false }

  later_error = lengths.rms(gaps_of(effect.later))
  resizings = sizes.resizings_of(sizing, study.before_change(study.treated), donors)
  rounding = rounding_of(actual, donors, earlier_count, resizings, weights, report.fit_error)
  (every t, period in effect.later {
    period_is_right(study, sizing, weights, earlier_count + t, period)
  })
    and effect.lowest_score <= effect.score
    and identical(effect.mean_gap, effect.total_gap / F64(effect.later.size))
    and lifts.is_lift_of(
      effect.lift,
      gaps_of(effect.later),
      stand_ins_of(effect.later),
      rounding.lift_margin,
    )
    and identical(effect.score, scores.score_of(report.fit_error, later_error, rounding))
    and identical(
      effect.lowest_score,
      scores.lowest_score_of(report.fit_error, later_error, rounding),
    )
}

// The placebo is donor `j`, set against a blend that's fitted to the other donors' outcomes before
// the change, resized to its own. Neither that donor nor the treated unit is in the blend.
pub spec fn placebo_is_right(study: Study, sizing: Sizing, j: Int, placebo: Placebo) -> Bool {
  require 0 <= j < study.donors.size

  unit = study.donors[j]
  others = study.donors.without(j)
  target = study.before_change(unit)
  histories = others.map(other => study.before_change(other))
  trials.best_weights(sizing, target, histories) is some(weights)
    and placebo_follows_from(study, sizing, placebo, unit, others, weights)
}

spec fn placebo_follows_from(
  study: Study,
  sizing: Sizing,
  placebo: Placebo,
  unit: History,
  others: [History],
  weights: [F64],
) -> Bool {
  earlier_count = studies.earlier_count_of(study)
  is_complete = placebo.gaps.size == study.dates.size
    and unit.outcomes.size == study.dates.size
    and weights.size == others.size
    and every other in others { other.outcomes.size == study.dates.size }
  if not is_complete { return false }

  donors = outcomes_of(others)
  resizings = sizes.resizings_of(sizing, study.before_change(unit), donors)
  resized = sizes.resized(sizing, study.before_change(unit), donors)
  stand_in = range_list(0, study.dates.size).map(t => blend.outcome_at(weights, resized, t))
  rounding =
    rounding_of(unit.outcomes, donors, earlier_count, resizings, weights, placebo.fit_error)
  placebo.unit == unit.name
    and (every t, gap in placebo.gaps { identical(gap, unit.outcomes[t] - stand_in[t]) })
    and lifts.is_lift_of(
      placebo.lift,
      placebo.gaps[earlier_count..],
      stand_in[earlier_count..],
      rounding.lift_margin,
    )
    and identical(placebo.fit_error, lengths.rms(placebo.gaps[..earlier_count]))
    and lengths.largest_size(unit.outcomes) <= rounding.outcome_size
    and has_scores_of(placebo, lengths.rms(placebo.gaps[earlier_count..]), rounding)
}

spec fn has_scores_of(placebo: Placebo, later_error: F64, rounding: Rounding) -> Bool {
  identical(placebo.score, scores.score_of(placebo.fit_error, later_error, rounding))
    and identical(
      placebo.highest_score,
      scores.highest_score_of(placebo.fit_error, later_error, rounding),
    )
    and placebo.score <= placebo.highest_score
}

pub spec fn period_is_right(
  study: Study,
  sizing: Sizing,
  weights: [F64],
  t: Int,
  period: Period,
) -> Bool {
  resized = sizes.resized(sizing, study.before_change(study.treated), outcomes_of(study.donors))
  0 <= t < study.dates.size
    and t < study.treated.outcomes.size
    and weights.size == study.donors.size
    and (every donor in study.donors { t < donor.outcomes.size })
    and period.date == study.dates[t]
    and identical(period.actual, study.treated.outcomes[t])
    and identical(period.stand_in, blend.outcome_at(weights, resized, t))
    and identical(period.gap, period.actual - period.stand_in)
    and period.gap.is_finite()
}

pub spec fn trial_is_right(study: Study, sizing: Sizing, trial: Trial) -> Bool {
  trial.lowest_score <= trial.score
    and trial.follows_from(
      study.treated.outcomes,
      outcomes_of(study.donors),
      studies.earlier_count_of(study),
      sizing,
    )
}

pub spec fn weights_of(report: Report) -> [F64] { report.blend.map(share => share.weight) }

pub spec fn gaps_of(periods: [Period]) -> [F64] { periods.map(period => period.gap) }

pub spec fn stand_ins_of(periods: [Period]) -> [F64] { periods.map(period => period.stand_in) }

pub spec fn outcomes_of(units: [History]) -> [[F64]] { units.map(unit => unit.outcomes[..]) }
