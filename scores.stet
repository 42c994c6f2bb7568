// How much worse a stand-in does after the change than before it, allowing for rounding.
part proofs/scores

import ./rounding { Rounding }

// A placebo's later error above this fraction of the outcomes' size can count against the treated
// unit even if it might be drift, so that no drift, however large, hides a real gap.
const max_excused_gap = 1e-6

// After a perfect fit, a plain ratio would divide by zero, or rank the units by their rounding.
pub fn score(fit_error: F64, later_error: F64, rounding: Rounding) -> F64 {
  claim identical(result, score_of(fit_error, later_error, rounding))

  threshold = rounding.threshold()
  if later_error <= threshold or later_error <= rounding.drift { return 0.0 }
  later_error / max(fit_error, threshold)
}

pub fn lowest_score(fit_error: F64, later_error: F64, rounding: Rounding) -> F64 {
  claim identical(result, lowest_score_of(fit_error, later_error, rounding))

  margin = rounding.margin()
  score(fit_error + margin, later_error - margin - rounding.drift, rounding)
}

// This never divides by the threshold, which grows with a unit's size. If it did, a tie between
// perfect fits would go to the smaller unit.
pub fn highest_score(fit_error: F64, later_error: F64, rounding: Rounding) -> F64 {
  claim identical(result, highest_score_of(fit_error, later_error, rounding))

  (threshold, margin) = (rounding.threshold(), rounding.margin())
  most = later_error + margin
  is_drift = most <= rounding.drift and most <= rounding.outcome_size * max_excused_gap
  if most <= threshold or is_drift { return 0.0 }
  if fit_error <= threshold { return F64.infinity() }
  (most + rounding.drift) / (fit_error - margin)
}

pub spec fn score_of(fit_error: F64, later_error: F64, rounding: Rounding) -> F64 {
  if later_error <= rounding.outcome_size * 1e-12 or later_error <= rounding.drift { return 0.0 }
  later_error / max(fit_error, rounding.outcome_size * 1e-12)
}

pub spec fn lowest_score_of(fit_error: F64, later_error: F64, rounding: Rounding) -> F64 {
  least = later_error - rounding.outcome_size * 1e-14 - rounding.drift
  score_of(fit_error + rounding.outcome_size * 1e-14, least, rounding)
}

pub spec fn highest_score_of(fit_error: F64, later_error: F64, rounding: Rounding) -> F64 {
  most = later_error + rounding.outcome_size * 1e-14
  if most <= rounding.outcome_size * 1e-12 { return 0.0 }
  if most <= rounding.drift and most <= rounding.outcome_size * 1e-6 { return 0.0 }
  if fit_error <= rounding.outcome_size * 1e-12 { return F64.infinity() }
  (most + rounding.drift) / (fit_error - rounding.outcome_size * 1e-14)
}
