// Why a score lies between its lowest and its highest.
part of scores

pub proof fn are_in_order(fit_error: F64, later_error: F64, rounding: Rounding) {
  require fit_error >= 0.0, fit_error.is_finite(), later_error >= 0.0, later_error.is_finite()
  require rounding.outcome_size >= 0.0,
    not identical(rounding.outcome_size, -0.0),
    rounding.drift >= 0.0

  spec usual = score_of(fit_error, later_error, rounding)
  claim lowest_score_of(fit_error, later_error, rounding) <= usual
  claim usual <= highest_score_of(fit_error, later_error, rounding)

  if rounding.outcome_size.is_finite() {
    spec margin = rounding.outcome_size * 1e-14
    spec threshold = rounding.outcome_size * 1e-12
    prove 0.0 <= margin <= threshold and threshold.is_finite()
    spec least = later_error - margin - rounding.drift
    spec most = later_error + margin + rounding.drift
    prove least <= later_error - margin <= later_error <= later_error + margin <= most
    prove fit_error - margin <= fit_error <= fit_error + margin
    if least > threshold {
      quotients_keep_order(
        least,
        later_error,
        max(fit_error + margin, threshold),
        max(fit_error, threshold),
      )
    }

    if later_error > threshold {
      quotients_keep_order(
        later_error,
        most,
        max(fit_error, threshold),
        if fit_error <= threshold { 0.0 } else { fit_error - margin },
      )
    }

    if fit_error > threshold { prove most / (fit_error - margin) >= 0.0 }
  }
}

proof fn quotients_keep_order(top: F64, larger_top: F64, bottom: F64, smaller_bottom: F64) {
  require 0.0 < top <= larger_top, top.is_finite()
  require 0.0 <= smaller_bottom <= bottom, smaller_bottom.is_finite()
  require not identical(bottom, -0.0), not identical(smaller_bottom, -0.0)

  claim 0.0 <= top / bottom <= larger_top / smaller_bottom

  prove top / bottom <= top / smaller_bottom
}
