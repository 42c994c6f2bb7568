// One unit set against its stand-in. The real change and each placebo go through the same steps.
import ./blend
import ./lengths

// An error below this fraction of the outcomes that went into it is taken to be rounding.
const rounding_level = 1e-12

// `stand_in` and `gaps` cover every period, and `fit_error` only those before the change. `score`
// is how many times larger the error is after the change than before it.
pub data Trial {
  weights: List<F64>,
  stand_in: List<F64>,
  gaps: List<F64>,
  fit_error: F64,
  score: F64,
}

pub fn Trial.covers(self, period_count: Size) -> Bool {
  @stand_in.size == period_count and @gaps.size == period_count
}

// Fits a blend to the first `earlier_count` periods, and projects it through the rest.
// allow(slow-guard): checking the donors' sizes costs far less than fitting them
pub fn run(actual: [F64], donors: [[F64]], earlier_count: Size) -> Trial {
  require 0 < earlier_count < actual.size
  require not donors.is_empty(), every donor in donors { donor.size == actual.size }

  proved require blend.are_outcomes(actual), every donor in donors { blend.are_outcomes(donor) }

  claim terminates
  claim never panics except [blend.solver_went_wrong]
  claim result.weights.size == donors.size and result.covers(actual.size)
  claim identical(
    result.weights,
    blend.fit(actual[..earlier_count], donors.map(donor => donor[..earlier_count])),
  )

  claim result.follows_from(actual, donors, earlier_count)

  // A NaN would lose every comparison, and so would rank first.
  claim not result.score.is_nan()

  weights = blend.fit(actual[..earlier_count], donors.map(donor => donor[..earlier_count]))
  stand_in = blend.outcomes(weights, donors)
  gaps = lengths.difference(actual, stand_in)
  prove every t, gap in gaps { gap.is_finite() } by { gap_is_finite(actual[t], stand_in[t]) }

  fit_error = lengths.root_mean_square(gaps[..earlier_count])
  later_error = lengths.root_mean_square(gaps[earlier_count..])
  proof lengths.rms_is_bounded(gaps[..earlier_count])
  proof lengths.rms_is_bounded(gaps[earlier_count..])
  score = error_ratio(fit_error, later_error, rounding_error(actual, donors, weights))
  Trial { weights, stand_in, gaps, fit_error, score }
}

// Pretends that the change was made to one donor, and builds its stand-in from the others.
// allow(slow-guard): as for `run`
pub fn run_placebo(donors: [[F64]], pretended: Size, earlier_count: Size) -> Trial {
  require pretended < donors.size, donors.size >= 2, 0 < earlier_count < donors[pretended].size
  require every donor in donors { donor.size == donors[pretended].size }

  proved require every donor in donors { blend.are_outcomes(donor) }

  claim terminates
  claim never panics except [blend.solver_went_wrong]

  spec rest = donors.without(pretended)
  spec target = donors[pretended][..earlier_count]
  spec histories = rest.map(donor => donor[..earlier_count])
  claim blend.fit(target, histories) returns _
    and identical(result.weights, blend.fit(target, histories))
  claim result.follows_from(donors[pretended], rest, earlier_count) and not result.score.is_nan()

  var others = copy donors
  actual = others.remove(pretended)
  run(actual, others, earlier_count)
}

// After a perfect fit, a plain ratio would divide by zero, or rank the units by their rounding.
fn error_ratio(fit_error: F64, later_error: F64, rounding: F64) -> F64 {
  claim if fit_error >= 0.0 and rounding >= 0.0 and later_error.is_finite() { not result.is_nan() }

  if later_error <= rounding { 0.0 } else { later_error / max(fit_error, rounding) }
}

fn rounding_error(actual: [F64], donors: [[F64]], weights: [F64]) -> F64 {
  require weights.size == donors.size

  proved require blend.are_outcomes(actual), every donor in donors { blend.are_outcomes(donor) }
  proved require blend.are_weights(weights)

  claim identical(result, magnitude_of(actual, donors, weights) * 1e-12)
  claim result >= 0.0

  var magnitude = lengths.peak(actual)
  for j, weight in weights {
    invariant magnitude >= 0.0
    invariant identical(magnitude, magnitude_of(actual, donors[..j], weights[..j]))

    if weight > 0.0 { magnitude += weight * lengths.peak(donors[j]) }
  }

  magnitude * rounding_level
}

// Every figure is what the outcomes and the weights make it.
pub spec fn Trial.follows_from(self, actual: [F64], donors: [[F64]], earlier_count: Int) -> Bool {
  0 < earlier_count < actual.size
    and @covers(actual.size)
    and @weights.size == donors.size
    and (every donor in donors { donor.size == actual.size })
    and (every t in 0..actual.size {
      identical(@stand_in[t], blend.outcome_at(@weights, donors, t))
        and identical(@gaps[t], actual[t] - @stand_in[t])
    })
    and lengths.are_finite(@gaps)
    and identical(@fit_error, lengths.rms(@gaps[..earlier_count]))
    and identical(
      @score,
      score_of(@fit_error, @gaps[earlier_count..], magnitude_of(actual, donors, @weights)),
    )
}

pub spec fn score_of(fit_error: F64, later_gaps: [F64], magnitude: F64) -> F64 {
  if lengths.rms(later_gaps) <= magnitude * 1e-12 { return 0.0 }
  lengths.rms(later_gaps) / max(fit_error, magnitude * 1e-12)
}

// The size of the outcomes that go into a unit's gaps.
pub spec fn magnitude_of(actual: [F64], donors: [[F64]], weights: [F64]) -> F64 {
  require weights.size == donors.size

  if weights.is_empty() { return lengths.largest_size(actual) }
  last = weights.size - 1
  others = magnitude_of(actual, donors[..last], weights[..last])
  if weights[last] > 0.0 {
    others + weights[last] * lengths.largest_size(donors[last])
  } else {
    others
  }
}

proof fn gap_is_finite(actual: F64, stand_in: F64) {
  require -1e290 <= actual <= 1e290, -2e307 <= stand_in <= 2e307

  claim (actual - stand_in).is_finite()

  prove 1e290 - stand_in <= F64(1e290) - F64(-2e307)
  prove -1e290 - stand_in >= F64(-1e290) - F64(2e307)
}
