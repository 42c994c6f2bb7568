// One unit set against its stand-in. The real change and each placebo go through the same steps.
import ./blend
import ./lengths

// An error below this fraction of the outcomes that went into it is taken to be rounding.
const rounding_level = 1e-12

// `stand_in` and `gaps` cover every period, and `fit_error` only those before the change. `score`
// is how many times larger the error is after the change than before it.
pub data Trial {
  weights: List<F64>,
  stand_in: List<F64>,
  gaps: List<F64>,
  fit_error: F64,
  score: F64,
}

pub fn Trial.covers(self, period_count: Size) -> Bool {
  @stand_in.size == period_count and @gaps.size == period_count
}

// Fits a blend to the first `earlier_count` periods, and projects it through the rest.
// allow(slow-guard): checking the donors' sizes costs far less than fitting them
pub fn run(actual: [F64], donors: [[F64]], earlier_count: Size) -> Trial {
  require 0 < earlier_count < actual.size
  require not donors.is_empty(), every donor in donors { donor.size == actual.size }

  claim terminates
  claim never panics except [blend.solver_went_wrong]
  claim result.weights.size == donors.size and result.covers(actual.size)
  claim identical(
    result.weights,
    blend.fit(actual[..earlier_count], donors.map(donor => donor[..earlier_count])),
  )

  weights = blend.fit(actual[..earlier_count], donors.map(donor => donor[..earlier_count]))
  stand_in = blend.outcomes(weights, donors)
  gaps = lengths.difference(actual, stand_in)
  fit_error = lengths.root_mean_square(gaps[..earlier_count])
  later_error = lengths.root_mean_square(gaps[earlier_count..])
  score = error_ratio(fit_error, later_error, rounding_error(actual, donors, weights))
  Trial { weights, stand_in, gaps, fit_error, score }
}

// Pretends that the change was made to one donor, and builds its stand-in from the others.
// allow(slow-guard): as for `run`
pub fn run_placebo(donors: [[F64]], pretended: Size, earlier_count: Size) -> Trial {
  require pretended < donors.size, donors.size >= 2, 0 < earlier_count < donors[pretended].size
  require every donor in donors { donor.size == donors[pretended].size }

  claim terminates
  claim never panics except [blend.solver_went_wrong]

  var others = copy donors
  actual = others.remove(pretended)
  run(actual, others, earlier_count)
}

// After a perfect fit, a plain ratio would divide by zero, or rank the units by their rounding.
fn error_ratio(fit_error: F64, later_error: F64, rounding: F64) -> F64 {
  if later_error <= rounding { 0.0 } else { later_error / max(fit_error, rounding) }
}

fn rounding_error(actual: [F64], donors: [[F64]], weights: [F64]) -> F64 {
  require weights.size == donors.size

  var magnitude = lengths.peak(actual)
  for j, weight in weights {
    if weight > 0.0 { magnitude += weight * lengths.peak(donors[j]) }
  }

  magnitude * rounding_level
}
