// One unit set against its stand-in. The real change and each placebo go through the same steps.
import ./blend
import ./lengths

// `stand_in` and `gaps` cover every period, and `fit_error` only those before the change.
pub data Trial { weights: List<F64>, stand_in: List<F64>, gaps: List<F64>, fit_error: F64 }

// Fits a blend to the first `earlier_count` periods, and projects it through the rest.
pub fn run(actual: [F64], donors: [[F64]], earlier_count: Size) -> Trial {
  require 0 < earlier_count < actual.size

  weights = blend.fit(actual[..earlier_count], donors.map(donor => donor[..earlier_count]))
  stand_in = blend.outcomes(weights, donors)
  gaps = lengths.difference(actual, stand_in)
  fit_error = lengths.root_mean_square(gaps[..earlier_count])
  Trial { weights, stand_in, gaps, fit_error }
}
