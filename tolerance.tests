// There's an estimate exactly when the earlier fit is within the tolerance.
import ./readings { effect_of, gaps_of, weights_of }
import ./samples { smaller_stores, study_of }
import ./standin { analyze }

test "a fit that equals the tolerance passes, and one that's a hair over it doesn't" {
  study = study_of(2, [[7.0, 8.0, 99.0], [5.0, 6.0, 7.0], [1.0, 1.0, 1.0]])
  expect effect_of(analyze(study, 2.0)).mean_gap == 92.0

  report = analyze(study, F64(2.0).nextafter(0.0))
  expect report.verdict is :poor_fit and report.fit_error == 2.0
  expect weights_of(report) == [1.0, 0.0]
  expect gaps_of(report.earlier) == [2.0, 2.0]
}

test "misses in opposite directions don't cancel out" {
  study = study_of(2, [[8.0, 2.0, 9.0], [5.0, 5.0, 5.0], [5.0, 5.0, 6.0]])
  expect analyze(study, 2.9).verdict is :poor_fit
}

test "a poor fit still gives its weights and factors" {
  report = analyze(smaller_stores(), 1.9, :scaled)
  expect report.verdict is :poor_fit
    and report.blend == analyze(smaller_stores(), 3.0, :scaled).blend
}
