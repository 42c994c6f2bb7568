// Which blend is chosen. hull.tests has the tests that no other blend is better.
import ./readings { effect_of, gaps_of, rounded, weights_of }
import ./samples { rows_of, similar_stores, study_of, with_donor }
import ./standin { Study, analyze, study_from }

test "a blend that's fitted to some periods carries on through the rest" {
  weights = fit([3.0, 7.0], [[2.0, 4.0], [6.0, 16.0]])
  expect weights[0].is_near(0.75, 1e-15) and weights[1].is_near(0.25, 1e-15)
  expect outcomes([0.75, 0.0, 0.25], [[2.0, 8.0], [9.0, 9.0], [6.0, 0.0]]) == [3.0, 6.0]
}

test "a target beyond every donor isn't reached by stretching the weights" {
  expect fit([10.0, 20.0], [[1.0, 2.0], [2.0, 4.0]]) == [0.0, 1.0]
}

table Extreme   | value: F64 {
  zero          | 0.0
  least         | 5e-324
  twice_least   | 1e-323
  tiny          | -1e-300
  one           | 1.0
  just_over_one | 1.0000000000000002
  minus_one     | -1.0
  large         | 1e150
  huge          | 1e290
  minus_huge    | -1e290
}

type Row = [Extreme; 3]

// `fit` is proved to return unless the solver goes wrong, so this looks for a call where it does.
test "numbers of wildly different sizes still get weights" (target: Row, first: Row, rest: [Row]) {
  rows = ([target, first] + rest).map(row => row.map(cell => cell.value))
  weights = fit(rows[0], rows[1..].map(row => row[..]))
  expect weights.all(weight => weight >= 0.0) and weights.sum().is_near(1.0, 1e-14)
}

test "huge donors that nearly cancel don't cause a panic" {
  study = study_of(3, [
    [0.0, 0.0, 0.0, 5.0],
    [-1.0, -1.0, -1.0, 0.0],
    [0.0, -3e17, 0.0, 0.0],
    [3e6, 3e17, 0.0, 0.0],
    [-2999999000.0, 1000.0, 1000.0, 0.0],
  ])

  expect analyze(study, 1.0).verdict is :estimate(_)
}

test "huge donors that nearly cancel don't spoil a fit that one donor passes alone" {
  study = study_of(3, [
    [0.0, 0.0, 0.0, 5.0],
    [0.0, 2.0, 0.0, 0.0],
    [1e22, 0.0, 0.0, 0.0],
    [-1e22, -1e16, -3e16, 0.0],
    [0.0, 9.99999999998e17, 3e18, 0.0],
  ])

  expect analyze(study, 1.2).verdict is :estimate(_)
}

test "a donor that's too far away for any weight doesn't spoil the others' fit" {
  study =
    study_of(2, [[0.0, 0.0, 0.0], [0.0, 1e-40, 0.0], [-1e290, 0.0, 0.0], [1e-30, -1e-32, 0.0]])
  expect analyze(study, 1e-40).verdict is :estimate(_)
}

// C has the same earlier history as A, and then sells 20 more.
fn with_earlier_twin() -> Study {
  with_donor(similar_stores(), "C", [102.0, 100.0, 98.0, 100.0, 124.0, 116.0])
}

test "of donors with the same earlier history, the first that's listed gets their weight" {
  var study = with_earlier_twin()
  (is_reversed, gap) = each((false, 1.0), (true, -9.0))
  if is_reversed { study.donors.reverse() }

  report = analyze(study, 2.0)
  effect = effect_of(report)
  expect rounded(weights_of(report)) == [0.5, 0.5, 0.0]
  expect rounded(gaps_of(effect.later)) == [gap, gap] and "{effect.rank}" == "4/4"
}

test "of donors with the same earlier history, rows give their weight to the first by name" {
  study = with_earlier_twin()
  rows = rows_of(Study { ..study, donors: study.donors.reversed() })
  report = analyze(study_from(rows, "Mine", study.change), 2.0)
  expect report.blend.map(share => share.donor) == ["A", "B", "C"]
  expect rounded(gaps_of(effect_of(report).later)) == [1.0, 1.0]
}
