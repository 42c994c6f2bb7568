// Which blend is chosen. hull.tests has the tests that no other blend is better.
import ./samples { study_of }
import ./standin { analyze }

test "a blend that's fitted to some periods carries on through the rest" {
  weights = fit([3.0, 7.0], [[2.0, 4.0], [6.0, 16.0]])
  expect weights[0].is_near(0.75, 1e-15) and weights[1].is_near(0.25, 1e-15)
  expect outcomes([0.75, 0.0, 0.25], [[2.0, 8.0], [9.0, 9.0], [6.0, 0.0]]) == [3.0, 6.0]
}

test "a target beyond every donor isn't reached by stretching the weights" {
  expect fit([10.0, 20.0], [[1.0, 2.0], [2.0, 4.0]]) == [0.0, 1.0]
}

table Extreme   | value: F64 {
  zero          | 0.0
  least         | 5e-324
  twice_least   | 1e-323
  tiny          | -1e-300
  one           | 1.0
  just_over_one | 1.0000000000000002
  minus_one     | -1.0
  large         | 1e150
  huge          | 1e290
  minus_huge    | -1e290
}

type Row = [Extreme; 3]

// `fit` is proved to return unless the solver goes wrong, so this looks for a call where it does.
test "numbers of wildly different sizes still get weights" (target: Row, first: Row, rest: [Row]) {
  rows = ([target, first] + rest).map(row => row.map(cell => cell.value))
  weights = fit(rows[0], rows[1..].map(row => row[..]))
  expect weights.all(weight => weight >= 0.0) and weights.sum().is_near(1.0, 1e-14)
}

test "huge donors that nearly cancel don't cause a panic" {
  study = study_of(3, [
    [0.0, 0.0, 0.0, 5.0],
    [-1.0, -1.0, -1.0, 0.0],
    [0.0, -3e17, 0.0, 0.0],
    [3e6, 3e17, 0.0, 0.0],
    [-2999999000.0, 1000.0, 1000.0, 0.0],
  ])

  expect analyze(study, 1.0).verdict is :estimate(_)
}

test "huge donors that nearly cancel don't spoil a fit that one donor passes alone" {
  study = study_of(3, [
    [0.0, 0.0, 0.0, 5.0],
    [0.0, 2.0, 0.0, 0.0],
    [1e22, 0.0, 0.0, 0.0],
    [-1e22, -1e16, -3e16, 0.0],
    [0.0, 9.99999999998e17, 3e18, 0.0],
  ])

  expect analyze(study, 1.2).verdict is :estimate(_)
}

test "a donor that's too far away for any weight doesn't spoil the others' fit" {
  study =
    study_of(2, [[0.0, 0.0, 0.0], [0.0, 1e-40, 0.0], [-1e290, 0.0, 0.0], [1e-30, -1e-32, 0.0]])
  expect analyze(study, 1e-40).verdict is :estimate(_)
}
