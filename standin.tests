// The report as a whole.
import ./readings { effect_of, gaps_of, lift_and_rank, rounded, weights_of }
import ./samples { DonorCount, any_fit, day, random_study, similar_stores, study_of }

test "a known blend and a known effect are found" {
  study = study_of(3, [
    [15.0, 20.0, 35.0, 43.0, 57.0],  // Three quarters of the next, a quarter of the last, and 3, 7.
    [10.0, 20.0, 30.0, 40.0, 40.0],
    [90.0, 70.0, 95.0, 10.0, 20.0],
    [30.0, 20.0, 50.0, 40.0, 80.0],
  ])

  report = analyze(study, 1e-9)
  expect report.blend.map(share => "{share.donor}: {share.weight.to_fixed(9)}")
    == ["A: 0.750000000", "B: 0.000000000", "C: 0.250000000"]
  expect report.earlier.map(period => period.date) == [day(0), day(1), day(2)]

  effect = effect_of(report)
  expect effect.later.map(it => (it.date, it.actual, it.stand_in.round_to(9), it.gap.round_to(9)))
    == [(day(3), 43.0, 40.0, 3.0), (day(4), 57.0, 50.0, 7.0)]
  expect effect.total_gap.round_to(9) == 10.0 and effect.mean_gap.round_to(9) == 5.0
}

test "the largest outcomes don't overflow" {
  study = study_of(1, [[1e290, 1e290, 1e290], [-1e290, -1e290, -1e290], [-1e290, 0.0, 0.0]])
  report = analyze(study, any_fit)
  expect report.fit_error == 2e290 and effect_of(report).total_gap == 4e290
}

test "the donors' order and the unit of measure don't change the answer" (seed: u64) {
  study = random_study(seed, 6, 10, 3)
  var other = Study { ..study, donors: study.donors.reversed() }
  for edit outcome in other.treated.outcomes { outcome *= 1000.0 }
  for edit donor in other.donors {
    for edit outcome in donor.outcomes { outcome *= 1000.0 }
  }

  (a, b) = (effect_of(analyze(study, any_fit)), effect_of(analyze(other, any_fit)))
  expect a.rank == b.rank and (a.mean_gap - b.mean_gap / 1000.0).abs() < 1e-9
}

fn plain_root_mean_square(values: [F64]) -> F64 {
  (values.sum(value => value * value) / F64(values.size)).sqrt()
}

type EarlierCount = Int where 1 <= it <= 12

test "each figure follows from the blend" (seed: u64, n: DonorCount, earlier: EarlierCount) {
  study = random_study(seed, n, earlier, 3)
  report = analyze(study, any_fit)
  effect = effect_of(report)
  var gaps = List<F64>()
  for t, period in report.earlier + effect.later {
    var stand_in = 0.0
    for j, donor in study.donors { stand_in += report.blend[j].weight * donor.outcomes[t] }
    gaps.push(study.treated.outcomes[t] - stand_in)
    expect period.date == study.dates[t] and period.actual == study.treated.outcomes[t]
    expect period.stand_in.is_near(stand_in, 1e-9) and period.gap.is_near(gaps[t], 1e-9)
  }

  expect gaps.size == study.dates.size
  expect report.fit_error.is_near(plain_root_mean_square(gaps[..earlier]), 1e-9)
  expect effect.total_gap.is_near(gaps[earlier..].sum(), 1e-9)
  expect effect.mean_gap.is_near(gaps[earlier..].sum() / 3.0, 1e-9)
  if report.fit_error > 1e-3 {  // A perfect fit's score has a test of its own.
    expect effect.score.is_near(plain_root_mean_square(gaps[earlier..]) / report.fit_error, 1e-9)
  }
}

test "stores of about one size give the same small lift under every sizing" {
  sizing = each(Sizing.all)
  expect rounded(weights_of(analyze(similar_stores(), 2.0, sizing))) == [0.5, 0.5]
  expect lift_and_rank(analyze(similar_stores(), 2.0, sizing)) == (0.01, "3/3")
}

test "a week that the change falls in counts as after it" {
  weekly = Study { ..similar_stores(), dates: List.filled_by(6, week => day(7 * week)) }

  // The fourth week ends on day 21, and the fifth on day 28.
  var report = analyze(Study { ..weekly, change: day(each(22, 28)) }, 2.0)
  expect rounded(gaps_of(effect_of(report).later)) == [1.0, 1.0]
  expect lift_and_rank(report) == (0.01, "3/3")

  report = analyze(Study { ..weekly, change: day(21) }, 2.0)
  effect = effect_of(report)
  expect report.fit_error.round_to(9) == 1.0 and rounded(gaps_of(effect.later)) == [3.0, 1.0, 1.0]
  expect "{effect.rank}" == "1/3"
}
