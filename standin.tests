import random
import ./samples { day, random_study, study_of }

const any_fit = F64.infinity()

fn effect_of(report: Report) -> Effect {
  :estimate(effect) = report.verdict else panic("the fit is good enough")
  effect
}

test "a known blend and a known effect are found" {
  study = study_of(3, [
    [15.0, 20.0, 35.0, 43.0, 57.0],  // Three quarters of the next, a quarter of the last, and 3, 7.
    [10.0, 20.0, 30.0, 40.0, 40.0],
    [90.0, 70.0, 95.0, 10.0, 20.0],
    [30.0, 20.0, 50.0, 40.0, 80.0],
  ])

  report = analyze(study, 1e-9)
  expect report.blend.map(share => "{share.donor}: {share.weight.to_fixed(9)}")
    == ["donor 0: 0.750000000", "donor 1: 0.000000000", "donor 2: 0.250000000"]
  expect report.earlier.map(period => period.date) == [day(0), day(1), day(2)]

  effect = effect_of(report)
  expect effect.later.map(it => (it.date, it.actual, it.stand_in.round_to(9), it.gap.round_to(9)))
    == [(day(3), 43.0, 40.0, 3.0), (day(4), 57.0, 50.0, 7.0)]
  expect effect.total_gap.round_to(9) == 10.0 and effect.mean_gap.round_to(9) == 5.0
}

test "a fit that equals the tolerance passes, and one that's a hair over it doesn't" {
  study = study_of(2, [[7.0, 8.0, 99.0], [5.0, 6.0, 7.0], [1.0, 1.0, 1.0]])
  expect effect_of(analyze(study, 2.0)).mean_gap == 92.0

  report = analyze(study, F64(2.0).nextafter(0.0))
  expect report.verdict is :poor_fit and report.fit_error == 2.0
  expect report.blend.map(share => share.weight) == [1.0, 0.0]
  expect report.earlier.map(period => period.gap) == [2.0, 2.0]
}

test "misses in opposite directions don't cancel out" {
  study = study_of(2, [[8.0, 2.0, 9.0], [5.0, 5.0, 5.0], [5.0, 5.0, 5.0]])
  expect analyze(study, 2.9).verdict is :poor_fit
}

test "a bad tolerance or a bad study is refused" {
  expect analyze(random_study(1, 2, 2, 2), each(-1.0, F64.nan())) fails :bad_tolerance
  expect analyze(random_study(1, 1, 2, 2), 1.0) fails :too_few_donors
}

test "the largest outcomes don't overflow" {
  study = study_of(1, [[1e290, 1e290, 1e290], [-1e290, -1e290, -1e290], [-1e290, 0.0, 0.0]])
  report = analyze(study, any_fit)
  expect report.fit_error == 2e290 and effect_of(report).total_gap == 4e290
}

test "rewriting what happened after the change leaves the blend and the fit alone" (seed: u64) {
  study = random_study(seed, 6, 5, 3)
  var rewritten = copy study, rng = random.new(seed)
  for t in 5..8 {
    rewritten.treated.outcomes[t] = rng.normal() * 1e200
    for edit donor in rewritten.donors { donor.outcomes[t] = rng.normal() * 1e200 }
  }

  (a, b) = (analyze(study, 2.0), analyze(rewritten, 2.0))
  expect a.blend == b.blend and a.earlier == b.earlier and a.fit_error == b.fit_error
  expect (a.verdict is :poor_fit) == (b.verdict is :poor_fit)
}
