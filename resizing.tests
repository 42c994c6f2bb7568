// What has to hold of any study whose donors are scaled or shifted.
import random
import ./readings { all_gaps, are_near, effect_of, weights_of }
import ./samples { Digits, FewDonors, any_fit, grow, random_study, study_of, uneven }
import ./standin { History, Sizing, Study, analyze }

fn either_sizing() -> Sizing { each(:scaled, :shifted) }

test "the blend is the one that resizing by hand would give" (seed: u64, count: FewDonors) {
  sizing = either_sizing()
  study = uneven(random_study(seed, count, 12, 3), seed, sizing, 1000.0)
  report = analyze(study, any_fit, sizing)

  var by_hand = copy study
  wanted = study.treated.outcomes[..12].sum() / 12.0
  for j, edit donor in by_hand.donors {
    own = donor.outcomes[..12].sum() / 12.0
    (factor, offset) = if sizing is :scaled { (wanted / own, 0.0) } else { (1.0, wanted - own) }
    expect are_near([report.blend[j].factor, report.blend[j].offset], [factor, offset], 1e-10)
    for edit outcome in donor.outcomes { outcome = factor * outcome + offset }
  }

  expected = analyze(by_hand, any_fit)
  expect are_near(weights_of(report), weights_of(expected), 1e-9)
  expect are_near(all_gaps(report), all_gaps(expected), 1e-9)
}

test "the donors' sizes don't matter" (seed: u64, count: FewDonors, digits: Digits) {
  sizing = either_sizing()
  size = F64(10.0).powi(each(digits, -digits))
  a = analyze(random_study(seed, count, 12, 3), any_fit, sizing)
  b = analyze(uneven(random_study(seed, count, 12, 3), seed, sizing, size), any_fit, sizing)

  rounding = 1e-10 + if sizing is :shifted { size * 1e-14 } else { 0.0 }
  expect a.fit_error.is_near(b.fit_error, rounding)
  expect are_near(weights_of(a), weights_of(b), rounding)
    and are_near(all_gaps(a), all_gaps(b), rounding)
  expect effect_of(a).rank == effect_of(b).rank
}

test "an exact blend of huge donors shows no effect, until it's given one" (
  seed: u64,
  n: FewDonors,
) {
  sizing = either_sizing()
  var study = random_study(seed, n, 30, 5), rng = random.new(seed)
  shares = study.donors.map(_ => rng.float() + 0.01)
  study.treated.outcomes.fill(0.0)
  for j, edit donor in study.donors {
    for t, outcome in donor.outcomes { study.treated.outcomes[t] += outcome * shares[j] }
  }

  for edit outcome in study.treated.outcomes { outcome /= shares.sum() }
  size = if sizing is :scaled { 1e9 } else { 1e11 }  // The outcomes start near 100.
  for edit donor in study.donors { grow(edit donor, sizing, size * (1.0 + rng.float())) }

  effect = effect_of(analyze(study, any_fit, sizing))
  expect effect.score == 0.0 and effect.rank.position == effect.rank.out_of

  for edit outcome in study.treated.outcomes[30..] { outcome += 1.0 }
  expect effect_of(analyze(study, any_fit, sizing)).score > 1.0
}

test "units at both ends of the range give finite figures" {
  huge: List<F64> = [1e90, 5e89, 1e90, -1e90]
  tiny: List<F64> = [1e-90, 3e-90, 1e90, 1e-300]
  var study = study_of(2, [each(huge, tiny), huge, tiny, each(huge, tiny)])
  study.donors[2].outcomes[3] /= 2.0  // A copy would be refused.
  report = analyze(study, any_fit, either_sizing())
  effect = effect_of(report)
  expect report.blend.all(share => share.factor > 0.0 and share.factor.is_finite())
  expect all_gaps(report).all(gap => gap.is_finite()) and effect.total_gap.is_finite()
  expect effect.placebos.all(it => it.gaps.all(gap => gap.is_finite()) and not it.score.is_nan())
}

test "a stand-in whose later total is only resizing's rounding gives no lift" {
  // The first donor fits exactly, and its later outcomes add up to zero once they're resized.
  (sizing, level) = each((Sizing.scaled, 0.0), (Sizing.shifted, 7.0), (Sizing.shifted, 2e9))
  size = F64(each(1..20)) / 10.0
  factor = if sizing is :scaled { size } else { 1.0 }
  start = if sizing is :scaled { 0.0 } else { size }
  var study = study_of(3, [
    [start + factor, start + 2.0 * factor, start + 4.0 * factor, 1.0, 1.0, 1.0],
    [start + 1.0, start + 2.0, start + 4.0, -5.0, 2.0, 3.0],
    [9.0, 1.0, 1.0, 0.0, 0.0, 0.0],
  ])

  if sizing is :shifted { grow(edit study.donors[0], sizing, level) }
  expect effect_of(analyze(study, any_fit, sizing)).lift is none

  study.donors[0].outcomes[5] += 0.01
  lift = effect_of(analyze(study, any_fit, sizing)).lift else panic("the total is above zero")
  expect lift.is_near(300.0 / factor - 1.0, 0.1)
}
