// What has to hold of any study whose donors are scaled or shifted.
import random
import ./readings { all_gaps, are_near, effect_of, weights_of }
import ./samples { Digits, FewDonors, any_fit, grow, random_study, study_of, uneven }
import ./standin { History, Sizing, Study, analyze }

fn either_sizing() -> Sizing { each(:scaled, :shifted) }

test "the blend is the one that resizing by hand would give" (seed: u64, count: FewDonors) {
  sizing = either_sizing()
  study = uneven(random_study(seed, count, 12, 3), seed, sizing, 1000.0)
  report = analyze(study, any_fit, sizing)

  var by_hand = copy study
  wanted = study.treated.outcomes[..12].sum() / 12.0
  for j, edit donor in by_hand.donors {
    own = donor.outcomes[..12].sum() / 12.0
    (factor, offset) = if sizing is :scaled { (wanted / own, 0.0) } else { (1.0, wanted - own) }
    expect are_near([report.blend[j].factor, report.blend[j].offset], [factor, offset], 1e-10)
    for edit outcome in donor.outcomes { outcome = factor * outcome + offset }
  }

  expected = analyze(by_hand, any_fit)
  expect are_near(weights_of(report), weights_of(expected), 1e-9)
  expect are_near(all_gaps(report), all_gaps(expected), 1e-9)
}

test "the donors' sizes don't matter" (seed: u64, count: FewDonors, digits: Digits) {
  sizing = either_sizing()
  size = F64(10.0).powi(each(digits, -digits))
  a = analyze(random_study(seed, count, 12, 3), any_fit, sizing)
  b = analyze(uneven(random_study(seed, count, 12, 3), seed, sizing, size), any_fit, sizing)

  rounding = 1e-10 + if sizing is :shifted { size * 1e-14 } else { 0.0 }
  expect a.fit_error.is_near(b.fit_error, rounding)
  expect are_near(weights_of(a), weights_of(b), rounding)
    and are_near(all_gaps(a), all_gaps(b), rounding)
  expect effect_of(a).rank == effect_of(b).rank
}

test "units at both ends of the range give finite figures" {
  huge: List<F64> = [1e90, 5e89, 1e90, -1e90]
  tiny: List<F64> = [1e-90, 3e-90, 1e90, 1e-300]
  var study = study_of(2, [each(huge, tiny), huge, tiny, each(huge, tiny)])
  study.donors[2].outcomes[3] /= 2.0  // A copy would be refused.
  report = analyze(study, any_fit, either_sizing())
  effect = effect_of(report)
  expect report.blend.all(share => share.factor > 0.0 and share.factor.is_finite())
  expect all_gaps(report).all(gap => gap.is_finite()) and effect.total_gap.is_finite()
  expect effect.placebos.all(it => it.gaps.all(gap => gap.is_finite()) and not it.score.is_nan())
}
