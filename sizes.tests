// How donors are scaled or shifted to my unit's size. studies.tests has the studies that can't be.
import ./readings { all_gaps, are_near, effect_of, gaps_of, rounded, stand_ins_of, weights_of }
import ./samples { Digits, FewDonors, any_fit, random_study, smaller_stores, study_of, uneven }
import ./standin { Report, analyze }

test "a donor is scaled to the unit's earlier mean, and its later outcomes go with it" {
  donor: List<F64> = [1.0, 3.0, -7.0]
  found = resizings(:scaled, [4.0, 16.0], [donor[..]])
  expect found == [Resizing { factor: 5.0, offset: 0.0 }]
  expect found[0].apply(donor) == [5.0, 15.0, -35.0]
}

test "a donor is shifted to the unit's earlier mean, and its later outcomes go with it" {
  donor: List<F64> = [1.0, 3.0, -7.0]
  found = resizings(:shifted, [4.0, 16.0], [donor[..]])
  expect found == [Resizing { factor: 1.0, offset: 8.0 }]
  expect found[0].apply(donor) == [9.0, 11.0, 1.0]
}

test "a donor that's left as it is has a factor of 1 and no offset" {
  donor: List<F64> = [0.0, 0.0, -7.0]
  expect resizings(:as_they_are, [4.0, 16.0], [donor[..]])
    == [Resizing { factor: 1.0, offset: 0.0 }]
}

test "a long history's mean loses nothing to rounding" {
  expect mean(List.filled(65_536, 0.1)) == 0.1
}

fn resizings_in(report: Report) -> List<(F64, F64)> {
  report.blend.map(share => (share.factor, share.offset))
}

test "donors are left as they are unless the caller chooses otherwise" {
  report = analyze(smaller_stores(), 3.0)
  expect report == analyze(smaller_stores(), 3.0, :as_they_are)
  expect report.verdict is :poor_fit and report.fit_error.round_to(3) == 53.493
  expect rounded(weights_of(report)) == [0.0, 0.0, 1.0]
  expect resizings_in(report) == [(1.0, 0.0), (1.0, 0.0), (1.0, 0.0)]

  effect = effect_of(analyze(smaller_stores(), 100.0))
  expect rounded(gaps_of(effect.later)) == [65.0, 83.0]
    and effect.lift?.is_near(148.0 / 105.0, 1e-12) == true
}

test "scaled donors match a unit that's larger than all of them, whatever one's own size" {
  var study = smaller_stores()
  (size, b_factor) = each((1.0, 5.0), (1000.0, 0.005))
  for edit outcome in study.donors[1].outcomes { outcome *= size }

  report = analyze(study, 3.0, :scaled)
  expect resizings_in(report) == [(10.0, 0.0), (b_factor, 0.0), (2.0, 0.0)]
  expect rounded(weights_of(report)) == [0.5, 0.5, 0.0]
  expect rounded(gaps_of(report.earlier)) == [-2.0, 2.0, 2.0, -2.0]
    and report.fit_error.round_to(9) == 2.0

  effect = effect_of(report)
  expect rounded(stand_ins_of(effect.later)) == [100.0, 130.0]
    and rounded(gaps_of(effect.later)) == [15.0, 8.0]
  expect effect.lift?.is_near(0.1, 1e-12) == true and effect.score.round_to(3) == 6.01
  expect "{effect.rank}" == "1/4"

  [a, b, c] = effect.placebos else panic("each donor has one")
  expect a.fit_error.round_to(3) == 2.422 and a.lift?.is_near(-1.0 / 56.0, 1e-12) == true
  expect (b.fit_error / size).round_to(3) == 4.844 and b.lift?.is_near(19.0 / 161.0, 1e-12) == true
  expect rounded(c.gaps) == [20.0, -5.0, -5.0, -10.0, 0.0, -10.0]
    and c.lift?.is_near(-2.0 / 23.0, 1e-12) == true

  usual_b = effect_of(analyze(smaller_stores(), 3.0, :scaled)).placebos[1]
  expect rounded(b.gaps.map(gap => gap / size)) == rounded(usual_b.gaps)
}

test "shifted donors match a unit at another level" {
  study = study_of(4, [
    [-13.0, 1.0, -7.0, 3.0, 6.0, 10.0],
    [92.0, 108.0, 92.0, 108.0, 100.0, 104.0],
    [42.0, 42.0, 58.0, 58.0, 54.0, 50.0],
    [10.0, -5.0, -5.0, 0.0, 0.0, 20.0],
  ])

  report = analyze(study, 2.0, :shifted)
  expect resizings_in(report) == [(1.0, -104.0), (1.0, -54.0), (1.0, -4.0)]
  expect rounded(weights_of(report)) == [0.75, 0.25, 0.0] and report.fit_error.round_to(9) == 1.0

  effect = effect_of(report)
  expect rounded(stand_ins_of(effect.later)) == [-3.0, -1.0]
    and rounded(gaps_of(effect.later)) == [9.0, 11.0]
  expect effect.lift is none and "{effect.rank}" == "1/4"

  c = effect.placebos[2]
  expect rounded(c.gaps) == [18.0, -5.0, -5.0, -8.0, -2.0, 18.0]
    and c.lift?.is_near(4.0, 1e-12) == true
}

fn either_sizing() -> Sizing { each(:scaled, :shifted) }

test "the blend is the one that resizing by hand would give" (seed: u64, count: FewDonors) {
  sizing = either_sizing()
  study = uneven(random_study(seed, count, 12, 3), seed, sizing, 1000.0)
  report = analyze(study, any_fit, sizing)

  var by_hand = copy study
  wanted = study.treated.outcomes[..12].sum() / 12.0
  for j, edit donor in by_hand.donors {
    own = donor.outcomes[..12].sum() / 12.0
    (factor, offset) = if sizing is :scaled { (wanted / own, 0.0) } else { (1.0, wanted - own) }
    expect are_near([report.blend[j].factor, report.blend[j].offset], [factor, offset], 1e-10)
    for edit outcome in donor.outcomes { outcome = factor * outcome + offset }
  }

  expected = analyze(by_hand, any_fit)
  expect are_near(weights_of(report), weights_of(expected), 1e-9)
  expect are_near(all_gaps(report), all_gaps(expected), 1e-9)
}

test "the donors' sizes don't matter" (seed: u64, count: FewDonors, digits: Digits) {
  sizing = either_sizing()
  size = F64(10.0).powi(each(digits, -digits))
  a = analyze(random_study(seed, count, 12, 3), any_fit, sizing)
  b = analyze(uneven(random_study(seed, count, 12, 3), seed, sizing, size), any_fit, sizing)

  rounding = 1e-10 + if sizing is :shifted { size * 1e-14 } else { 0.0 }
  expect a.fit_error.is_near(b.fit_error, rounding)
  expect are_near(weights_of(a), weights_of(b), rounding)
    and are_near(all_gaps(a), all_gaps(b), rounding)
  expect effect_of(a).rank == effect_of(b).rank
}

test "units at both ends of the range give finite figures" {
  huge: List<F64> = [1e90, 5e89, 1e90, -1e90]
  tiny: List<F64> = [1e-90, 3e-90, 1e90, 1e-300]
  var study = study_of(2, [each(huge, tiny), huge, tiny, each(huge, tiny)])
  study.donors[2].outcomes[3] /= 2.0  // A copy would be refused.
  report = analyze(study, any_fit, either_sizing())
  effect = effect_of(report)
  expect report.blend.all(share => share.factor > 0.0 and share.factor.is_finite())
  expect all_gaps(report).all(gap => gap.is_finite()) and effect.total_gap.is_finite()
  expect effect.placebos.all(it => it.gaps.all(gap => gap.is_finite()) and not it.score.is_nan())
}
