// Small studies of units of different sizes, whose figures can be worked out by hand.
import ./readings { effect_of, gaps_of, rounded, stand_ins_of, weights_of }
import ./samples { any_fit, day, smaller_stores, study_of }
import ./standin { Period, Report, Study, analyze }

fn resizings(report: Report) -> List<(F64, F64)> {
  report.blend.map(share => (share.factor, share.offset))
}

test "scaled donors match a unit that's larger than all of them, whatever one's own size" {
  var study = smaller_stores()
  (size, b_factor) = each((1.0, 5.0), (1000.0, 0.005))
  for edit outcome in study.donors[1].outcomes { outcome *= size }

  report = analyze(study, 3.0, :scaled)
  expect resizings(report) == [(10.0, 0.0), (b_factor, 0.0), (2.0, 0.0)]
  expect rounded(weights_of(report)) == [0.5, 0.5, 0.0]
  expect rounded(gaps_of(report.earlier)) == [-2.0, 2.0, 2.0, -2.0]
    and report.fit_error.round_to(9) == 2.0

  effect = effect_of(report)
  expect rounded(stand_ins_of(effect.later)) == [100.0, 130.0]
    and rounded(gaps_of(effect.later)) == [15.0, 8.0]
  expect effect.lift?.is_near(0.1, 1e-12) == true and effect.score.round_to(3) == 6.01
  expect "{effect.rank}" == "1/4"

  [a, b, c] = effect.placebos else panic("each donor has one")
  expect a.fit_error.round_to(3) == 2.422 and a.lift?.is_near(-1.0 / 56.0, 1e-12) == true
  expect (b.fit_error / size).round_to(3) == 4.844 and b.lift?.is_near(19.0 / 161.0, 1e-12) == true
  expect rounded(c.gaps) == [20.0, -5.0, -5.0, -10.0, 0.0, -10.0]
    and c.lift?.is_near(-2.0 / 23.0, 1e-12) == true

  usual_b = effect_of(analyze(smaller_stores(), 3.0, :scaled)).placebos[1]
  expect rounded(b.gaps.map(gap => gap / size)) == rounded(usual_b.gaps)
}

test "a poor fit still gives its weights and factors" {
  report = analyze(smaller_stores(), 1.9, :scaled)
  expect report.verdict is :poor_fit
    and report.blend == analyze(smaller_stores(), 3.0, :scaled).blend
}

test "donors are left as they are unless the caller chooses otherwise" {
  report = analyze(smaller_stores(), 3.0)
  expect report == analyze(smaller_stores(), 3.0, :as_they_are)
  expect report.verdict is :poor_fit and report.fit_error.round_to(3) == 53.493
  expect rounded(weights_of(report)) == [0.0, 0.0, 1.0]
  expect resizings(report) == [(1.0, 0.0), (1.0, 0.0), (1.0, 0.0)]

  effect = effect_of(analyze(smaller_stores(), 100.0))
  expect rounded(gaps_of(effect.later)) == [65.0, 83.0]
    and effect.lift?.is_near(148.0 / 105.0, 1e-12) == true
}

test "scaling refuses a negative earlier outcome, whatever the tolerance" {
  var study = smaller_stores()
  study.donors[0].outcomes[1] = -1.0
  expect analyze(study, each(0.0, any_fit), :scaled) fails :negative_outcome("A", day(1))
  expect analyze(study, 3.0, :shifted) succeeds
}

test "scaling refuses a unit whose earlier outcomes are all zero" {
  var study = smaller_stores()
  study.donors[2].outcomes[..4].fill(0.0)
  expect analyze(study, 3.0, :scaled) fails :all_zero("C")
  expect analyze(study, 3.0, :shifted) fails :almost_no_history("C")

  study = smaller_stores()
  study.treated.outcomes[..4].fill(0.0)
  expect analyze(study, 3.0, :scaled) fails :all_zero("Mine")
  expect analyze(study, 3.0, :shifted) succeeds
}

test "one earlier date is enough only for donors as they are" {
  study = Study { ..smaller_stores(), change: day(1) }
  expect analyze(study, 3.0, each(:scaled, :shifted)) fails :too_few_dates_to_resize
  expect analyze(study, 3.0, :as_they_are) succeeds
}

test "a bad tolerance or a bad study is refused before anything about resizing" {
  var study = Study { ..smaller_stores(), change: day(1) }
  expect analyze(study, -1.0, :scaled) fails :bad_tolerance
  study.donors[2].outcomes[5] = 1e291
  expect analyze(study, 3.0, :scaled) fails :bad_outcome("C", _)
}

test "shifted donors match a unit at another level" {
  study = study_of(4, [
    [-13.0, 1.0, -7.0, 3.0, 6.0, 10.0],
    [92.0, 108.0, 92.0, 108.0, 100.0, 104.0],
    [42.0, 42.0, 58.0, 58.0, 54.0, 50.0],
    [10.0, -5.0, -5.0, 0.0, 0.0, 20.0],
  ])

  report = analyze(study, 2.0, :shifted)
  expect resizings(report) == [(1.0, -104.0), (1.0, -54.0), (1.0, -4.0)]
  expect rounded(weights_of(report)) == [0.75, 0.25, 0.0] and report.fit_error.round_to(9) == 1.0

  effect = effect_of(report)
  expect rounded(stand_ins_of(effect.later)) == [-3.0, -1.0]
    and rounded(gaps_of(effect.later)) == [9.0, 11.0]
  expect effect.lift is none and "{effect.rank}" == "1/4"

  c = effect.placebos[2]
  expect rounded(c.gaps) == [18.0, -5.0, -5.0, -8.0, -2.0, 18.0]
    and c.lift?.is_near(4.0, 1e-12) == true
}
