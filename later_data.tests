// Nothing from the date of the change onward may affect the blend.
import random
import ./readings { effect_of, gaps_of, rounded, stand_ins_of }
import ./samples { any_fit, random_study, smaller_stores, uneven }
import ./standin { Sizing, analyze }

test "rewriting what happened after the change leaves the blend and the fit alone" (seed: u64) {
  sizing = each(Sizing.all)
  (donor_count, earlier_count) = each((6, 5), (5, 12))
  study = uneven(random_study(seed, donor_count, earlier_count, 3), seed, sizing, 1000.0)

  huge = if sizing is :as_they_are { 1e200 } else { 1e80 }  // Resizing refuses any over 1e90.
  var rewritten = copy study, rng = random.new(seed)
  for t in earlier_count..study.dates.size {
    rewritten.treated.outcomes[t] = rng.normal() * huge
    for edit donor in rewritten.donors { donor.outcomes[t] = rng.normal() * huge }
  }

  tolerance = each(2.0, any_fit)
  (a, b) = (analyze(study, tolerance, sizing), analyze(rewritten, tolerance, sizing))
  expect a.blend == b.blend and a.earlier == b.earlier and a.fit_error == b.fit_error
  expect (a.verdict is :poor_fit) == (b.verdict is :poor_fit)
}

test "later outcomes may be zero or negative, and don't move the scaled blend" {
  var study = smaller_stores()
  for t, outcome in [-5.0, 0.0] {
    study.treated.outcomes[4 + t] = outcome
    for edit donor in study.donors { donor.outcomes[4 + t] = outcome }
  }

  (report, usual) = (analyze(study, 3.0, :scaled), analyze(smaller_stores(), 3.0, :scaled))
  expect report.blend == usual.blend and report.fit_error == usual.fit_error

  effect = effect_of(report)
  expect rounded(stand_ins_of(effect.later)) == [-37.5, 0.0]
    and rounded(gaps_of(effect.later)) == [32.5, 0.0]
  expect effect.lift is none and effect.placebos.all(placebo => placebo.lift is none)
}
