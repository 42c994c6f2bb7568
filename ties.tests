// A placebo that ties with my unit counts against it, whatever rounding does to their scores.
import random
import ./planted { Trouble, plant, planted_earlier }
import ./readings { effect_of }
import ./samples { Digits, FewDonors, any_fit, grow, parallel_lines, study_of }
import ./standin { Sizing, Study, analyze }

test "rounding doesn't break a tie in the treated unit's favor" {
  // The treated unit and the outer two donors each miss by as much after the change as before it.
  study = parallel_lines([F64(each(10..30)) / 10.0, 0.1, 0.3, 0.7, 0.9])
  expect "{effect_of(analyze(study, any_fit)).rank}" == "3/5"
}

test "rounding doesn't break a tie when the gaps are cents and the outcomes are millions" {
  // The treated unit and the outer two donors each miss by 20 or 40 cents on every date.
  study = study_of(2, [
    [2000000.9, 2000001.0, 2000001.1],
    [2000000.1, 2000000.2, 2000000.3],
    [2000000.3, 2000000.4, 2000000.5],
    [2000000.7, 2000000.8, 2000000.9],
  ])

  expect "{effect_of(analyze(study, any_fit)).rank}" == "3/4"
}

test "rounding doesn't break a tie between imperfect fits, beside donors that are nearly alike" {
  // The last three are the first three, with the first two dates swapped for the next two.
  study = study_of(4, [
    [900001.0, 899999.0, 2920000.0, 2880000.0, 1560000.0],
    [900000.0, 900000.0, 2900000.0, 2900000.0, 1000000.0],
    [900002.0, 899998.0, 2900000.0, 2900000.0, 2000000.0],
    [2900000.0, 2900000.0, 900000.0, 900000.0, 1000000.0],
    [2900000.0, 2900000.0, 900002.0, 899998.0, 2000000.0],
    [2920000.0, 2880000.0, 900001.0, 899999.0, 1560000.0],
  ])

  expect "{effect_of(analyze(study, 20000.0, each(Sizing.all))).rank}" == "6/6"
}

// After the change the units repeat their histories, `growth` times as far apart and `rise` higher.
// So every gap grows by that factor, and every score is the same.
fn tied_study(histories: [List<F64>], growth: F64, rise: F64) -> Study {
  units = histories.map(earlier => earlier + earlier.map(outcome => outcome * growth + rise))
  study_of(histories[0].size, units)
}

// My unit ranks last, until its later gaps are `lead` larger.
fn expect_tie_until_lead(take study: Study, sizing: Sizing, lead: F64) {
  tied = effect_of(analyze(study, any_fit, sizing))
  expect tied.rank.position == tied.rank.out_of

  earlier_count = study.earlier_count()
  for t, period in tied.later {
    study.treated.outcomes[earlier_count + t] += period.gap * lead
  }

  expect effect_of(analyze(study, any_fit, sizing)).rank.position == 1
}

type ManyDonors = Int where 3 <= it <= 36

test "ties count at any level, and so does a small lead" (
  seed: u64,
  n: ManyDonors,
  digits: Digits,
) {
  var rng = random.new(seed)
  cents = List.filled_by(n + 1, _ => List.filled_by(n + 10, _ => F64(rng.below(500))))
  var study = tied_study(cents, each(1.0, 3.0), 0.0)

  // Each date has a level near 10^`digits`, which all of the units share.
  for t in 0..study.dates.size {
    level = F64(Int(10).pow(digits + 2) + rng.below(1000))
    study.treated.outcomes[t] = (level + study.treated.outcomes[t]) / 100.0
    for edit donor in study.donors { donor.outcomes[t] = (level + donor.outcomes[t]) / 100.0 }
  }

  expect_tie_until_lead(study, :as_they_are, 0.001)
}

test "ties count at any size, and so does a small lead" (seed: u64, n: FewDonors, digits: Digits) {
  var rng = random.new(seed)
  sizing: Sizing = each(:scaled, :shifted)
  histories = List.filled_by(n + 1, _ => List.filled_by(20, _ => 1.0 + rng.float()))
  var study = tied_study(histories, 1.0, if sizing is :scaled { 0.0 } else { rng.float() })
  for edit donor in study.donors {
    if rng.below(4) > 0 {
      grow(edit donor, sizing, F64(10.0).powi(digits) * (1.0 + rng.float()))
    }
  }

  expect_tie_until_lead(study, sizing, 0.01)
}

// No tie can be lost if this holds.
test "the true score is between my lowest and a placebo's highest" (seed: u64, trouble: Trouble) {
  var planted = plant(seed, trouble, each(Sizing.all))
  gain = 100.0 * trouble.reach_of_rounding()
  for edit outcome in planted.study.treated.outcomes[planted_earlier..] { outcome += gain }

  true_score = gain / (trouble.miss() * F64(2.0).sqrt())
  (effect, placebo) = planted.results()
  expect effect.lowest_score <= true_score <= placebo.highest_score
}
