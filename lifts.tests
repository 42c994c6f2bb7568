// What the lift is, and when there's none. That rounding alone gives neither a lift nor a score is
// tested in rounding.tests.
import ./planted { Trouble, plant, planted_earlier }
import ./readings { effect_of, gaps_of, rounded }
import ./samples { any_fit, grow, similar_stores, study_of }
import ./standin { Sizing, Study, analyze }

test "the lift is the later gaps' total over the stand-in's, for the effect and each placebo" {
  study = study_of(1, [[9.0, 30.0, 25.0], [5.0, 10.0, 40.0], [1.0, -5.0, 45.0]])
  effect = effect_of(analyze(study, any_fit))
  expect effect.lift == 0.1
  expect effect.placebos.map(it => it.lift) == [0.25, -0.2]
}

test "gaps that cancel give a lift of exactly 0, but keep their score" {
  var study = similar_stores()
  (study.treated.outcomes[4], study.treated.outcomes[5]) = (131.0, 69.0)
  effect = effect_of(analyze(study, 2.0, each(Sizing.all)))
  expect rounded(gaps_of(effect.later)) == [30.0, -30.0] and effect.lift == 0.0
  expect effect.score.round_to(2) == 17.32 and "{effect.rank}" == "1/3"
}

test "there's no lift unless the stand-in's total is above zero and the quotient is finite" {
  study = study_of(1, [[9.0, 1e290, 0.0], [5.0, each(0.0, -1.0, 1e-300), 0.0], [1.0, 2.0, -2.0]])
  effect = effect_of(analyze(study, any_fit))
  expect effect.lift is none and effect.placebos[0].lift is none
}

test "a stand-in's total gives a lift until its mean is down to 1e-14 of its outcomes" {
  (huge, lift) = each((3e13, some(2.0)), (4e13, none), (1e16, none))
  study = study_of(1, [[9.0, huge, 3.0, -huge], [5.0, huge, 1.0, -huge], [1.0, 0.0, 0.0, 0.0]])
  expect effect_of(analyze(study, any_fit)).lift == lift
}

test "a later outcome that's left over from the caller's own rounding gives no lift" {
  study = study_of(1, [[9.0, 3.0], [5.0, F64(0.1) + F64(0.2) - F64(0.3)], [1.0, 0.0]])
  expect study.donors[0].outcomes[1] > 0.0 and effect_of(analyze(study, any_fit)).lift is none
}

fn lift_of(study: Study, sizing: Sizing) -> F64? {
  effect_of(analyze(study, 5.0, sizing)).lift?.round_to(4)
}

test "there's no lift if a scaled stand-in sells nothing" {
  var study = study_of(4, [
    [99.0, 66.0, 220.0, 132.0, 50.0, 50.0],
    [90.0, 60.0, 200.0, 120.0, 0.0, 0.0],
    [24.0, 17.0, 16.0, 28.0, 20.0, 20.0],
    [19.0, 20.0, 9.0, 5.0, 20.0, 20.0],
  ])

  expect lift_of(study, :scaled) is none

  study.donors[0].outcomes[4..].fill(1.0)
  expect lift_of(study, :scaled) == 44.4545

  study.treated.outcomes = [9.9, 6.6, 22.0, 13.2, 0.0, 0.0]
  study.donors[0].outcomes = [9.0, 6.0, 20.0, 12.0, 0.0, 0.0]
  expect lift_of(study, :scaled) is none
}

test "there's no lift if an imperfect stand-in is shifted to zero" {
  var study = study_of(3, [
    [974.0, 1086.0, 998.0, 50.0],
    [981.0, 1089.0, 1003.0, 5.0],
    [994.0, 1084.0, 1100.0, 994.0],
    [1088.0, 1010.0, 988.0, 1100.0],
  ])

  expect lift_of(study, :shifted) is none

  study.donors[0].outcomes[3] = 6.0
  expect lift_of(study, :shifted) == 49.0
}

test "there's no lift if donors as they are cancel each other" {
  study = study_of(3, [[3.0, 4.0, 1.0, 1.0], [1.0, 1.0, 1.0, -1.0], [0.0, 2.0, 0.0, 2.0]])
  expect lift_of(study, :as_they_are) is none
}

test "a stand-in whose later total is only resizing's rounding gives no lift" {
  // The first donor fits exactly, and its later outcomes add up to zero once they're resized.
  (sizing, level) = each((Sizing.scaled, 0.0), (Sizing.shifted, 7.0), (Sizing.shifted, 2e9))
  size = F64(each(1..20)) / 10.0
  factor = if sizing is :scaled { size } else { 1.0 }
  start = if sizing is :scaled { 0.0 } else { size }
  var study = study_of(3, [
    [start + factor, start + 2.0 * factor, start + 4.0 * factor, 1.0, 1.0, 1.0],
    [start + 1.0, start + 2.0, start + 4.0, -5.0, 2.0, 3.0],
    [9.0, 1.0, 1.0, 0.0, 0.0, 0.0],
  ])

  if sizing is :shifted { grow(edit study.donors[0], sizing, level) }
  expect effect_of(analyze(study, any_fit, sizing)).lift is none

  study.donors[0].outcomes[5] += 0.01
  lift = effect_of(analyze(study, any_fit, sizing)).lift else panic("the total is above zero")
  expect lift.is_near(300.0 / factor - 1.0, 0.1)
}

test "a later total of zero gives no lift, and a real one does" (seed: u64, trouble: Trouble) {
  var planted = plant(seed, trouble, each(Sizing.all))
  (is_each_zero, mean) = (each(true, false), planted.stand_in[planted_earlier..].sum() / 3.0)
  for edit donor in planted.study.donors[..planted.study.donors.size - 1] {
    for t in planted_earlier..planted.stand_in.size {
      donor.outcomes[t] -= if is_each_zero { planted.stand_in[t] } else { mean }
    }
  }

  var (effect, placebo) = planted.results()
  expect effect.lift is none and placebo.lift is none

  rise = 100.0 * trouble.reach_of_rounding()
  for edit donor in planted.study.donors {
    for edit outcome in donor.outcomes[planted_earlier..] { outcome += rise }
  }

  (effect, placebo) = planted.results()
  for lift in [effect.lift, placebo.lift] {
    expect lift is some(value) and ((1.0 + value) * rise / mean).is_near(1.0, 0.01)
  }
}
