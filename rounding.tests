// Rounding alone gives no score or lift, and an effect well beyond it gets both.
import math
import random
import ./planted { Trouble, plant, planted_earlier }
import ./readings { effect_of }
import ./samples {
  DonorCount, FewDonors, any_fit, grow, parallel_lines, perfect_fit_beside, random_study, study_of,
}
import ./standin { Sizing, Study, analyze }

test "a gap that's only rounding ranks last, and a real one after a perfect fit ranks first" {
  var study = parallel_lines([each(0.2, 0.4, 0.6, 0.8), 0.1, 0.3, 0.7, 0.9])
  effect = effect_of(analyze(study, 1e-9))
  expect effect.score == 0.0 and "{effect.rank}" == "5/5"

  study.treated.outcomes[8] += 0.001
  expect "{effect_of(analyze(study, 1e-9)).rank}" == "1/5"
}

test "a unit that's all zero, like its stand-in, ranks last" {
  effect = effect_of(analyze(study_of(1, [[0.0, 0.0], [0.0, 0.0], [1.0, 0.0]]), 0.0))
  expect effect.score == 0.0 and "{effect.rank}" == "3/3"
}

test "an exact blend of units of very different sizes shows no effect" (seed: u64, n: DonorCount) {
  var rng = random.new(seed), study = random_study(seed, n, 30, 5)
  study.treated.outcomes.fill(0.0)
  shares = study.donors.map(_ => rng.float() + 0.01)
  for j, edit donor in study.donors {
    size = F64(10.0).powi(rng.below(7))
    for t, edit outcome in donor.outcomes {
      outcome *= size
      study.treated.outcomes[t] += outcome * shares[j] / shares.sum()
    }
  }

  effect = effect_of(analyze(study, any_fit))
  expect effect.score == 0.0 and effect.rank.position == effect.rank.out_of
}

test "what shifting a huge donor loses to rounding isn't an effect" {
  mine: List<F64> = [1.1, 1.3, 1.2, 1.6, 1.5, 1.4]
  study = study_of(4, [
    mine,
    mine.map(outcome => outcome + 2e9),
    [5.0, 9.0, 4.0, 7.0, 8.0, 3.0],
    [7.0, 2.0, 6.0, 3.0, 9.0, 9.0],
  ])

  report = analyze(study, 0.001, :shifted)
  expect report.blend[0].weight.is_near(1.0, 1e-6)
  effect = effect_of(report)
  expect effect.score == 0.0 and "{effect.rank}" == "4/4"
}

test "an exact blend of huge donors shows no effect, until it's given one" (
  seed: u64,
  n: FewDonors,
) {
  sizing = each(Sizing.scaled, :shifted)
  var study = random_study(seed, n, 30, 5), rng = random.new(seed)
  shares = study.donors.map(_ => rng.float() + 0.01)
  study.treated.outcomes.fill(0.0)
  for j, edit donor in study.donors {
    for t, outcome in donor.outcomes { study.treated.outcomes[t] += outcome * shares[j] }
  }

  for edit outcome in study.treated.outcomes { outcome /= shares.sum() }
  size = if sizing is :scaled { 1e9 } else { 1e11 }  // The outcomes start near 100.
  for edit donor in study.donors { grow(edit donor, sizing, size * (1.0 + rng.float())) }

  effect = effect_of(analyze(study, any_fit, sizing))
  expect effect.score == 0.0 and effect.rank.position == effect.rank.out_of

  for edit outcome in study.treated.outcomes[30..] { outcome += 1.0 }
  expect effect_of(analyze(study, any_fit, sizing)).score > 1.0
}

// Mine is exactly 1.1 times the first donor.
fn beside_donors_that_are_alike() -> Study {
  study_of(4, [
    [1980000.0, 2200000.0, 1100000.0, 880000.0, 1210000.0, 2090000.0],
    [1800000.0, 2000000.0, 1000000.0, 800000.0, 1100000.0, 1900000.0],
    [1800000.0, 2000001.0, 999999.0, 800000.0, 2200000.0, 3800000.0],
    [2000000.0, 900000.0, 2900000.0, 1100000.0, 1600000.0, 1800000.0],
  ])
}

test "there's no effect beside donors that are nearly alike" {
  effect = effect_of(analyze(beside_donors_that_are_alike(), 1.0, :scaled))
  expect effect.score == 0.0 and "{effect.rank}" == "4/4" and effect.lift == 0.0
}

test "there's no effect beside a donor that grows sharply, until there's a real one" {
  var study = study_of(4, [
    [88000.0, 264000.0, 121000.0, 330000.0, 132000.0, 77000.0],
    [80000.0, 240000.0, 110000.0, 300000.0, 120000.0, 70000.0],
    [70000.0, 240000.0, 90000.0, 170000.0, 80000.0, 90000.0],
    [300000.0, 100000.0, 50000.0, 50000.0, 140000.0, 200000.0],
    [1.0, 2.0, 1.0, 5.0, 100000.0, 100000.0],
  ])

  var effect = effect_of(analyze(study, 1.0, :scaled))
  expect effect.score == 0.0 and "{effect.rank}" == "5/5" and effect.lift == 0.0

  for edit outcome in study.treated.outcomes[4..] { outcome += 1000.0 }
  effect = effect_of(analyze(study, 1.0, :scaled))
  expect effect.mean_gap.is_near(1000.0, 1e-4) and "{effect.rank}" == "1/5"
}

test "rounding gives no score or lift, and a real effect does" (seed: u64, trouble: Trouble) {
  var planted = plant(seed, trouble, each(Sizing.all))
  var (effect, placebo) = planted.results()
  expect effect.score == 0.0 and effect.rank.position == effect.rank.out_of
  expect placebo.score == 0.0
  expect (effect.lift else 0.0) == 0.0 and (placebo.lift else 0.0) == 0.0

  // Nor does it make a placebo count, unless it makes a gap of over a millionth.
  expect placebo.highest_score == 0.0
    or placebo.gaps[planted_earlier..].any(gap => gap.abs() > 1e-6)

  gain = 100.0 * trouble.reach_of_rounding()
  for edit outcome in planted.study.treated.outcomes[planted_earlier..] { outcome += gain }
  (effect, placebo) = planted.results()
  expect effect.mean_gap.is_near(gain, gain * 0.01)
  expect (effect.lift is some(lift) and lift > 0.0) or gain > 1.0  // The stand-in is near 1.
  expect effect.lowest_score > 0.98 * effect.score and placebo.score > 0.0
  expect trouble.fit is not none or placebo.highest_score == F64.infinity()
}

test "beside donors that are nearly alike, a gap of one in a million still gets its score" {
  (gain, rank) = each((1.0, "3/4"), (100.0, "1/4"))  // Those two donors score 2e6 each.
  var study = beside_donors_that_are_alike()
  for edit outcome in study.treated.outcomes[4..] { outcome += gain }
  effect = effect_of(analyze(study, 1.0, :scaled))
  expect (effect.score / gain).is_near(1.0 / 4.4e-6, 1000.0) and "{effect.rank}" == rank
}

test "a donor that has no weight takes nothing from my score, however far it goes" {
  study = perfect_fit_beside([[90.0, 10.0, 70.0, 30.0, 1e80]])
  effect = effect_of(analyze(study, 1.0))
  expect effect.score > 1e10 and effect.lift?.round_to(9) == F64(5.0 / 19.0).round_to(9)
}

type FewDates = Int where 2 <= it <= 5

// With so few dates, many blends fit perfectly, and rounding has a say in which one is chosen.
test "real gaps keep their score and lift when many blends fit" (seed: u64, earlier: FewDates) {
  var rng = random.new(seed)
  study = study_of(earlier, List.filled_by(30, _ => {
    level = 15.0 + 985.0 * rng.float()
    List.filled_by(earlier + 3, _ => level + rng.normal())
  }))

  effect = effect_of(analyze(study, any_fit, each(Sizing.all)))
  expect effect.score > 0.0 and effect.placebos.all(placebo => placebo.score > 0.0)
  expect effect.lift == effect.total_gap / math.exact_sum(effect.later.map(it => it.stand_in))
  expect effect.rank.position > effect.placebos.count(placebo => placebo.fit_error < 1e-11)
}

test "a gain gets a score and a lift beyond the drift, and a lowest score beyond twice that" {
  // The drift is about 0.0028.
  (gain, is_effect, is_sure) = each((0.002, false, false), (0.004, true, false), (0.01, true, true))
  study = study_of(2, [
    [1000000.0, 2000001.0, 1500000.0 + gain],
    [1000000.0, 2000000.0, 1000000.0],
    [1000000.0, 2000002.0, 2000000.0],
  ])

  effect = effect_of(analyze(study, 2.0))
  lift = effect.lift else panic("the stand-in's total is above zero")
  expect effect.mean_gap.is_near(gain, 1e-9)
  expect if is_effect {
    effect.score > 0.0 and lift > 0.0
  } else {
    effect.score == 0.0 and lift == 0.0
  }

  expect if is_sure { effect.lowest_score > 0.0 } else { effect.lowest_score == 0.0 }
}

test "a placebo's gap that might be drift counts against me if it's over a millionth of its size" {
  (gain, highest_score, rank) = each((1e5, 0.0, "3/4"), (1e6, F64.infinity(), "4/4"))
  study = study_of(2, [
    [0.0, 0.0, 0.0],
    [1e11, 2e11, 1e11],
    [1e11, 2e11 + 2.0, 3e11],
    [1e11, 2e11 + 1.0, 2e11 + gain],
  ])

  effect = effect_of(analyze(study, any_fit))
  c = effect.placebos[2]
  expect c.score == 0.0 and c.highest_score == highest_score and "{effect.rank}" == rank
}
