// Rounding mustn't make a score or a lift, or put my unit ahead of a placebo.
import math
import random
import ./readings { effect_of }
import ./samples { Digits, any_fit, grow, multiply, perfect_fit_beside, random_study, study_of }
import ./standin { Effect, History, Placebo, Sizing, Study, analyze }

fn lift_of(study: Study, sizing: Sizing) -> F64? {
  effect_of(analyze(study, 5.0, sizing)).lift?.round_to(4)
}

test "there's no lift if a scaled stand-in sells nothing" {
  var study = study_of(4, [
    [99.0, 66.0, 220.0, 132.0, 50.0, 50.0],
    [90.0, 60.0, 200.0, 120.0, 0.0, 0.0],
    [24.0, 17.0, 16.0, 28.0, 20.0, 20.0],
    [19.0, 20.0, 9.0, 5.0, 20.0, 20.0],
  ])

  expect lift_of(study, :scaled) is none

  study.donors[0].outcomes[4..].fill(1.0)
  expect lift_of(study, :scaled) == 44.4545

  study.treated.outcomes = [9.9, 6.6, 22.0, 13.2, 0.0, 0.0]
  study.donors[0].outcomes = [9.0, 6.0, 20.0, 12.0, 0.0, 0.0]
  expect lift_of(study, :scaled) is none
}

test "nor if an imperfect stand-in is shifted to zero" {
  var study = study_of(3, [
    [974.0, 1086.0, 998.0, 50.0],
    [981.0, 1089.0, 1003.0, 5.0],
    [994.0, 1084.0, 1100.0, 994.0],
    [1088.0, 1010.0, 988.0, 1100.0],
  ])

  expect lift_of(study, :shifted) is none

  study.donors[0].outcomes[3] = 6.0
  expect lift_of(study, :shifted) == 49.0
}

test "nor if donors as they are cancel each other" {
  study = study_of(3, [[3.0, 4.0, 1.0, 1.0], [1.0, 1.0, 1.0, -1.0], [0.0, 2.0, 0.0, 2.0]])
  expect lift_of(study, :as_they_are) is none
}

// A study whose true stand-in is known, and is as hard for rounding as `Trouble` makes it.
type Planted { study: Study, stand_in: List<F64>, sizing: Sizing }

// The first two donors agree to `alike` digits before the change, and the last then grows by
// `growth` digits. The fit misses by about 1/10^`fit` of the outcomes, or is perfect. Beyond
// the limit here, both donors fit equally well within rounding, so no one blend is the true one.
data Trouble { alike: Digits, growth: Digits, fit: Digits? }
  where if fit is some(digits) { 2 * alike <= digits + 9 } else { true }

fn Trouble.miss(self) -> F64 {
  if @fit is some(digits) { 0.4 * F64(0.1).powi(digits) } else { 0.0 }
}

const planted_earlier = 12

// The earlier dates come in threes, and each donor's third outcome is the mean of the other two. So
// no blend, resized or not, can take anything off a miss of 1, 1 and -2 times some amount.
fn plant(seed: u64, trouble: Trouble, sizing: Sizing) -> Planted {
  var rng = random.new(seed)
  var rows = List.filled_by(3 + rng.below(4), _ => {
    earlier = List
      .filled_by(4, _ => (1.0 + rng.float(), 1.0 + rng.float()))
      .flat_map(((a, b)) => [a, b, (a + b) / 2.0])
    earlier + List.filled_by(3, _ => 1.0 + rng.float())
  })

  for t in 0..planted_earlier {
    rows[1][t] = rows[0][t] + rows[1][t] * F64(0.1).powi(trouble.alike)
  }

  multiply(edit rows[rows.size - 1][planted_earlier..], F64(10.0).powi(trouble.growth))

  // The donor that grows has no weight, and nor have some others.
  var weights = rows.map(_ => F64(rng.below(3)))
  weights[0] += 1.0
  weights[rows.size - 1] = 0.0
  stand_in = List.filled_by(rows[0].size, t => {
    List.filled_by(rows.size, j => weights[j] * rows[j][t]).sum() / weights.sum()
  })

  var mine = copy stand_in
  miss = trouble.miss()
  for t in 0..planted_earlier {
    mine[t] += if t % 3 == 2 { -2.0 * miss } else { miss }
  }

  Planted { study: study_of(planted_earlier, [mine] + rows), stand_in, sizing }
}

// Gives each donor a size of its own, which the sizing should undo.
fn Planted.uneven(self) -> Study {
  var study = copy @study
  for j, edit donor in study.donors { grow(edit donor, @sizing, 1.7 * F64(j + 1)) }
  study
}

// My effect, and the placebo that I'd have if I were a donor.
fn Planted.results(self) -> (Effect, Placebo) {
  study = @uneven()

  // Each outcome moves by its last bit, since an exact copy of a donor would be refused.
  outcomes = study.treated.outcomes.map(outcome => outcome.nextafter(F64.infinity()))
  pretended = Study {
    ..study,
    treated: History { ..study.donors[0], name: "other" },
    donors: [History { name: "Mine", outcomes }] + study.donors,
  }

  effect = effect_of(analyze(study, any_fit, @sizing))
  (effect, effect_of(analyze(pretended, any_fit, @sizing)).placebos[0])
}

// What README.md's limit comes to, roughly, as a fraction of the outcomes. It's worked out from how
// the study was made, and not from the report.
fn Trouble.reach_of_rounding(self) -> F64 {
  (closeness, growth) = (F64(10.0).powi(@alike), F64(10.0).powi(@growth))

  // The other donors can be close by chance too, and a miss makes that count twice over.
  1e-12 * (closeness + growth) * (1.0 + 100.0 * @miss() * closeness)
}

test "a later total of zero gives no lift, and a real one does" (seed: u64, trouble: Trouble) {
  var planted = plant(seed, trouble, each(Sizing.all))
  (is_each_zero, mean) = (each(true, false), planted.stand_in[planted_earlier..].sum() / 3.0)
  for edit donor in planted.study.donors[..planted.study.donors.size - 1] {
    for t in planted_earlier..planted.stand_in.size {
      donor.outcomes[t] -= if is_each_zero { planted.stand_in[t] } else { mean }
    }
  }

  var (effect, placebo) = planted.results()
  expect effect.lift is none and placebo.lift is none

  rise = 100.0 * trouble.reach_of_rounding()
  for edit donor in planted.study.donors {
    for edit outcome in donor.outcomes[planted_earlier..] { outcome += rise }
  }

  (effect, placebo) = planted.results()
  for lift in [effect.lift, placebo.lift] {
    expect lift is some(value) and ((1.0 + value) * rise / mean).is_near(1.0, 0.01)
  }
}

// Mine is exactly 1.1 times the first donor.
fn beside_donors_that_are_alike() -> Study {
  study_of(4, [
    [1980000.0, 2200000.0, 1100000.0, 880000.0, 1210000.0, 2090000.0],
    [1800000.0, 2000000.0, 1000000.0, 800000.0, 1100000.0, 1900000.0],
    [1800000.0, 2000001.0, 999999.0, 800000.0, 2200000.0, 3800000.0],
    [2000000.0, 900000.0, 2900000.0, 1100000.0, 1600000.0, 1800000.0],
  ])
}

test "there's no effect beside donors that are nearly alike" {
  effect = effect_of(analyze(beside_donors_that_are_alike(), 1.0, :scaled))
  expect effect.score == 0.0 and "{effect.rank}" == "4/4" and effect.lift == 0.0
}

test "nor beside a donor that grows sharply, until there's a real one" {
  var study = study_of(4, [
    [88000.0, 264000.0, 121000.0, 330000.0, 132000.0, 77000.0],
    [80000.0, 240000.0, 110000.0, 300000.0, 120000.0, 70000.0],
    [70000.0, 240000.0, 90000.0, 170000.0, 80000.0, 90000.0],
    [300000.0, 100000.0, 50000.0, 50000.0, 140000.0, 200000.0],
    [1.0, 2.0, 1.0, 5.0, 100000.0, 100000.0],
  ])

  var effect = effect_of(analyze(study, 1.0, :scaled))
  expect effect.score == 0.0 and "{effect.rank}" == "5/5" and effect.lift == 0.0

  for edit outcome in study.treated.outcomes[4..] { outcome += 1000.0 }
  effect = effect_of(analyze(study, 1.0, :scaled))
  expect effect.mean_gap.is_near(1000.0, 1e-4) and "{effect.rank}" == "1/5"
}

test "rounding gives no score or lift, and a real effect does" (seed: u64, trouble: Trouble) {
  var planted = plant(seed, trouble, each(Sizing.all))
  var (effect, placebo) = planted.results()
  expect effect.score == 0.0 and effect.rank.position == effect.rank.out_of
  expect placebo.score == 0.0
  expect (effect.lift else 0.0) == 0.0 and (placebo.lift else 0.0) == 0.0

  // Nor does it make a placebo count, unless it makes a gap of over a millionth.
  expect placebo.highest_score == 0.0
    or placebo.gaps[planted_earlier..].any(gap => gap.abs() > 1e-6)

  gain = 100.0 * trouble.reach_of_rounding()
  for edit outcome in planted.study.treated.outcomes[planted_earlier..] { outcome += gain }
  (effect, placebo) = planted.results()
  expect effect.mean_gap.is_near(gain, gain * 0.01)
  expect (effect.lift is some(lift) and lift > 0.0) or gain > 1.0  // The stand-in is near 1.
  expect effect.lowest_score > 0.98 * effect.score and placebo.score > 0.0
  expect trouble.fit is not none or placebo.highest_score == F64.infinity()
}

test "beside donors that are nearly alike, a gap of one in a million still gets its score" {
  (gain, rank) = each((1.0, "3/4"), (100.0, "1/4"))  // Those two donors score 2e6 each.
  var study = beside_donors_that_are_alike()
  for edit outcome in study.treated.outcomes[4..] { outcome += gain }
  effect = effect_of(analyze(study, 1.0, :scaled))
  expect (effect.score / gain).is_near(1.0 / 4.4e-6, 1000.0) and "{effect.rank}" == rank
}

test "a donor that has no weight takes nothing from my score, however far it goes" {
  study = perfect_fit_beside([[90.0, 10.0, 70.0, 30.0, 1e80]])
  effect = effect_of(analyze(study, 1.0))
  expect effect.score > 1e10 and effect.lift?.round_to(9) == F64(5.0 / 19.0).round_to(9)
}

test "the true score is between my lowest and a placebo's highest" (seed: u64, trouble: Trouble) {
  var planted = plant(seed, trouble, each(Sizing.all))
  gain = 100.0 * trouble.reach_of_rounding()
  for edit outcome in planted.study.treated.outcomes[planted_earlier..] { outcome += gain }

  true_score = gain / (trouble.miss() * F64(2.0).sqrt())
  (effect, placebo) = planted.results()
  expect effect.lowest_score <= true_score <= placebo.highest_score
}

type FewDates = Int where 2 <= it <= 5

// With so few dates, many blends fit perfectly, and rounding has a say in which one is chosen.
test "real gaps keep their score and lift when many blends fit" (seed: u64, earlier: FewDates) {
  var rng = random.new(seed)
  study = study_of(earlier, List.filled_by(30, _ => {
    level = 15.0 + 985.0 * rng.float()
    List.filled_by(earlier + 3, _ => level + rng.normal())
  }))

  effect = effect_of(analyze(study, any_fit, each(Sizing.all)))
  expect effect.score > 0.0 and effect.placebos.all(placebo => placebo.score > 0.0)
  expect effect.lift == effect.total_gap / math.exact_sum(effect.later.map(it => it.stand_in))
  expect effect.rank.position > effect.placebos.count(placebo => placebo.fit_error < 1e-11)
}
