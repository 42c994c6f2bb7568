// Rounding mustn't make a score or a lift, or put my unit ahead of a placebo.
import random
import ./samples { any_fit, effect_of, random_study, study_of }
import ./standin { History, Sizing, Study, analyze }

type Digits = Int where 0 <= it <= 9

fn rank_of(study: Study, sizing: Sizing) -> Text { "{effect_of(analyze(study, 1.0, sizing)).rank}" }

// Mine is half of each of the first two donors, and gains 5.
fn perfect_fit_beside(others: [List<F64>]) -> Study {
  small: List<List<F64>> = [
    [15.0, 16.0, 17.0, 18.0, 24.0],
    [10.0, 12.0, 12.0, 14.0, 14.0],
    [20.0, 20.0, 22.0, 22.0, 24.0],
  ]

  study_of(4, small[..] + others)
}

test "a larger placebo that fits perfectly counts against me, if it then has any gap" {
  (last, rank) = each((1024.0, "2/6"), (1069.0, "2/6"), (1020.0, "2/6"), (1019.0, "1/6"))
  study = perfect_fit_beside([
    [1010.0, 1014.0, 1010.0, 1014.0, 1014.0],
    [1020.0, 1018.0, 1020.0, 1024.0, 1024.0],
    [1015.0, 1016.0, 1015.0, 1019.0, last],
  ])

  expect rank_of(study, :as_they_are) == rank
}

test "so does one that's scaled" {
  study = perfect_fit_beside([
    [10.0, 50.0, 10.0, 14.0, 14.0],
    [20.0, 70.0, 20.0, 24.0, 24.0],
    [15.0, 60.0, 15.0, 19.0, 25.0],
  ])

  expect rank_of(study, :scaled) == "2/6"
}

fn mix(a: History, b: History, share: F64) -> List<F64> {
  List.filled_by(a.outcomes.size, t => share * a.outcomes[t] + (1.0 - share) * b.outcomes[t])
}

fn multiply(edit outcomes: [F64], factor: F64) {
  for edit outcome in outcomes { outcome *= factor }
}

test "a perfect placebo counts exactly when it has a gap, at any size" (seed: u64, digits: Digits) {
  var study = random_study(seed, 5, 12, 3), rng = random.new(seed)
  size = F64(10.0).powi(each(digits, -digits))
  for edit donor in study.donors[2..] { multiply(edit donor.outcomes, size) }
  study.treated.outcomes = mix(study.donors[0], study.donors[1], rng.float())
  study.donors[4].outcomes = mix(study.donors[2], study.donors[3], rng.float())
  study.donors[4].outcomes[0] *= each(1.0, 1.0 + 1e-12)  // A miss this small is still rounding.
  multiply(edit study.treated.outcomes[12..], 2.0)

  sizing = each(Sizing.all)
  gain = each(0.0, 1e-9, -0.01, 5.0)
  multiply(edit study.donors[4].outcomes[12..], 1.0 + gain)
  expect effect_of(analyze(study, any_fit, sizing)).rank.position == if gain == 0.0 { 1 } else { 2 }
}

fn lift_of(study: Study, sizing: Sizing) -> F64? {
  effect_of(analyze(study, 5.0, sizing)).lift?.round_to(4)
}

test "there's no lift if a scaled stand-in sells nothing" {
  var study = study_of(4, [
    [99.0, 66.0, 220.0, 132.0, 50.0, 50.0],
    [90.0, 60.0, 200.0, 120.0, 0.0, 0.0],
    [24.0, 17.0, 16.0, 28.0, 20.0, 20.0],
    [19.0, 20.0, 9.0, 5.0, 20.0, 20.0],
  ])

  expect lift_of(study, :scaled) is none

  study.donors[0].outcomes[4..].fill(1.0)
  expect lift_of(study, :scaled) == 44.4545

  study.treated.outcomes = [9.9, 6.6, 22.0, 13.2, 0.0, 0.0]
  study.donors[0].outcomes = [9.0, 6.0, 20.0, 12.0, 0.0, 0.0]
  expect lift_of(study, :scaled) is none
}

test "nor if an imperfect stand-in is shifted to zero" {
  var study = study_of(3, [
    [974.0, 1086.0, 998.0, 50.0],
    [981.0, 1089.0, 1003.0, 5.0],
    [994.0, 1084.0, 1100.0, 994.0],
    [1088.0, 1010.0, 988.0, 1100.0],
  ])

  expect lift_of(study, :shifted) is none

  study.donors[0].outcomes[3] = 6.0
  expect lift_of(study, :shifted) == 49.0
}

test "nor if donors as they are cancel each other" {
  study = study_of(3, [[3.0, 4.0, 1.0, 1.0], [1.0, 1.0, 1.0, -1.0], [0.0, 2.0, 0.0, 2.0]])
  expect lift_of(study, :as_they_are) is none
}
