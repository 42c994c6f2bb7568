// A placebo that fits perfectly, and then has a gap, counts against my unit whatever their sizes.
import random
import ./readings { effect_of }
import ./samples { Digits, any_fit, grow, multiply, perfect_fit_beside, random_study, study_of }
import ./standin { History, Sizing, Study, analyze }

fn rank_of(study: Study, sizing: Sizing) -> Text { "{effect_of(analyze(study, 1.0, sizing)).rank}" }

test "a larger placebo that fits perfectly counts against me, if it then has any gap" {
  (last, rank) = each((1024.0, "2/6"), (1069.0, "2/6"), (1020.0, "2/6"), (1019.0, "1/6"))
  study = perfect_fit_beside([
    [1010.0, 1014.0, 1010.0, 1014.0, 1014.0],
    [1020.0, 1018.0, 1020.0, 1024.0, 1024.0],
    [1015.0, 1016.0, 1015.0, 1019.0, last],
  ])

  expect rank_of(study, :as_they_are) == rank
}

test "a scaled placebo that fits perfectly and then has a gap counts against me" {
  study = perfect_fit_beside([
    [10.0, 50.0, 10.0, 14.0, 14.0],
    [20.0, 70.0, 20.0, 24.0, 24.0],
    [15.0, 60.0, 15.0, 19.0, 25.0],
  ])

  expect rank_of(study, :scaled) == "2/6"
}

test "a shifted placebo that fits perfectly ties with my perfect fit, at any level" {
  // The treated unit is half of each of the first two donors, and the last is half of each of the
  // two before it. Both then gain 5.
  var study = study_of(5, [
    [5.0, 5.0, 0.0, 0.0, 0.0, 7.0],
    [10.0, 0.0, 0.0, 0.0, 0.0, 2.0],
    [0.0, 10.0, 0.0, 0.0, 0.0, 2.0],
    [0.0, 0.0, 10.0, 0.0, 0.0, 2.0],
    [0.0, 0.0, 0.0, 10.0, 0.0, 2.0],
    [0.0, 0.0, 5.0, 5.0, 0.0, 7.0],
  ])

  grow(edit study.donors[each(0..5)], :shifted, each(0.0, 1000.1, -1e6, 1e9))
  expect "{effect_of(analyze(study, 1e-6, :shifted)).rank}" == "2/6"
}

test "a perfect placebo's gap counts, even if only rounding chose between its donors" {
  // Once they're scaled, the last three are the same before the change, and then part.
  size = F64(each(1..40)) / 10.0
  study = perfect_fit_beside([
    [0.7 * size, 0.1 * size, 0.3 * size, 0.9 * size, 0.2 * size],
    [2.1, 0.3, 0.9, 2.7, 1.5],
    [4.9, 0.7, 2.1, 6.3, 6.3],
  ])

  expect rank_of(study, :scaled) == "4/6"
}

fn mix(a: History, b: History, share: F64) -> List<F64> {
  List.filled_by(a.outcomes.size, t => share * a.outcomes[t] + (1.0 - share) * b.outcomes[t])
}

test "a perfect placebo counts exactly when it has a gap, at any size" (seed: u64, digits: Digits) {
  var study = random_study(seed, 5, 12, 3), rng = random.new(seed)
  size = F64(10.0).powi(each(digits, -digits))
  for edit donor in study.donors[2..] { multiply(edit donor.outcomes, size) }
  study.treated.outcomes = mix(study.donors[0], study.donors[1], rng.float())
  study.donors[4].outcomes = mix(study.donors[2], study.donors[3], rng.float())
  study.donors[4].outcomes[0] *= each(1.0, 1.0 + 1e-12)  // A miss this small is still rounding.
  multiply(edit study.treated.outcomes[12..], 2.0)

  sizing = each(Sizing.all)
  gain = each(0.0, 1e-9, -0.01, 5.0)
  multiply(edit study.donors[4].outcomes[12..], 1.0 + gain)
  expect effect_of(analyze(study, any_fit, sizing)).rank.position == if gain == 0.0 { 1 } else { 2 }
}
