// One unit set against its stand-in. The real change and each placebo go through the same steps.
part proofs/trials

import ./blend
import ./lengths
import ./lifts
import ./rounding { Rounding, measure_rounding, rounding_of }
import ./scores
import ./sizes { Resizing, Sizing }
import ./vectors

// `stand_in` and `gaps` cover every period, and `fit_error` only those before the change. `score`
// is how many times larger the error is after the change than before it. But for rounding, it
// might have been anything from `lowest_score` to `highest_score`.
pub data Trial {
  resizings: List<Resizing>,
  weights: List<F64>,
  stand_in: List<F64>,
  gaps: List<F64>,
  fit_error: F64,
  score: F64,
  lowest_score: F64,
  highest_score: F64,
  lift: F64?,
}

pub fn Trial.covers(self, period_count: Size) -> Bool {
  @stand_in.size == period_count and @gaps.size == period_count
}

// Resizes the donors, fits a blend to the first `earlier_count` periods, and projects it through
// the rest.
// allow(slow-guard): checking the donors' sizes costs far less than fitting them
pub fn run(actual: [F64], donors: [[F64]], earlier_count: Size, sizing: Sizing) -> Trial {
  require 0 < earlier_count < actual.size
  require not donors.is_empty(), every donor in donors { donor.size == actual.size }

  proved require blend.are_outcomes(actual), every donor in donors { blend.are_outcomes(donor) }
  proved require sizes.is_in_range(sizing, actual, earlier_count)
  proved require every donor in donors { sizes.is_in_range(sizing, donor, earlier_count) }

  claim terminates
  claim never panics except [blend.solver_went_wrong]
  claim result.weights.size == donors.size and result.covers(actual.size)
  claim result.resizings.size == donors.size and blend.are_weights(result.weights)
  claim is_fit_to(
    result.weights,
    sizing,
    actual[..earlier_count],
    donors.map(donor => donor[..earlier_count]),
  )

  claim result.follows_from(actual, donors, earlier_count, sizing)

  // This also rules out a NaN, which would lose every comparison, and so would rank first.
  claim result.lowest_score <= result.score <= result.highest_score

  target = actual[..earlier_count]
  resizings = sizes.resizings(sizing, target, donors)
  prove every j, resizing in resizings {
    resizing.is_sound()
      and (sizing is :as_they_are or blend.are_outcomes(sizes.applied(resizing, donors[j])))
  } by {
    sizes.stays_in_range(sizing, actual, donors[j], earlier_count)
  }

  (weights, stand_in) = if sizing is :as_they_are {
    fit_and_project(target, donors)  // This saves a copy of every donor.
  } else {
    resized = sizes.resize(resizings, donors)
    prove identical(resized.map(donor => donor[..]), sizes.resized(sizing, target, donors))
    fit_and_project(target, resized.map(donor => donor[..]))
  }

  proof sizes.needs_no_later_outcome(sizing, target, donors)
  gaps = vectors.difference(actual, stand_in)
  prove every t, gap in gaps { gap.is_finite() } by { gap_is_finite(actual[t], stand_in[t]) }

  fit_error = lengths.root_mean_square(gaps[..earlier_count])
  later_error = lengths.root_mean_square(gaps[earlier_count..])
  proof lengths.rms_is_bounded(gaps[..earlier_count])
  proof lengths.rms_is_bounded(gaps[earlier_count..])
  rounding = measure_rounding(actual, donors, earlier_count, resizings, weights, fit_error)
  proof scores.are_in_order(fit_error, later_error, rounding)
  lift = lifts.lift(gaps[earlier_count..], stand_in[earlier_count..], rounding.lift_margin)
  Trial {
    resizings,
    weights,
    stand_in,
    gaps,
    fit_error,
    score: scores.score(fit_error, later_error, rounding),
    lowest_score: scores.lowest_score(fit_error, later_error, rounding),
    highest_score: scores.highest_score(fit_error, later_error, rounding),
    lift,
  }
}

// Returns the weights, and the stand-in's outcome in every period.
// allow(slow-guard): as for `run`
fn fit_and_project(target: [F64], donors: [[F64]]) -> (List<F64>, List<F64>) {
  require not donors.is_empty(), target.size <= donors[0].size
  require every donor in donors { donor.size == donors[0].size }

  proved require every donor in donors { blend.are_outcomes(donor) }

  claim result.0.size == donors.size and blend.are_weights(result.0)
  claim blend.fit(target, donors.map(donor => donor[..target.size])) returns _
    and identical(result.0, blend.fit(target, donors.map(donor => donor[..target.size])))
  claim result.1.size == donors[0].size
  claim every t, value in result.1 {
    identical(value, blend.outcome_at(result.0, donors, t)) and -2e307 <= value <= 2e307
  }

  weights = blend.fit(target, donors.map(donor => donor[..target.size]))
  stand_in = blend.outcomes(weights, donors)
  (weights, stand_in)
}

// Pretends that the change was made to one donor, and builds its stand-in from the others.
// allow(slow-guard): as for `run`
pub fn run_placebo(donors: [[F64]], pretended: Size, earlier_count: Size, sizing: Sizing) -> Trial {
  require pretended < donors.size, donors.size >= 2, 0 < earlier_count < donors[pretended].size
  require every donor in donors { donor.size == donors[pretended].size }

  proved require every donor in donors { blend.are_outcomes(donor) }
  proved require every donor in donors { sizes.is_in_range(sizing, donor, earlier_count) }

  claim terminates
  claim never panics except [blend.solver_went_wrong]

  spec rest = donors.without(pretended)
  spec target = donors[pretended][..earlier_count]
  spec histories = rest.map(donor => donor[..earlier_count])
  claim is_fit_to(result.weights, sizing, target, histories)
  claim result.follows_from(donors[pretended], rest, earlier_count, sizing)
  claim result.score <= result.highest_score

  var others = copy donors
  actual = others.remove(pretended)
  run(actual, others, earlier_count, sizing)
}

pub spec fn is_fit_to(weights: [F64], sizing: Sizing, target: [F64], histories: [[F64]]) -> Bool {
  best_weights(sizing, target, histories) is some(best) and identical(weights, best)
}

// What `fit` makes of these outcomes, once the `histories` have been resized. It's none if `fit`
// can't take them, or doesn't return.
pub spec fn best_weights(sizing: Sizing, target: [F64], histories: [[F64]]) -> [F64]? {
  opaque

  if histories.is_empty() or max(target.size, histories.size) > Size.max_items() { return none }
  if any history in histories { history.size != target.size } { return none }
  resized = sizes.resized(sizing, target, histories)
  if blend.fit(target, resized) returns _ { blend.fit(target, resized)[..] } else { none }
}

// Every figure is what the outcomes and the weights make it.
pub spec fn Trial.follows_from(
  self,
  actual: [F64],
  donors: [[F64]],
  earlier_count: Int,
  sizing: Sizing,
) -> Bool {
  target = actual.first_items(max(earlier_count, 0))
  0 < earlier_count < actual.size
    and @covers(actual.size)
    and identical(@resizings, sizes.resizings_of(sizing, target, donors))
    and @weights.size == donors.size
    and (every donor in donors { donor.size == actual.size })
    and (every t in 0..actual.size {
      identical(@stand_in[t], blend.outcome_at(@weights, sizes.resized(sizing, target, donors), t))
        and identical(@gaps[t], actual[t] - @stand_in[t])
    })
    and lengths.are_finite(@gaps)
    and identical(@fit_error, lengths.rms(@gaps[..earlier_count]))
    and @has_scores_and_lift_of(
      actual,
      earlier_count,
      rounding_of(actual, donors, earlier_count, @resizings, @weights, @fit_error),
    )
}

spec fn Trial.has_scores_and_lift_of(
  self,
  actual: [F64],
  earlier_count: Int,
  rounding: Rounding,
) -> Bool {
  require 0 <= earlier_count <= @gaps.size, @stand_in.size == @gaps.size

  later_error = lengths.rms(@gaps[earlier_count..])
  lengths.largest_size(actual) <= rounding.outcome_size
    and identical(@score, scores.score_of(@fit_error, later_error, rounding))
    and identical(@lowest_score, scores.lowest_score_of(@fit_error, later_error, rounding))
    and identical(@highest_score, scores.highest_score_of(@fit_error, later_error, rounding))
    and lifts.is_lift_of(
      @lift,
      @gaps[earlier_count..],
      @stand_in[earlier_count..],
      rounding.lift_margin,
    )
}
