// One unit set against its stand-in. The real change and each placebo go through the same steps.
part proofs/trials

import math
import ./blend
import ./lengths
import ./sizes { Resizing, Sizing }

// An error below this fraction of the outcomes that went into it is taken to be rounding.
const rounding_level = 1e-12

// How far rounding may have moved a larger error, as a fraction of the same outcomes.
const error_margin = 1e-14

// `stand_in` and `gaps` cover every period, and `fit_error` only those before the change. `score`
// is how many times larger the error is after the change than before it. But for rounding, it
// might have been anything from `lowest_score` to `highest_score`.
pub data Trial {
  resizings: List<Resizing>,
  weights: List<F64>,
  stand_in: List<F64>,
  gaps: List<F64>,
  fit_error: F64,
  score: F64,
  lowest_score: F64,
  highest_score: F64,
  lift: F64?,
}

pub fn Trial.covers(self, period_count: Size) -> Bool {
  @stand_in.size == period_count and @gaps.size == period_count
}

// Resizes the donors, fits a blend to the first `earlier_count` periods, and projects it through
// the rest.
// allow(slow-guard): checking the donors' sizes costs far less than fitting them
pub fn run(actual: [F64], donors: [[F64]], earlier_count: Size, sizing: Sizing) -> Trial {
  require 0 < earlier_count < actual.size
  require not donors.is_empty(), every donor in donors { donor.size == actual.size }

  proved require blend.are_outcomes(actual), every donor in donors { blend.are_outcomes(donor) }
  proved require sizes.is_in_range(sizing, actual, earlier_count)
  proved require every donor in donors { sizes.is_in_range(sizing, donor, earlier_count) }

  claim terminates
  claim never panics except [blend.solver_went_wrong]
  claim result.weights.size == donors.size and result.covers(actual.size)
  claim result.resizings.size == donors.size and blend.are_weights(result.weights)
  claim is_fit_to(
    result.weights,
    sizing,
    actual[..earlier_count],
    donors.map(donor => donor[..earlier_count]),
  )

  claim result.follows_from(actual, donors, earlier_count, sizing)

  // This also rules out a NaN, which would lose every comparison, and so would rank first.
  claim result.lowest_score <= result.score <= result.highest_score

  target = actual[..earlier_count]
  resizings = sizes.resizings(sizing, target, donors)
  prove every j, resizing in resizings {
    resizing.is_sound()
      and (sizing is :as_they_are or blend.are_outcomes(sizes.applied(resizing, donors[j])))
  } by {
    sizes.stays_in_range(sizing, actual, donors[j], earlier_count)
  }

  (weights, stand_in) = if sizing is :as_they_are {
    fit_and_project(target, donors)  // This saves a copy of every donor.
  } else {
    resized = sizes.resize(resizings, donors)
    prove identical(resized.map(donor => donor[..]), sizes.resized(sizing, target, donors))
    fit_and_project(target, resized.map(donor => donor[..]))
  }

  proof sizes.needs_no_later_outcome(sizing, target, donors)
  gaps = lengths.difference(actual, stand_in)
  prove every t, gap in gaps { gap.is_finite() } by { gap_is_finite(actual[t], stand_in[t]) }

  fit_error = lengths.root_mean_square(gaps[..earlier_count])
  later_error = lengths.root_mean_square(gaps[earlier_count..])
  proof lengths.rms_is_bounded(gaps[..earlier_count])
  proof lengths.rms_is_bounded(gaps[earlier_count..])
  size = outcome_size(actual, donors, resizings, weights)
  proof scores_are_in_order(fit_error, later_error, size)
  (rounding, margin) = (size * rounding_level, size * error_margin)
  doubt = resizing_doubt(sizing, donors, earlier_count, resizings, weights)
  lift = later_lift(gaps[earlier_count..], stand_in[earlier_count..], doubt)
  Trial {
    resizings,
    weights,
    stand_in,
    gaps,
    fit_error,
    score: error_ratio(fit_error, later_error, rounding),
    lowest_score: error_ratio(fit_error + margin, later_error - margin, rounding),
    highest_score: highest_ratio(fit_error, later_error, rounding, margin),
    lift,
  }
}

// Returns the weights, and the stand-in's outcome in every period.
// allow(slow-guard): as for `run`
fn fit_and_project(target: [F64], donors: [[F64]]) -> (List<F64>, List<F64>) {
  require not donors.is_empty(), target.size <= donors[0].size
  require every donor in donors { donor.size == donors[0].size }

  proved require every donor in donors { blend.are_outcomes(donor) }

  claim result.0.size == donors.size and blend.are_weights(result.0)
  claim blend.fit(target, donors.map(donor => donor[..target.size])) returns _
    and identical(result.0, blend.fit(target, donors.map(donor => donor[..target.size])))
  claim result.1.size == donors[0].size
  claim every t, value in result.1 {
    identical(value, blend.outcome_at(result.0, donors, t)) and -2e307 <= value <= 2e307
  }

  weights = blend.fit(target, donors.map(donor => donor[..target.size]))
  stand_in = blend.outcomes(weights, donors)
  (weights, stand_in)
}

// Pretends that the change was made to one donor, and builds its stand-in from the others.
// allow(slow-guard): as for `run`
pub fn run_placebo(donors: [[F64]], pretended: Size, earlier_count: Size, sizing: Sizing) -> Trial {
  require pretended < donors.size, donors.size >= 2, 0 < earlier_count < donors[pretended].size
  require every donor in donors { donor.size == donors[pretended].size }

  proved require every donor in donors { blend.are_outcomes(donor) }
  proved require every donor in donors { sizes.is_in_range(sizing, donor, earlier_count) }

  claim terminates
  claim never panics except [blend.solver_went_wrong]

  spec rest = donors.without(pretended)
  spec target = donors[pretended][..earlier_count]
  spec histories = rest.map(donor => donor[..earlier_count])
  claim is_fit_to(result.weights, sizing, target, histories)
  claim result.follows_from(donors[pretended], rest, earlier_count, sizing)
  claim result.score <= result.highest_score

  var others = copy donors
  actual = others.remove(pretended)
  run(actual, others, earlier_count, sizing)
}

// After a perfect fit, a plain ratio would divide by zero, or rank the units by their rounding.
fn error_ratio(fit_error: F64, later_error: F64, rounding: F64) -> F64 {
  claim if fit_error >= 0.0 and rounding >= 0.0 and later_error.is_finite() { not result.is_nan() }

  if later_error <= rounding { 0.0 } else { later_error / max(fit_error, rounding) }
}

// This never divides by `rounding`, which grows with a unit's size. If it did, a tie between
// perfect fits would go to the smaller unit.
fn highest_ratio(fit_error: F64, later_error: F64, rounding: F64, margin: F64) -> F64 {
  if later_error + margin <= rounding { return 0.0 }
  if fit_error <= rounding { return F64.infinity() }
  (later_error + margin) / (fit_error - margin)
}

// Each of the stand-in's outcomes may be out by `doubt`.
fn later_lift(gaps: [F64], stand_in: [F64], doubt: F64) -> F64? {
  proved require doubt >= 0.0

  claim is_lift_of(result, gaps, stand_in, doubt)

  total = math.exact_sum(stand_in)
  quotient = math.exact_sum(gaps) / total
  if total > doubt * F64(stand_in.size) and quotient.is_finite() { quotient } else { none }
}

// Resizing can round a later total of zero to just above it, and make a huge lift out of nothing.
// allow(slow-guard): as for `run`
fn resizing_doubt(
  sizing: Sizing,
  donors: [[F64]],
  start: Size,
  resizings: [Resizing],
  weights: [F64],
) -> F64 {
  require weights.size == donors.size, resizings.size == donors.size
  require every donor in donors { start <= donor.size }

  proved require every donor in donors { blend.are_outcomes(donor) }
  proved require blend.are_weights(weights), every resizing in resizings { resizing.is_sound() }

  claim identical(result, doubt_of(sizing, donors, start, resizings, weights)) and result >= 0.0

  if sizing is :as_they_are { return 0.0 }
  outcome_size([], donors.map(donor => donor[start..]), resizings, weights) * error_margin
}

fn outcome_size(actual: [F64], donors: [[F64]], resizings: [Resizing], weights: [F64]) -> F64 {
  require weights.size == donors.size, resizings.size == donors.size

  proved require blend.are_outcomes(actual), every donor in donors { blend.are_outcomes(donor) }
  proved require blend.are_weights(weights), every resizing in resizings { resizing.is_sound() }

  claim identical(result, magnitude_of(actual, donors, resizings, weights))
  claim result >= lengths.largest_size(actual) and not identical(result, -0.0)

  var magnitude = lengths.peak(actual)
  for j, weight in weights {
    invariant magnitude >= lengths.largest_size(actual) and not identical(magnitude, -0.0)
    invariant identical(magnitude, magnitude_of(actual, donors[..j], resizings[..j], weights[..j]))

    // This isn't the resized donor's peak, since shifting a donor down doesn't undo its rounding.
    resizing = resizings[j]
    if weight > 0.0 {
      magnitude += weight * (resizing.factor * lengths.peak(donors[j]) + resizing.offset.abs())
    }
  }

  magnitude
}

pub spec fn is_fit_to(weights: [F64], sizing: Sizing, target: [F64], histories: [[F64]]) -> Bool {
  best_weights(sizing, target, histories) is some(best) and identical(weights, best)
}

// What `fit` makes of these outcomes, once the `histories` have been resized. It's none if `fit`
// can't take them, or doesn't return.
pub spec fn best_weights(sizing: Sizing, target: [F64], histories: [[F64]]) -> [F64]? {
  opaque

  if histories.is_empty() or max(target.size, histories.size) > Size.max_items() { return none }
  if any history in histories { history.size != target.size } { return none }
  resized = sizes.resized(sizing, target, histories)
  if blend.fit(target, resized) returns _ { blend.fit(target, resized)[..] } else { none }
}

// Every figure is what the outcomes and the weights make it.
pub spec fn Trial.follows_from(
  self,
  actual: [F64],
  donors: [[F64]],
  earlier_count: Int,
  sizing: Sizing,
) -> Bool {
  target = actual.first_items(max(earlier_count, 0))
  0 < earlier_count < actual.size
    and @covers(actual.size)
    and identical(@resizings, sizes.resizings_of(sizing, target, donors))
    and @weights.size == donors.size
    and (every donor in donors { donor.size == actual.size })
    and (every t in 0..actual.size {
      identical(@stand_in[t], blend.outcome_at(@weights, sizes.resized(sizing, target, donors), t))
        and identical(@gaps[t], actual[t] - @stand_in[t])
    })
    and lengths.are_finite(@gaps)
    and lengths.largest_size(actual) <= magnitude_of(actual, donors, @resizings, @weights)
    and identical(@fit_error, lengths.rms(@gaps[..earlier_count]))
    and @has_scores_of(
      lengths.rms(@gaps[earlier_count..]),
      magnitude_of(actual, donors, @resizings, @weights),
    )
    and is_lift_of(
      @lift,
      @gaps[earlier_count..],
      @stand_in[earlier_count..],
      doubt_of(sizing, donors, earlier_count, @resizings, @weights),
    )
}

// The gaps' total over the stand-in's, if that's surely above zero and the quotient is finite.
pub spec fn is_lift_of(given: F64?, gaps: [F64], stand_in: [F64], doubt: F64) -> Bool {
  (gap, total) = (sizes.total_of(gaps), sizes.total_of(stand_in))
  has_lift = total > 0.0 and total > doubt * F64(stand_in.size) and (gap / total).is_finite()
  if given is some(value) { has_lift and identical(value, gap / total) } else { not has_lift }
}

// How far resizing may have moved each of a stand-in's outcomes, from period `start` onward.
pub spec fn doubt_of(
  sizing: Sizing,
  donors: [[F64]],
  start: Int,
  resizings: [Resizing],
  weights: [F64],
) -> F64 {
  require weights.size == donors.size, resizings.size == donors.size
  require every donor in donors { 0 <= start <= donor.size }

  if sizing is :as_they_are { return 0.0 }
  magnitude_of([], donors.map(donor => donor[start..]), resizings, weights) * 1e-14
}

spec fn Trial.has_scores_of(self, later_error: F64, magnitude: F64) -> Bool {
  identical(@score, score_of(@fit_error, later_error, magnitude))
    and identical(@lowest_score, lowest_score_of(@fit_error, later_error, magnitude))
    and identical(@highest_score, highest_score_of(@fit_error, later_error, magnitude))
}

pub spec fn score_of(fit_error: F64, later_error: F64, magnitude: F64) -> F64 {
  if later_error <= magnitude * 1e-12 { return 0.0 }
  later_error / max(fit_error, magnitude * 1e-12)
}

pub spec fn lowest_score_of(fit_error: F64, later_error: F64, magnitude: F64) -> F64 {
  score_of(fit_error + magnitude * 1e-14, later_error - magnitude * 1e-14, magnitude)
}

pub spec fn highest_score_of(fit_error: F64, later_error: F64, magnitude: F64) -> F64 {
  most = later_error + magnitude * 1e-14
  if most <= magnitude * 1e-12 { return 0.0 }
  if fit_error <= magnitude * 1e-12 {
    F64.infinity()
  } else {
    most / (fit_error - magnitude * 1e-14)
  }
}

// The size of the outcomes that go into a unit's gaps.
pub spec fn magnitude_of(
  actual: [F64],
  donors: [[F64]],
  resizings: [Resizing],
  weights: [F64],
) -> F64 {
  require weights.size == donors.size, resizings.size == donors.size

  if weights.is_empty() { return lengths.largest_size(actual) }
  last = weights.size - 1
  others = magnitude_of(actual, donors[..last], resizings[..last], weights[..last])
  if weights[last] > 0.0 {
    others + weights[last] * sizes.reach_of(resizings[last], lengths.largest_size(donors[last]))
  } else {
    others
  }
}

proof fn gap_is_finite(actual: F64, stand_in: F64) {
  require -1e290 <= actual <= 1e290, -2e307 <= stand_in <= 2e307

  claim (actual - stand_in).is_finite()

  prove 1e290 - stand_in <= F64(1e290) - F64(-2e307)
  prove -1e290 - stand_in >= F64(-1e290) - F64(2e307)
}
