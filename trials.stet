// One unit set against its stand-in. The real change and each placebo go through the same steps.
part proofs/trials

import math
import ./blend
import ./drift
import ./lengths
import ./sizes { Resizing, Sizing }

// An error below this fraction of the outcomes that went into it is taken to be rounding.
const rounding_level = 1e-12

// How far rounding may have moved a larger error, as a fraction of the same outcomes.
const error_margin = 1e-14

// A placebo's later error above this fraction of them can count against the treated unit even if it
// might be drift, so that no drift, however large, hides a real gap.
const max_excused_gap = 1e-6

// `stand_in` and `gaps` cover every period, and `fit_error` only those before the change. `score`
// is how many times larger the error is after the change than before it. But for rounding, it
// might have been anything from `lowest_score` to `highest_score`.
pub data Trial {
  resizings: List<Resizing>,
  weights: List<F64>,
  stand_in: List<F64>,
  gaps: List<F64>,
  fit_error: F64,
  score: F64,
  lowest_score: F64,
  highest_score: F64,
  lift: F64?,
}

// What rounding may have done to a trial. `size` is that of the outcomes that go into its gaps.
// `drift` is how far rounding in the weights may have moved the stand-in's later outcomes, and
// `doubt` is how far rounding of any kind may have moved their mean.
pub data Rounding { size: F64, drift: F64, doubt: F64 }

pub fn Trial.covers(self, period_count: Size) -> Bool {
  @stand_in.size == period_count and @gaps.size == period_count
}

// Resizes the donors, fits a blend to the first `earlier_count` periods, and projects it through
// the rest.
// allow(slow-guard): checking the donors' sizes costs far less than fitting them
pub fn run(actual: [F64], donors: [[F64]], earlier_count: Size, sizing: Sizing) -> Trial {
  require 0 < earlier_count < actual.size
  require not donors.is_empty(), every donor in donors { donor.size == actual.size }

  proved require blend.are_outcomes(actual), every donor in donors { blend.are_outcomes(donor) }
  proved require sizes.is_in_range(sizing, actual, earlier_count)
  proved require every donor in donors { sizes.is_in_range(sizing, donor, earlier_count) }

  claim terminates
  claim never panics except [blend.solver_went_wrong]
  claim result.weights.size == donors.size and result.covers(actual.size)
  claim result.resizings.size == donors.size and blend.are_weights(result.weights)
  claim is_fit_to(
    result.weights,
    sizing,
    actual[..earlier_count],
    donors.map(donor => donor[..earlier_count]),
  )

  claim result.follows_from(actual, donors, earlier_count, sizing)

  // This also rules out a NaN, which would lose every comparison, and so would rank first.
  claim result.lowest_score <= result.score <= result.highest_score

  target = actual[..earlier_count]
  resizings = sizes.resizings(sizing, target, donors)
  prove every j, resizing in resizings {
    resizing.is_sound()
      and (sizing is :as_they_are or blend.are_outcomes(sizes.applied(resizing, donors[j])))
  } by {
    sizes.stays_in_range(sizing, actual, donors[j], earlier_count)
  }

  (weights, stand_in) = if sizing is :as_they_are {
    fit_and_project(target, donors)  // This saves a copy of every donor.
  } else {
    resized = sizes.resize(resizings, donors)
    prove identical(resized.map(donor => donor[..]), sizes.resized(sizing, target, donors))
    fit_and_project(target, resized.map(donor => donor[..]))
  }

  proof sizes.needs_no_later_outcome(sizing, target, donors)
  gaps = lengths.difference(actual, stand_in)
  prove every t, gap in gaps { gap.is_finite() } by { gap_is_finite(actual[t], stand_in[t]) }

  fit_error = lengths.root_mean_square(gaps[..earlier_count])
  later_error = lengths.root_mean_square(gaps[earlier_count..])
  proof lengths.rms_is_bounded(gaps[..earlier_count])
  proof lengths.rms_is_bounded(gaps[earlier_count..])
  rounding = measure_rounding(actual, donors, earlier_count, resizings, weights, fit_error)
  proof scores_are_in_order(fit_error, later_error, rounding)
  lift = later_lift(gaps[earlier_count..], stand_in[earlier_count..], rounding.doubt)
  Trial {
    resizings,
    weights,
    stand_in,
    gaps,
    fit_error,
    score: score(fit_error, later_error, rounding),
    lowest_score: lowest_score(fit_error, later_error, rounding),
    highest_score: highest_score(fit_error, later_error, rounding),
    lift,
  }
}

// Returns the weights, and the stand-in's outcome in every period.
// allow(slow-guard): as for `run`
fn fit_and_project(target: [F64], donors: [[F64]]) -> (List<F64>, List<F64>) {
  require not donors.is_empty(), target.size <= donors[0].size
  require every donor in donors { donor.size == donors[0].size }

  proved require every donor in donors { blend.are_outcomes(donor) }

  claim result.0.size == donors.size and blend.are_weights(result.0)
  claim blend.fit(target, donors.map(donor => donor[..target.size])) returns _
    and identical(result.0, blend.fit(target, donors.map(donor => donor[..target.size])))
  claim result.1.size == donors[0].size
  claim every t, value in result.1 {
    identical(value, blend.outcome_at(result.0, donors, t)) and -2e307 <= value <= 2e307
  }

  weights = blend.fit(target, donors.map(donor => donor[..target.size]))
  stand_in = blend.outcomes(weights, donors)
  (weights, stand_in)
}

// Pretends that the change was made to one donor, and builds its stand-in from the others.
// allow(slow-guard): as for `run`
pub fn run_placebo(donors: [[F64]], pretended: Size, earlier_count: Size, sizing: Sizing) -> Trial {
  require pretended < donors.size, donors.size >= 2, 0 < earlier_count < donors[pretended].size
  require every donor in donors { donor.size == donors[pretended].size }

  proved require every donor in donors { blend.are_outcomes(donor) }
  proved require every donor in donors { sizes.is_in_range(sizing, donor, earlier_count) }

  claim terminates
  claim never panics except [blend.solver_went_wrong]

  spec rest = donors.without(pretended)
  spec target = donors[pretended][..earlier_count]
  spec histories = rest.map(donor => donor[..earlier_count])
  claim is_fit_to(result.weights, sizing, target, histories)
  claim result.follows_from(donors[pretended], rest, earlier_count, sizing)
  claim result.score <= result.highest_score

  var others = copy donors
  actual = others.remove(pretended)
  run(actual, others, earlier_count, sizing)
}

// After a perfect fit, a plain ratio would divide by zero, or rank the units by their rounding.
fn score(fit_error: F64, later_error: F64, rounding: Rounding) -> F64 {
  claim identical(result, score_of(fit_error, later_error, rounding))

  threshold = rounding.size * rounding_level
  if later_error <= threshold or later_error <= rounding.drift { return 0.0 }
  later_error / max(fit_error, threshold)
}

fn lowest_score(fit_error: F64, later_error: F64, rounding: Rounding) -> F64 {
  claim identical(result, lowest_score_of(fit_error, later_error, rounding))

  margin = rounding.size * error_margin
  score(fit_error + margin, later_error - margin - rounding.drift, rounding)
}

// This never divides by the threshold, which grows with a unit's size. If it did, a tie between
// perfect fits would go to the smaller unit.
fn highest_score(fit_error: F64, later_error: F64, rounding: Rounding) -> F64 {
  claim identical(result, highest_score_of(fit_error, later_error, rounding))

  (threshold, margin) = (rounding.size * rounding_level, rounding.size * error_margin)
  most = later_error + margin
  is_drift = most <= rounding.drift and most <= rounding.size * max_excused_gap
  if most <= threshold or is_drift { return 0.0 }
  if fit_error <= threshold { return F64.infinity() }
  (most + rounding.drift) / (fit_error - margin)
}

// The stand-in's mean may be out by `doubt`. Dividing by a total that's only rounding would make a
// huge lift out of nothing.
fn later_lift(gaps: [F64], stand_in: [F64], doubt: F64) -> F64? {
  proved require doubt >= 0.0

  claim is_lift_of(result, gaps, stand_in, doubt)

  (gap, total) = (math.exact_sum(gaps), math.exact_sum(stand_in))
  limit = doubt * F64(stand_in.size)
  if not (total > limit and (gap / total).is_finite()) { return none }
  if gap.abs() <= limit { 0.0 } else { gap / total }
}

fn measure_rounding(
  actual: [F64],
  donors: [[F64]],
  start: Size,
  resizings: [Resizing],
  weights: [F64],
  fit_error: F64,
) -> Rounding {
  require not donors.is_empty(), weights.size == donors.size, resizings.size == donors.size
  require start < actual.size

  proved require every donor in donors { donor.size == actual.size }
  proved require blend.are_outcomes(actual), every donor in donors { blend.are_outcomes(donor) }
  proved require blend.are_weights(weights), every resizing in resizings { resizing.is_sound() }

  claim identical(result, rounding_of(actual, donors, start, resizings, weights, fit_error))
  claim result.size >= lengths.largest_size(actual) and not identical(result.size, -0.0)
  claim result.drift >= 0.0 and result.doubt >= 0.0

  earlier_size =
    outcome_size(actual[..start], donors.map(donor => donor[..start]), resizings, weights)
  later_size = outcome_size([], donors.map(donor => donor[start..]), resizings, weights)
  later_drift = drift.of_stand_in(donors, start, resizings, weights, earlier_size, fit_error)

  // A later outcome may be what's left of numbers as large as the earlier ones, as after an offset.
  Rounding {
    size: outcome_size(actual, donors, resizings, weights),
    drift: later_drift,
    doubt: (earlier_size + later_size) * error_margin + later_drift,
  }
}

fn outcome_size(actual: [F64], donors: [[F64]], resizings: [Resizing], weights: [F64]) -> F64 {
  require weights.size == donors.size, resizings.size == donors.size

  proved require blend.are_outcomes(actual), every donor in donors { blend.are_outcomes(donor) }
  proved require blend.are_weights(weights), every resizing in resizings { resizing.is_sound() }

  claim identical(result, magnitude_of(actual, donors, resizings, weights))
  claim result >= lengths.largest_size(actual) and not identical(result, -0.0)

  var magnitude = lengths.peak(actual)
  for j, weight in weights {
    invariant magnitude >= lengths.largest_size(actual) and not identical(magnitude, -0.0)
    invariant identical(magnitude, magnitude_of(actual, donors[..j], resizings[..j], weights[..j]))

    // This isn't the resized donor's peak, since shifting a donor down doesn't undo its rounding.
    resizing = resizings[j]
    if weight > 0.0 {
      magnitude += weight * (resizing.factor * lengths.peak(donors[j]) + resizing.offset.abs())
    }
  }

  magnitude
}

pub spec fn is_fit_to(weights: [F64], sizing: Sizing, target: [F64], histories: [[F64]]) -> Bool {
  best_weights(sizing, target, histories) is some(best) and identical(weights, best)
}

// What `fit` makes of these outcomes, once the `histories` have been resized. It's none if `fit`
// can't take them, or doesn't return.
pub spec fn best_weights(sizing: Sizing, target: [F64], histories: [[F64]]) -> [F64]? {
  opaque

  if histories.is_empty() or max(target.size, histories.size) > Size.max_items() { return none }
  if any history in histories { history.size != target.size } { return none }
  resized = sizes.resized(sizing, target, histories)
  if blend.fit(target, resized) returns _ { blend.fit(target, resized)[..] } else { none }
}

// Every figure is what the outcomes and the weights make it.
pub spec fn Trial.follows_from(
  self,
  actual: [F64],
  donors: [[F64]],
  earlier_count: Int,
  sizing: Sizing,
) -> Bool {
  target = actual.first_items(max(earlier_count, 0))
  0 < earlier_count < actual.size
    and @covers(actual.size)
    and identical(@resizings, sizes.resizings_of(sizing, target, donors))
    and @weights.size == donors.size
    and (every donor in donors { donor.size == actual.size })
    and (every t in 0..actual.size {
      identical(@stand_in[t], blend.outcome_at(@weights, sizes.resized(sizing, target, donors), t))
        and identical(@gaps[t], actual[t] - @stand_in[t])
    })
    and lengths.are_finite(@gaps)
    and @has_figures_of(
      actual,
      earlier_count,
      rounding_of(actual, donors, earlier_count, @resizings, @weights, @fit_error),
    )
}

// The gaps' total over the stand-in's, if that's surely above zero and the quotient is finite. It's
// 0 if the gaps' total might be.
pub spec fn is_lift_of(given: F64?, gaps: [F64], stand_in: [F64], doubt: F64) -> Bool {
  (gap, total) = (sizes.total_of(gaps), sizes.total_of(stand_in))
  has_lift = total > 0.0 and total > doubt * F64(stand_in.size) and (gap / total).is_finite()
  lift = if gap.abs() <= doubt * F64(stand_in.size) { 0.0 } else { gap / total }
  if given is some(value) { has_lift and identical(value, lift) } else { not has_lift }
}

// The later periods are those from `start` onward.
pub spec fn rounding_of(
  actual: [F64],
  donors: [[F64]],
  start: Int,
  resizings: [Resizing],
  weights: [F64],
  fit_error: F64,
) -> Rounding {
  require weights.size == donors.size, resizings.size == donors.size
  require 0 <= start <= actual.size, every donor in donors { donor.size == actual.size }

  earlier = magnitude_of(actual[..start], donors.map(donor => donor[..start]), resizings, weights)
  later = magnitude_of([], donors.map(donor => donor[start..]), resizings, weights)
  later_drift = drift_of(donors, start, resizings, weights, earlier, fit_error)
  Rounding {
    size: magnitude_of(actual, donors, resizings, weights),
    drift: later_drift,
    doubt: (earlier + later) * 1e-14 + later_drift,
  }
}

// What `of_stand_in` makes of these. That it's the right amount is only tested.
spec fn drift_of(
  donors: [[F64]],
  start: Int,
  resizings: [Resizing],
  weights: [F64],
  size: F64,
  fit_error: F64,
) -> F64 {
  opaque

  can_take = 0 < donors.size <= Size.max_items()
    and weights.size == donors.size
    and resizings.size == donors.size
    and 0 <= start < donors[0].size <= Size.max_items()
    and every donor in donors { donor.size == donors[0].size }
  if can_take {
    drift.of_stand_in(donors, start, resizings, weights, size, fit_error)
  } else {
    0.0
  }
}

spec fn Trial.has_figures_of(self, actual: [F64], start: Int, rounding: Rounding) -> Bool {
  require 0 <= start <= @gaps.size, @stand_in.size == @gaps.size

  later_error = lengths.rms(@gaps[start..])
  lengths.largest_size(actual) <= rounding.size
    and identical(@score, score_of(@fit_error, later_error, rounding))
    and identical(@lowest_score, lowest_score_of(@fit_error, later_error, rounding))
    and identical(@highest_score, highest_score_of(@fit_error, later_error, rounding))
    and is_lift_of(@lift, @gaps[start..], @stand_in[start..], rounding.doubt)
}

pub spec fn score_of(fit_error: F64, later_error: F64, rounding: Rounding) -> F64 {
  if later_error <= rounding.size * 1e-12 or later_error <= rounding.drift { return 0.0 }
  later_error / max(fit_error, rounding.size * 1e-12)
}

pub spec fn lowest_score_of(fit_error: F64, later_error: F64, rounding: Rounding) -> F64 {
  least = later_error - rounding.size * 1e-14 - rounding.drift
  score_of(fit_error + rounding.size * 1e-14, least, rounding)
}

pub spec fn highest_score_of(fit_error: F64, later_error: F64, rounding: Rounding) -> F64 {
  most = later_error + rounding.size * 1e-14
  if most <= rounding.size * 1e-12 { return 0.0 }
  if most <= rounding.drift and most <= rounding.size * 1e-6 { return 0.0 }
  if fit_error <= rounding.size * 1e-12 { return F64.infinity() }
  (most + rounding.drift) / (fit_error - rounding.size * 1e-14)
}

// The size of the outcomes that go into a unit's gaps.
pub spec fn magnitude_of(
  actual: [F64],
  donors: [[F64]],
  resizings: [Resizing],
  weights: [F64],
) -> F64 {
  require weights.size == donors.size, resizings.size == donors.size

  if weights.is_empty() { return lengths.largest_size(actual) }
  last = weights.size - 1
  others = magnitude_of(actual, donors[..last], resizings[..last], weights[..last])
  if weights[last] > 0.0 {
    others + weights[last] * sizes.reach_of(resizings[last], lengths.largest_size(donors[last]))
  } else {
    others
  }
}

proof fn gap_is_finite(actual: F64, stand_in: F64) {
  require -1e290 <= actual <= 1e290, -2e307 <= stand_in <= 2e307

  claim (actual - stand_in).is_finite()

  prove 1e290 - stand_in <= F64(1e290) - F64(-2e307)
  prove -1e290 - stand_in >= F64(-1e290) - F64(2e307)
}
