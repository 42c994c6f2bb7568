// What rounding may have done to a trial's gaps. README.md gives these limits in a user's words.
import ./blend
import ./drift
import ./lengths
import ./sizes { Resizing }

// An error below this fraction of the outcomes that went into it is taken to be rounding.
pub const rounding_level = 1e-12

// How far rounding may have moved a larger error, as a fraction of the same outcomes.
pub const error_margin = 1e-14

// What rounding may have done to a trial. `size` is that of the outcomes that go into its gaps.
// `drift` is how far rounding in the weights may have moved the stand-in's later outcomes, and
// `doubt` is how far rounding of any kind may have moved their mean.
pub data Rounding { size: F64, drift: F64, doubt: F64 }

pub fn measure_rounding(
  actual: [F64],
  donors: [[F64]],
  start: Size,
  resizings: [Resizing],
  weights: [F64],
  fit_error: F64,
) -> Rounding {
  require not donors.is_empty(), weights.size == donors.size, resizings.size == donors.size
  require start < actual.size

  proved require every donor in donors { donor.size == actual.size }
  proved require blend.are_outcomes(actual), every donor in donors { blend.are_outcomes(donor) }
  proved require blend.are_weights(weights), every resizing in resizings { resizing.is_sound() }

  claim identical(result, rounding_of(actual, donors, start, resizings, weights, fit_error))
  claim result.size >= lengths.largest_size(actual) and not identical(result.size, -0.0)
  claim result.drift >= 0.0 and result.doubt >= 0.0

  earlier_size =
    outcome_size(actual[..start], donors.map(donor => donor[..start]), resizings, weights)
  later_size = outcome_size([], donors.map(donor => donor[start..]), resizings, weights)
  later_drift = drift.of_stand_in(donors, start, resizings, weights, earlier_size, fit_error)

  // A later outcome may be what's left of numbers as large as the earlier ones, as after an offset.
  Rounding {
    size: outcome_size(actual, donors, resizings, weights),
    drift: later_drift,
    doubt: (earlier_size + later_size) * error_margin + later_drift,
  }
}

fn outcome_size(actual: [F64], donors: [[F64]], resizings: [Resizing], weights: [F64]) -> F64 {
  require weights.size == donors.size, resizings.size == donors.size

  proved require blend.are_outcomes(actual), every donor in donors { blend.are_outcomes(donor) }
  proved require blend.are_weights(weights), every resizing in resizings { resizing.is_sound() }

  claim identical(result, magnitude_of(actual, donors, resizings, weights))
  claim result >= lengths.largest_size(actual) and not identical(result, -0.0)

  var magnitude = lengths.peak(actual)
  for j, weight in weights {
    invariant magnitude >= lengths.largest_size(actual) and not identical(magnitude, -0.0)
    invariant identical(magnitude, magnitude_of(actual, donors[..j], resizings[..j], weights[..j]))

    // This isn't the resized donor's peak, since shifting a donor down doesn't undo its rounding.
    resizing = resizings[j]
    if weight > 0.0 {
      magnitude += weight * (resizing.factor * lengths.peak(donors[j]) + resizing.offset.abs())
    }
  }

  magnitude
}

// The later periods are those from `start` onward.
pub spec fn rounding_of(
  actual: [F64],
  donors: [[F64]],
  start: Int,
  resizings: [Resizing],
  weights: [F64],
  fit_error: F64,
) -> Rounding {
  require weights.size == donors.size, resizings.size == donors.size
  require 0 <= start <= actual.size, every donor in donors { donor.size == actual.size }

  earlier = magnitude_of(actual[..start], donors.map(donor => donor[..start]), resizings, weights)
  later = magnitude_of([], donors.map(donor => donor[start..]), resizings, weights)
  later_drift = drift_of(donors, start, resizings, weights, earlier, fit_error)
  Rounding {
    size: magnitude_of(actual, donors, resizings, weights),
    drift: later_drift,
    doubt: (earlier + later) * 1e-14 + later_drift,
  }
}

// What `of_stand_in` makes of these. That it's the right amount is only tested.
spec fn drift_of(
  donors: [[F64]],
  start: Int,
  resizings: [Resizing],
  weights: [F64],
  size: F64,
  fit_error: F64,
) -> F64 {
  opaque

  can_take = 0 < donors.size <= Size.max_items()
    and weights.size == donors.size
    and resizings.size == donors.size
    and 0 <= start < donors[0].size <= Size.max_items()
    and every donor in donors { donor.size == donors[0].size }
  if can_take {
    drift.of_stand_in(donors, start, resizings, weights, size, fit_error)
  } else {
    0.0
  }
}

// The size of the outcomes that go into a unit's gaps.
pub spec fn magnitude_of(
  actual: [F64],
  donors: [[F64]],
  resizings: [Resizing],
  weights: [F64],
) -> F64 {
  require weights.size == donors.size, resizings.size == donors.size

  if weights.is_empty() { return lengths.largest_size(actual) }
  last = weights.size - 1
  others = magnitude_of(actual, donors[..last], resizings[..last], weights[..last])
  if weights[last] > 0.0 {
    others + weights[last] * sizes.reach_of(resizings[last], lengths.largest_size(donors[last]))
  } else {
    others
  }
}
