// What rounding may have done to a trial's gaps. README.md gives these limits in a user's words.
import ./blend
import ./drift
import ./lengths
import ./sizes { Resizing }

// Both of these are fractions of the outcomes' size.
const threshold_fraction = 1e-12
const margin_fraction = 1e-14

pub data Rounding {
  outcome_size: F64,  // The size of the outcomes that go into the gaps.
  drift: F64,  // How far rounding in the weights may have moved the stand-in's later outcomes.
  lift_margin: F64,  // How far rounding of any kind may have moved their mean.
}

// An error up to this is taken to be rounding.
pub fn Rounding.threshold(self) -> F64 { @outcome_size * threshold_fraction }

// How far rounding may have moved a larger error.
pub fn Rounding.margin(self) -> F64 { @outcome_size * margin_fraction }

pub fn measure_rounding(
  actual: [F64],
  donors: [[F64]],
  earlier_count: Size,
  resizings: [Resizing],
  weights: [F64],
  fit_error: F64,
) -> Rounding {
  require not donors.is_empty(), weights.size == donors.size, resizings.size == donors.size
  require earlier_count < actual.size

  proved require every donor in donors { donor.size == actual.size }
  proved require blend.are_outcomes(actual), every donor in donors { blend.are_outcomes(donor) }
  proved require blend.are_weights(weights), every resizing in resizings { resizing.is_sound() }

  claim identical(result, rounding_of(actual, donors, earlier_count, resizings, weights, fit_error))
  claim result.outcome_size >= lengths.largest_size(actual)
    and not identical(result.outcome_size, -0.0)
  claim result.drift >= 0.0 and result.lift_margin >= 0.0

  earlier_size = outcome_size(
    actual[..earlier_count],
    donors.map(donor => donor[..earlier_count]),
    resizings,
    weights,
  )
  later_drift =
    drift.of_stand_in(donors, earlier_count, resizings, weights, earlier_size, fit_error)

  // This has no outcomes for the unit, since its later ones don't go into the stand-in's total.
  // With them, a huge effect would make that total pass for rounding, and lose its own lift.
  later_size = outcome_size([], donors.map(donor => donor[earlier_count..]), resizings, weights)

  // A later outcome may be what's left of numbers as large as the earlier ones, as after an offset.
  Rounding {
    outcome_size: outcome_size(actual, donors, resizings, weights),
    drift: later_drift,
    lift_margin: (earlier_size + later_size) * margin_fraction + later_drift,
  }
}

// Returns the unit's largest outcome, plus the weighted sum of the donors' reaches.
fn outcome_size(actual: [F64], donors: [[F64]], resizings: [Resizing], weights: [F64]) -> F64 {
  require weights.size == donors.size, resizings.size == donors.size

  proved require blend.are_outcomes(actual), every donor in donors { blend.are_outcomes(donor) }
  proved require blend.are_weights(weights), every resizing in resizings { resizing.is_sound() }

  claim identical(result, outcome_size_of(actual, donors, resizings, weights))
  claim result >= lengths.largest_size(actual) and not identical(result, -0.0)

  var total = lengths.peak(actual)
  for j, weight in weights {
    invariant total >= lengths.largest_size(actual) and not identical(total, -0.0)
    invariant identical(total, outcome_size_of(actual, donors[..j], resizings[..j], weights[..j]))

    if weight > 0.0 { total += weight * resizings[j].reach(donors[j]) }
  }

  total
}

pub spec fn rounding_of(
  actual: [F64],
  donors: [[F64]],
  earlier_count: Int,
  resizings: [Resizing],
  weights: [F64],
  fit_error: F64,
) -> Rounding {
  require weights.size == donors.size, resizings.size == donors.size
  require 0 <= earlier_count <= actual.size, every donor in donors { donor.size == actual.size }

  earlier = outcome_size_of(
    actual[..earlier_count],
    donors.map(donor => donor[..earlier_count]),
    resizings,
    weights,
  )
  later = outcome_size_of([], donors.map(donor => donor[earlier_count..]), resizings, weights)
  later_drift = drift_of(donors, earlier_count, resizings, weights, earlier, fit_error)
  Rounding {
    outcome_size: outcome_size_of(actual, donors, resizings, weights),
    drift: later_drift,
    lift_margin: (earlier + later) * 1e-14 + later_drift,
  }
}

// What `of_stand_in` makes of these. That it's the right amount is only tested.
spec fn drift_of(
  donors: [[F64]],
  earlier_count: Int,
  resizings: [Resizing],
  weights: [F64],
  earlier_size: F64,
  fit_error: F64,
) -> F64 {
  opaque

  can_take = 0 < donors.size <= Size.max_items()
    and weights.size == donors.size
    and resizings.size == donors.size
    and 0 <= earlier_count < donors[0].size <= Size.max_items()
    and every donor in donors { donor.size == donors[0].size }
  if can_take {
    drift.of_stand_in(donors, earlier_count, resizings, weights, earlier_size, fit_error)
  } else {
    0.0
  }
}

pub spec fn outcome_size_of(
  actual: [F64],
  donors: [[F64]],
  resizings: [Resizing],
  weights: [F64],
) -> F64 {
  require weights.size == donors.size, resizings.size == donors.size

  if weights.is_empty() { return lengths.largest_size(actual) }
  last = weights.size - 1
  others = outcome_size_of(actual, donors[..last], resizings[..last], weights[..last])
  if weights[last] > 0.0 {
    others + weights[last] * sizes.reach_of(resizings[last], lengths.largest_size(donors[last]))
  } else {
    others
  }
}
