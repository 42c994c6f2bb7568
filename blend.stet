// A blend of donors: fitting its weights, and working out the history that it stands for.
part proofs/blend

import ./hull

// Returns a weight for each donor, such that their blend has the least squared error from `target`.
pub fn fit(target: [F64], donors: [[F64]]) -> List<F64> {
  require not donors.is_empty(), every donor in donors { donor.size == target.size }

  claim terminates
  claim never panics except [solver_went_wrong]
  claim result.size == donors.size and are_weights(result)

  normalize(hull.nearest_mix(target, donors))
}

// Amounts with such a total, or with a NaN, miss by more than the nearest donor alone would. That
// the solver never gives them is only tested. Any weights put in their place wouldn't be the best
// blend, and nobody would know it.
pub fn solver_went_wrong() -> never {
  panic("the solver's amounts should add up to about 0.5 to 1")
}

// Returns the blend's outcome in each period.
pub fn outcomes(weights: [F64], donors: [[F64]]) -> List<F64> {
  require weights.size == donors.size, not donors.is_empty()
  require every donor in donors { donor.size == donors[0].size }

  proved require are_weights(weights), every donor in donors { are_outcomes(donor) }

  claim result.size == donors[0].size
  claim every t, value in result {
    identical(value, outcome_at(weights, donors, t)) and -2e307 <= value <= 2e307
  }

  var blended = List.filled(donors[0].size, 0.0)
  for j, donor in donors {
    invariant every t, value in blended {
      identical(value, outcome_at(weights[..j], donors[..j], t)) and is_total(value)
    }

    prove every t, value in blended {
      is_total(value + weights[j] * donor[t])
        and identical(
          value + weights[j] * donor[t],
          outcome_at(weights[..j + 1], donors[..j + 1], t),
        )
        and (weights[j] != 0.0 or identical(value + weights[j] * donor[t], value))
    } by {
      total_stays_finite(value, weights[j], donor[t])
    }

    if weights[j] == 0.0 { continue }  // Most are, so this saves most of the work.
    add_multiple(edit blended, weights[j], donor)
  }

  blended
}

fn add_multiple(edit totals: [F64], weight: F64, donor: [F64]) {
  require totals.size == donor.size

  claim every t, total in totals { identical(total, (old totals)[t] + weight * donor[t]) }

  for t, outcome in donor { totals[t] += weight * outcome }
}

// The sum of each donor's outcome in period `t` times its weight.
pub spec fn outcome_at(weights: [F64], donors: [[F64]], t: Int) -> F64 {
  require weights.size == donors.size, every donor in donors { 0 <= t < donor.size }

  if weights.is_empty() { return 0.0 }
  last = weights.size - 1
  outcome_at(weights[..last], donors[..last], t) + weights[last] * donors[last][t]
}

pub spec fn are_outcomes(values: [F64]) -> Bool {
  every value in values { -1e290 <= value <= 1e290 }
}

// Each weight's rounding may add a few units in the last place to the sum.
pub spec fn are_weights(weights: [F64]) -> Bool {
  (every weight in weights { 0.0 <= weight <= 1.0 })
    and (weights.sum() - 1.0).abs() <= F64(weights.size) * 1e-15
}

fn normalize(amounts: [F64]) -> List<F64> {
  proved require every amount in amounts { not (amount < 0.0) }

  claim result.size == amounts.size and are_weights(result)

  total = amounts.sum()
  if not 0.25 <= total <= 2.0 { solver_went_wrong() }
  proof no_amount_is_nan(amounts)

  var weights = List<F64>()
  for i, amount in amounts {
    invariant weights.size == i
    invariant every weight in weights { 0.0 <= weight <= 1.0 }
    invariant (weights.sum() - amounts[..i].sum() / total).abs() <= F64(i) * 9e-16

    proof partial_sum_is_bounded(amounts, i)
    proof partial_sum_is_bounded(amounts, i + 1)
    prove amounts[..i + 1].sum() == amounts[..i].sum() + amount
    prove 0.0 <= amount <= total
    proof error_grows_slowly(weights.sum(), amounts[..i].sum(), amount, total, i)
    prove (weights + [amount / total]).sum() == weights.sum() + amount / total
    weights.push(amount / total)
  }

  prove amounts[..amounts.size].sum() == total
  prove total / total == 1.0
  prove (weights.sum() - 1.0).abs() <= F64(weights.size) * 9e-16
  weights
}
