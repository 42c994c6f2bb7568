// A blend of donors: fitting its weights, and working out the history that it stands for.
import ./hull

// Returns a weight for each donor, such that their blend has the least squared error from `target`.
pub fn fit(target: [F64], donors: [[F64]]) -> List<F64> {
  require not donors.is_empty(), every donor in donors { donor.size == target.size }

  claim terminates
  claim never panics except [solver_went_wrong]
  claim result.size == donors.size and are_weights(result)

  normalize(hull.nearest_mix(target, donors))
}

// Amounts with such a total, or with a NaN, miss by more than the nearest donor alone would. That
// the solver never gives them is only tested. Any weights put in their place wouldn't be the best
// blend, and nobody would know it.
pub fn solver_went_wrong() -> never {
  panic("the solver's amounts should add up to about 0.5 to 1")
}

// Returns the blend's outcome in each period.
pub fn outcomes(weights: [F64], donors: [[F64]]) -> List<F64> {
  require weights.size == donors.size, not donors.is_empty()
  require every donor in donors { donor.size == donors[0].size }

  claim result.size == donors[0].size

  var blended = List.filled(donors[0].size, 0.0)
  for j, donor in donors {
    if weights[j] == 0.0 { continue }  // Most are, so this saves most of the work.
    for t, outcome in donor { blended[t] += weights[j] * outcome }
  }

  blended
}

// Each weight's rounding may add a few units in the last place to the sum.
pub spec fn are_weights(weights: [F64]) -> Bool {
  (every weight in weights { 0.0 <= weight <= 1.0 })
    and (weights.sum() - 1.0).abs() <= F64(weights.size) * 1e-15
}

fn normalize(amounts: [F64]) -> List<F64> {
  proved require every amount in amounts { not (amount < 0.0) }

  claim result.size == amounts.size and are_weights(result)

  total = amounts.sum()
  if not 0.25 <= total <= 2.0 { solver_went_wrong() }
  proof no_amount_is_nan(amounts)

  var weights = List<F64>()
  for i, amount in amounts {
    invariant weights.size == i
    invariant every weight in weights { 0.0 <= weight <= 1.0 }
    invariant (weights.sum() - amounts[..i].sum() / total).abs() <= F64(i) * 9e-16

    proof partial_sum_is_bounded(amounts, i)
    proof partial_sum_is_bounded(amounts, i + 1)
    prove amounts[..i + 1].sum() == amounts[..i].sum() + amount
    prove 0.0 <= amount <= total
    proof error_grows_slowly(weights.sum(), amounts[..i].sum(), amount, total, i)
    prove (weights + [amount / total]).sum() == weights.sum() + amount / total
    weights.push(amount / total)
  }

  prove amounts[..amounts.size].sum() == total
  prove total / total == 1.0
  prove (weights.sum() - 1.0).abs() <= F64(weights.size) * 9e-16
  weights
}

proof fn no_amount_is_nan(amounts: [F64]) {
  require amounts.sum() <= 2.0, every amount in amounts { not (amount < 0.0) }

  claim every amount in amounts { amount >= 0.0 }
}

proof fn partial_sum_is_bounded(amounts: [F64], count: Int) {
  require every amount in amounts { amount >= 0.0 }
  require 0 <= count <= amounts.size

  claim 0.0 <= amounts[..count].sum() <= amounts.sum()

  if amounts.size > 0 {
    partial_sum_is_bounded(amounts[..amounts.size - 1], min(count, amounts.size - 1))
  }
}

proof fn error_grows_slowly(weight_sum: F64, amount_sum: F64, amount: F64, total: F64, count: Int) {
  require 0.25 <= total <= 2.0, 0 <= count <= 1 << 48
  require 0.0 <= amount <= total, 0.0 <= amount_sum <= total, amount_sum + amount <= total
  require (weight_sum - amount_sum / total).abs() <= F64(count) * 9e-16

  claim (weight_sum + amount / total - (amount_sum + amount) / total).abs()
    <= F64(count + 1) * 9e-16

  prove 0.0 <= amount_sum / total <= 1.001
  prove 0.0 <= amount / total <= 1.001
  prove -0.3 <= weight_sum <= 1.3
  prove (amount_sum / total + amount / total - (amount_sum + amount) / total).abs() <= 6e-16
}
