// Lemmas about the rounding in a blend's weights and outcomes.
part of blend

proof fn no_amount_is_nan(amounts: [F64]) {
  require amounts.sum() <= 2.0, every amount in amounts { not (amount < 0.0) }

  claim every amount in amounts { amount >= 0.0 }
}

proof fn partial_sum_is_bounded(amounts: [F64], count: Int) {
  require every amount in amounts { amount >= 0.0 }
  require 0 <= count <= amounts.size

  claim 0.0 <= amounts[..count].sum() <= amounts.sum()

  if amounts.size > 0 {
    partial_sum_is_bounded(amounts[..amounts.size - 1], min(count, amounts.size - 1))
  }
}

proof fn error_grows_slowly(weight_sum: F64, amount_sum: F64, amount: F64, total: F64, count: Int) {
  require 0.25 <= total <= 2.0, 0 <= count <= 1 << 48
  require 0.0 <= amount <= total, 0.0 <= amount_sum <= total, amount_sum + amount <= total
  require (weight_sum - amount_sum / total).abs() <= F64(count) * 9e-16

  claim (weight_sum + amount / total - (amount_sum + amount) / total).abs()
    <= F64(count + 1) * 9e-16

  prove 0.0 <= amount_sum / total <= 1.001
  prove 0.0 <= amount / total <= 1.001
  prove -0.3 <= weight_sum <= 1.3
  prove (amount_sum / total + amount / total - (amount_sum + amount) / total).abs() <= 6e-16
}

// Any number of outcomes can be added up, since one more is lost in the rounding of a total this
// large.
proof fn total_stays_finite(total: F64, weight: F64, outcome: F64) {
  require is_total(total), 0.0 <= weight <= 1.0, -1e290 <= outcome <= 1e290

  claim is_total(total + weight * outcome)
  claim if weight == 0.0 { identical(total + weight * outcome, total) }

  spec part = weight * outcome
  prove -1e290 <= part <= 1e290
  sums_keep_order(total, 2e307, part, 1e290)
}

pub proof fn sums_keep_order(a: F64, above_a: F64, b: F64, above_b: F64) {
  require a.is_finite(), above_a.is_finite(), b.is_finite(), above_b.is_finite()
  require a <= above_a, b <= above_b

  claim a + b <= above_a + above_b

  prove a + b <= above_a + b
}

spec fn is_total(value: F64) -> Bool { -2e307 <= value <= 2e307 and not identical(value, -0.0) }

pub proof fn outcome_uses_one_period(weights: [F64], a: [[F64]], b: [[F64]], t: Int) {
  require a.size == weights.size, b.size == weights.size, t >= 0
  require every j in 0..weights.size {
    t < a[j].size and t < b[j].size and identical(a[j][t], b[j][t])
  }

  claim identical(outcome_at(weights, a, t), outcome_at(weights, b, t))

  if weights.size > 0 {
    spec last = weights.size - 1
    outcome_uses_one_period(weights[..last], a[..last], b[..last], t)
  }
}
