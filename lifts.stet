// The later gaps as a fraction of the stand-in's later outcomes.
import math
import ./sizes

// The stand-in's mean may be out by `lift_margin`. Dividing by a total that's only rounding would
// make a huge lift out of nothing.
pub fn lift(gaps: [F64], stand_in: [F64], lift_margin: F64) -> F64? {
  proved require lift_margin >= 0.0

  claim is_lift_of(result, gaps, stand_in, lift_margin)

  (gap, total) = (math.exact_sum(gaps), math.exact_sum(stand_in))
  limit = lift_margin * F64(stand_in.size)
  if not (total > limit and (gap / total).is_finite()) { return none }
  if gap.abs() <= limit { 0.0 } else { gap / total }
}

// The gaps' total over the stand-in's, if that's surely above zero and the quotient is finite. It's
// 0 if the gaps' total might be.
pub spec fn is_lift_of(given: F64?, gaps: [F64], stand_in: [F64], lift_margin: F64) -> Bool {
  (gap, total) = (sizes.total_of(gaps), sizes.total_of(stand_in))
  has_lift = total > 0.0 and total > lift_margin * F64(stand_in.size) and (gap / total).is_finite()
  lift = if gap.abs() <= lift_margin * F64(stand_in.size) { 0.0 } else { gap / total }
  if given is some(value) { has_lift and identical(value, lift) } else { not has_lift }
}
