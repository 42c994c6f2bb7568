// The lengths of lists of numbers, for numbers of any size.
part proofs/lengths

import math

// Returns the largest absolute value, or 0 if there are no values.
pub fn peak(values: [F64]) -> F64 {
  claim result >= 0.0
  claim if are_finite(values) { identical(result, largest_size(values)) }

  var largest = 0.0
  for value in values {
    if value.abs() > largest { largest = value.abs() }
  }

  largest
}

// Here and in `root_mean_square`, the values are scaled first, since their squares would overflow
// above 1e154 and vanish below 1e-162.
pub fn length(values: [F64]) -> F64 {
  claim not (result < 0.0)

  scale = peak(values)
  if scale == 0.0 { return 0.0 }
  scale * math.sum_of(values, value => (value / scale) * (value / scale)).sqrt()
}

pub fn root_mean_square(values: [F64]) -> F64 {
  require not values.is_empty()

  claim if are_finite(values) { identical(result, rms(values)) }

  scale = peak(values)
  if scale == 0.0 { return 0.0 }

  // The prover can follow a sum that's taken in order, which `math.sum_of`'s isn't.
  var squares = 0.0
  for at, value in values {
    invariant identical(squares, sum_of_squares(values[..at], scale))

    ratio = value.abs() / scale
    squares += ratio * ratio
  }

  scale * (squares / F64(values.size)).sqrt()
}

pub spec fn are_finite(values: [F64]) -> Bool {
  every value in values { value.is_finite() }
}

pub spec fn largest_size(values: [F64]) -> F64 {
  claim if are_finite(values) {
    0.0 <= result and result.is_finite() and every value in values { value.abs() <= result }
  }

  claim if are_finite(values) {
    result == 0.0 or any value in values { value.abs() == result }
  }

  last = values.last() else return 0.0
  max(largest_size(values[..values.size - 1]), last.abs())
}

// The root mean square, worked out in units of the largest value.
pub spec fn rms(values: [F64]) -> F64 {
  unit = largest_size(values)
  if unit == 0.0 {
    0.0
  } else {
    unit * (sum_of_squares(values, unit) / F64(values.size)).sqrt()
  }
}

spec fn sum_of_squares(values: [F64], unit: F64) -> F64 {
  values.sum(value => (value.abs() / unit) * (value.abs() / unit))
}

// The square of `root` is the mean of the squares, to within 1e-8 of the largest square.
pub spec fn is_near_mean_square(root: F64, values: [F64]) -> Bool {
  mean_square = values.sum(value => value * value) / F64(values.size)
  unit = largest_size(values)
  ((root * root - mean_square) / (unit * unit)).abs() <= 1e-8
}

expect length([]) == 0.0
expect length([3.0, -4.0]) == 5.0
expect (length([3e200, -4e200]) / 5e200).is_near(1.0, 1e-15)
expect (length([3e-200, -4e-200]) / 5e-200).is_near(1.0, 1e-15)
expect root_mean_square([2.0, -2.0, 2.0]) == 2.0
expect root_mean_square([0.0, 6.0, 0.0, 0.0]) == 3.0
expect root_mean_square([0.0, -6e290, 0.0, 0.0]) == 3e290
expect root_mean_square([0.0, 6e-300, 0.0, 0.0]) == 3e-300
