// Distances between lists of numbers, for numbers of any size.
import math

pub fn difference(a: [F64], b: [F64]) -> List<F64> {
  require a.size == b.size

  claim result.size == a.size

  List.filled_by(a.size, i => a[i] - b[i])
}

// Returns the largest absolute value, or 0 if there are no values.
pub fn peak(values: [F64]) -> F64 {
  claim result >= 0.0

  var largest = 0.0
  for value in values {
    if value.abs() > largest { largest = value.abs() }
  }

  largest
}

pub fn length(values: [F64]) -> F64 {
  claim not (result < 0.0)

  root_of_squares(values, 1.0)
}

pub fn root_mean_square(values: [F64]) -> F64 {
  require not values.is_empty()

  root_of_squares(values, F64(values.size))
}

// The values are scaled first, since their squares would overflow above 1e154 and vanish below
// 1e-162.
fn root_of_squares(values: [F64], divisor: F64) -> F64 {
  scale = peak(values)
  if scale == 0.0 { return 0.0 }
  scale * (math.sum_of(values, value => (value / scale) * (value / scale)) / divisor).sqrt()
}

expect length([]) == 0.0
expect length([3.0, -4.0]) == 5.0
expect (length([3e200, -4e200]) / 5e200).is_near(1.0, 1e-15)
expect (length([3e-200, -4e-200]) / 5e-200).is_near(1.0, 1e-15)
expect root_mean_square([2.0, -2.0, 2.0]) == 2.0
expect root_mean_square([0.0, 6.0, 0.0, 0.0]) == 3.0
