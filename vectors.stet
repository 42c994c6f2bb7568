// Arithmetic on two lists of numbers, item by item.

pub fn difference(a: [F64], b: [F64]) -> List<F64> {
  require a.size == b.size

  claim result.size == a.size
  claim every i in 0..a.size { identical(result[i], a[i] - b[i]) }

  List.filled_by(a.size, i => a[i] - b[i])
}

pub simd fn subtract_multiple(edit values: [F64], factor: F64, other: [F64]) {
  require values.size == other.size

  for i in 0..values.size { values[i] -= factor * other[i] }
}
