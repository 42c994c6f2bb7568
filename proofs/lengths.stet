// Why `rms` can be trusted, in spite of its scaling and its rounding.
part of lengths

// No value is lost, however large or small: `rms` is at least what any one of them alone makes it.
pub proof fn rms_is_bounded(values: [F64]) {
  require are_finite(values), 1 <= values.size <= 1 << 48

  claim 0.0 <= rms(values) <= largest_size(values)
  claim every value in values { value.abs() * (1.0 / F64(values.size)).sqrt() <= rms(values) }

  spec unit = largest_size(values)
  if unit > 0.0 {
    squares_are_bounded(values, unit)
    spec mean = sum_of_squares(values, unit) / F64(values.size)
    prove 1.0 / F64(values.size) <= mean <= 1.0
    spec least = 1.0 / F64(values.size)
    roots_keep_order(least, mean)
    products_keep_order(unit, unit, mean.sqrt(), 1.0)
    prove every value in values { value.abs() * least.sqrt() <= unit * mean.sqrt() } by {
      products_keep_order(value.abs(), unit, least.sqrt(), mean.sqrt())
    }
  }
}

// `rms` agrees with the textbook's formula, where the sizes let that be worked out directly.
pub proof fn rms_is_accurate(values: [F64]) {
  require are_finite(values), 1 <= values.size <= 1_000_000, 1e-20 <= largest_size(values) <= 1e20

  claim is_near_mean_square(rms(values), values)

  spec unit = largest_size(values)
  squares_are_bounded(values, unit)
  squares_are_accurate(values, unit)
  root_is_accurate(
    sum_of_squares(values, unit),
    values.sum(value => value * value),
    unit,
    F64(values.size),
  )
}

proof fn root_is_accurate(scaled: F64, plain: F64, unit: F64, count: F64) {
  require 1e-20 <= unit <= 1e20, 1.0 <= scaled <= count <= 1e6, 0.0 <= plain <= 1e47
  require (scaled - plain / (unit * unit)).abs() <= count * 2e-9

  spec root = unit * (scaled / count).sqrt()
  claim ((root * root - plain / count) / (unit * unit)).abs() <= 1e-8

  prove 9e-7 <= scaled / count <= 1.0
  prove (root * root / (unit * unit) - scaled / count).abs() <= 1e-14
  prove (scaled / count - plain / (unit * unit) / count).abs() <= 3e-9
  prove (plain / count / (unit * unit) - plain / (unit * unit) / count).abs() <= 1e-9
}

proof fn squares_are_accurate(values: [F64], unit: F64) {
  require 1e-20 <= unit <= 1e20, values.size <= 1_000_000
  require every value in values { value.abs() <= unit }

  spec plain = values.sum(value => value * value)
  claim 0.0 <= plain <= 1e47
  claim (sum_of_squares(values, unit) - plain / (unit * unit)).abs() <= F64(values.size) * 2e-9

  if values.last() is some(last) {
    spec rest = values[..values.size - 1]
    squares_are_accurate(rest, unit)
    squares_are_bounded(rest, unit)
    one_more_square(
      sum_of_squares(rest, unit),
      rest.sum(value => value * value),
      last,
      unit,
      rest.size,
    )
  }
}

proof fn one_more_square(scaled: F64, plain: F64, value: F64, unit: F64, count: Int) {
  require 1e-20 <= unit <= 1e20, value.abs() <= unit, 0 <= count <= 1_000_000
  require 0.0 <= scaled <= 1e6, 0.0 <= plain <= 1e47
  require (scaled - plain / (unit * unit)).abs() <= F64(count) * 2e-9

  spec square = (value.abs() / unit) * (value.abs() / unit)
  claim 0.0 <= plain + value * value <= 1e47
  claim (scaled + square - (plain + value * value) / (unit * unit)).abs() <= F64(count + 1) * 2e-9

  prove 0.0 <= value.abs() / unit <= 1.0
  prove 0.0 <= square <= 1.0
  prove 0.0 <= value * value <= 1.1e40
  prove 0.0 <= plain / (unit * unit) <= 1.1e6
  prove plain <= 2e46
  prove 0.0 <= value * value / (unit * unit) <= 1.1
  prove (
    plain / (unit * unit) + value * value / (unit * unit) - (plain + value * value) / (unit * unit)
  ).abs() <= 1e-9
  prove (square - value * value / (unit * unit)).abs() <= 2e-15
}

proof fn roots_keep_order(low: F64, high: F64) {
  require 0.0 <= low <= high

  claim low.sqrt() <= high.sqrt()
}

proof fn products_keep_order(size: F64, larger: F64, part: F64, larger_part: F64) {
  require 0.0 <= size <= larger, larger.is_finite(), 0.0 <= part <= larger_part <= 1.0

  claim 0.0 <= size * part <= larger * larger_part <= larger

  prove size * part <= larger * part
  prove larger * part <= larger * larger_part
  prove larger * larger_part <= larger * 1.0
}

proof fn squares_are_bounded(values: [F64], unit: F64) {
  require unit > 0.0, unit.is_finite(), values.size <= 1 << 48
  require every value in values { value.abs() <= unit }

  claim 0.0 <= sum_of_squares(values, unit) <= F64(values.size)
  claim if any value in values { value.abs() == unit } { sum_of_squares(values, unit) >= 1.0 }

  if values.last() is some(last) {
    squares_are_bounded(values[..values.size - 1], unit)
    prove unit / unit == 1.0
    prove 0.0 <= last.abs() / unit <= 1.0
    prove F64(values.size - 1) + 1.0 == F64(values.size)
  }
}
