import random
import ./readings { are_near }

fn factors_of(height: Size, columns: [List<F64>]) -> Factors {
  var factors = Factors.new(height)
  for column in columns { expect factors.add_column(column) }
  factors
}

test "solving finds the closest mix of the columns, and what's left over" {
  solution = factors_of(3, [[1.0, 0.0, 0.0], [0.6, 0.8, 0.0]]).solve([4.0, 4.0, 7.0])
  expect are_near(solution.amounts, [1.0, 5.0], 1e-10)
  expect are_near(solution.residual, [0.0, 0.0, 7.0], 1e-10)
}

test "a column that the others can make is refused" {
  var factors = factors_of(3, [[1.0, 0.0, 0.0], [0.6, 0.8, 0.0]])
  before = copy factors
  expect not factors.add_column([0.0, 1.0, 0.0])
  expect factors == before
}

test "removing a column is the same as never having added it" (seed: u64) {
  var rng = random.new(seed)
  var columns = List.filled_by(5, _ => List.filled_by(9, _ => rng.normal() / 3.0))
  target = List.filled_by(9, _ => rng.normal())
  var factors = factors_of(9, columns)
  while not columns.is_empty() {
    position = rng.below(columns.size)
    factors.remove_column(position)
    _ = columns.remove(position)
    updated = factors.solve(target)
    fresh = factors_of(9, columns).solve(target)
    expect are_near(updated.amounts, fresh.amounts, 1e-10)
      and are_near(updated.residual, fresh.residual, 1e-10)
  }
}
