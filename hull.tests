import random

fn weights_for(target: [F64], points: [List<F64>]) -> List<F64> {
  amounts = nearest_mix(target, points.map(point => point[..]))
  expect amounts.all(amount => amount >= 0.0)
  total = amounts.sum()
  amounts.map(amount => amount / total)
}

fn are_near(a: [F64], b: [F64]) -> Bool {
  a.size == b.size and every i in 0..a.size { (a[i] - b[i]).abs() <= 1e-12 }
}

test "a target among the points is met exactly" {
  weights = weights_for([2.0, 3.0], [[0.0, 0.0], [10.0, 0.0], [0.0, 10.0]])
  expect are_near(weights, [0.5, 0.2, 0.3])
}

test "a target outside the points gets the nearest edge or corner" {
  points: List<List<F64>> = [[0.0, 0.0], [10.0, 0.0], [0.0, 10.0]]
  expect are_near(weights_for([9.0, 5.0], points), [0.0, 0.7, 0.3])
  expect weights_for([30.0, -1.0], points) == [0.0, 1.0, 0.0]
}

test "the nearest point is dropped if two others do better" {
  weights = weights_for([0.0, 0.0], [[0.0, 2.0], [-3.0, 1.0], [9.0, 1.0]])
  expect are_near(weights, [0.0, 0.75, 0.25])
}

test "of two equal points, the first is used" {
  expect weights_for([1.0], [[5.0], [1.0], [1.0]]) == [0.0, 1.0, 0.0]
  expect are_near(weights_for([1.0], [[0.0], [0.0], [4.0], [4.0]]), [0.75, 0.0, 0.25, 0.0])
}

test "the unit of measure doesn't matter" {
  unit = each(1e-300, 1e-20, 1e20, 1e280)
  weights =
    weights_for([2.0 * unit, 3.0 * unit], [[0.0, 0.0], [10.0 * unit, 0.0], [0.0, 10.0 * unit]])
  expect are_near(weights, [0.5, 0.2, 0.3])
}

test "a huge point doesn't spoil the fit, and can still be part of it" {
  weights = weights_for([1.0, 5.0], [[0.0, 0.0], [4.0, 0.0], [0.0, 1e200]])
  expect are_near([weights[0], weights[1], weights[2] * 1e200], [0.75, 0.25, 5.0])
}

// The distance is convex, so a mix is the nearest exactly when moving toward no point improves it.
// This tests that directly, and shares nothing with the search.
fn expect_nearest(target: [F64], points: [List<F64>]) {
  weights = weights_for(target, points)
  var miss = List.filled(target.size, 0.0), scale = 0.0
  for j, point in points {
    for t in 0..target.size {
      miss[t] += weights[j] * (point[t] - target[t])
      scale = max(scale, (point[t] - target[t]).abs())
    }
  }

  for point in points {
    var gain = 0.0
    for t in 0..target.size { gain += miss[t] * (miss[t] - (point[t] - target[t])) }
    expect gain <= 1e-13 * scale * scale * F64(target.size)
  }
}

type Count = Int where 1 <= it <= 24

test "no mix is nearer, on a small grid full of ties" (seed: u64, size: Count, count: Count) {
  var rng = random.new(seed)
  rows = List.filled_by(count + 1, _ => List.filled_by(size % 6 + 1, _ => F64(rng.below(4))))
  expect_nearest(rows[0], rows[1..])
}

test "no mix is nearer, among scattered points" (seed: u64, size: Count, count: Count) {
  var rng = random.new(seed)
  rows = List.filled_by(count + 1, _ => List.filled_by(size, _ => rng.normal()))
  expect_nearest(rows[0], rows[1..])
}

type Digits = Int where 0 <= it <= 17

test "no mix is nearer, among points almost in a plane" (seed: u64, count: Count, digits: Digits) {
  var rng = random.new(seed)
  rows = List.filled_by(count + 1, _ => {
    (level, trend) = (rng.normal(), rng.normal())
    List.filled_by(12, t => level + trend * F64(t) + rng.normal() * F64(0.1).powi(digits))
  })

  expect_nearest(rows[0], rows[1..])
}
