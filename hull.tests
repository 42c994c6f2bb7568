import random
import ./readings { are_near }

fn weights_for(target: [F64], points: [List<F64>]) -> List<F64> {
  amounts = nearest_mix(target, points.map(point => point[..]))
  total = amounts.sum()
  expect amounts.all(amount => amount >= 0.0) and 0.3 <= total <= 1.5
  amounts.map(amount => amount / total)
}

test "a target among the points is met exactly" {
  weights = weights_for([2.0, 3.0], [[0.0, 0.0], [10.0, 0.0], [0.0, 10.0]])
  expect are_near(weights, [0.5, 0.2, 0.3], 1e-12)
}

test "a target outside the points gets the nearest edge or corner" {
  points: List<List<F64>> = [[0.0, 0.0], [10.0, 0.0], [0.0, 10.0]]
  expect are_near(weights_for([9.0, 5.0], points), [0.0, 0.7, 0.3], 1e-12)
  expect weights_for([30.0, -1.0], points) == [0.0, 1.0, 0.0]
}

test "the nearest point is dropped if two others do better" {
  weights = weights_for([0.0, 0.0], [[0.0, 2.0], [-3.0, 1.0], [9.0, 1.0]])
  expect are_near(weights, [0.0, 0.75, 0.25], 1e-12)
}

test "of two equal points, the first is used" {
  expect weights_for([1.0], [[5.0], [1.0], [1.0]]) == [0.0, 1.0, 0.0]
  expect are_near(weights_for([1.0], [[0.0], [0.0], [4.0], [4.0]]), [0.75, 0.0, 0.25, 0.0], 1e-12)
}

test "a copy of an earlier point never gets a weight" (seed: u64, count: Count) {
  var rng = random.new(seed)
  size = 1 + rng.below(8)
  rows = List.filled_by(count + 1, _ => List.filled_by(size, _ => F64(rng.below(40)) / 10.0))
  expect weights_for(rows[0], rows[1..] + rows[1..])[count..].all(weight => weight == 0.0)
}

test "the member that's dropped is the first to reach zero" {
  members = [1.0, 3.0, 1.0, 1.0].map(amount => Member { column: 0, amount })
  expect first_to_reach_zero(members, [-1.0, -1.0, -3.0, 0.0]) == (2, 0.25)
  expect first_to_reach_zero(members, [2.0, -1.0, 0.5, 0.0]) == (1, 0.75)
}

test "the unit of measure doesn't change the nearest mix" {
  unit = each(1e-300, 1e-20, 1e20, 1e280)
  weights =
    weights_for([2.0 * unit, 3.0 * unit], [[0.0, 0.0], [10.0 * unit, 0.0], [0.0, 10.0 * unit]])
  expect are_near(weights, [0.5, 0.2, 0.3], 1e-12)
}

test "a huge point doesn't spoil the fit, and can still be part of it" {
  huge = each(1e200, 1e307)
  weights = weights_for([1.0, 5.0], [[0.0, 0.0], [4.0, 0.0], [0.0, huge]])
  expect are_near([weights[0], weights[1], weights[2] * huge], [0.75, 0.25, 5.0], 1e-12)
}

// The distance is convex, so a mix is the nearest exactly when moving toward no point improves it.
// This tests that directly, and shares nothing with the search.
fn expect_nearest(target: [F64], points: [List<F64>]) {
  weights = weights_for(target, points)
  var miss = List.filled(target.size, 0.0), scale = 0.0
  for j, point in points {
    for t in 0..target.size {
      miss[t] += weights[j] * (point[t] - target[t])
      scale = max(scale, (point[t] - target[t]).abs())
    }
  }

  for point in points {
    var gain = 0.0
    for t in 0..target.size { gain += miss[t] * (miss[t] - (point[t] - target[t])) }
    expect gain <= 1e-13 * scale * scale * F64(target.size)
  }
}

type Count = Int where 1 <= it <= 24

test "no mix is nearer, on a small grid full of ties" (seed: u64, size: Count, count: Count) {
  var rng = random.new(seed)
  rows = List.filled_by(count + 1, _ => List.filled_by(size % 6 + 1, _ => F64(rng.below(4))))
  expect_nearest(rows[0], rows[1..])
}

test "no mix is nearer, among scattered points" (seed: u64, size: Count, count: Count) {
  var rng = random.new(seed)
  rows = List.filled_by(count + 1, _ => List.filled_by(size, _ => rng.normal()))
  expect_nearest(rows[0], rows[1..])
}

type Places = Int where 0 <= it <= 17

test "no mix is nearer, among points almost in a plane" (seed: u64, count: Count, digits: Places) {
  var rng = random.new(seed)
  rows = List.filled_by(count + 1, _ => {
    (level, trend) = (rng.normal(), rng.normal())
    List.filled_by(12, t => level + trend * F64(t) + rng.normal() * F64(0.1).powi(digits))
  })

  expect_nearest(rows[0], rows[1..])
}

// The condition above is on squares, so it misses an error in the last half of the digits, and one
// far point loosens it for all the rest. These tests plant a mix, and compare the distances. Only
// the planted mix sets the room for rounding, or a bad answer could widen its own.
fn expect_no_worse_than(planted: [F64], target: [F64], points: [List<F64>]) {
  (found_miss, _) = miss_and_scale(weights_for(target, points), target, points)
  (planted_miss, planted_scale) = miss_and_scale(planted, target, points)
  expect found_miss <= planted_miss + 1e-13 * planted_scale
}

// Returns how far a mix is from the target, and the size of the numbers that went into that.
fn miss_and_scale(weights: [F64], target: [F64], points: [List<F64>]) -> (F64, F64) {
  var miss = 0.0, scale = 0.0
  for t, value in mix(weights, points) {
    miss = miss.hypot(value - target[t])
    scale = scale.hypot(target[t])
    for j, point in points { scale = scale.hypot(weights[j] * point[t]) }
  }

  (miss, scale)
}

fn mix(weights: [F64], points: [List<F64>]) -> List<F64> {
  var mixed = List.filled(points[0].size, 0.0)
  for j, point in points {
    for t, value in point { mixed[t] += weights[j] * value }
  }

  mixed
}

// Returns weights whose sizes differ by up to this many digits.
fn random_weights(edit rng: random.Rng, count: Size, digits: Places) -> List<F64> {
  amounts = List.filled_by(count, _ => (rng.float() + 0.1) * F64(0.1).powi(rng.below(digits + 1)))
  amounts.map(amount => amount / amounts.sum())
}

test "a planted mix is matched, however small its parts" (seed: u64, count: Count, digits: Places) {
  var rng = random.new(seed)
  points = List.filled_by(count, _ => List.filled_by(12, _ => rng.normal()))
  planted = random_weights(edit rng, count, digits)
  expect_no_worse_than(planted, mix(planted, points), points)
}

test "a planted mix is matched, among points almost in a plane" (seed: u64, count: Count) {
  var rng = random.new(seed)
  noise = F64(0.1).powi(rng.below(18))
  points = List.filled_by(count, _ => {
    (level, trend) = (rng.normal(), rng.normal())
    List.filled_by(12, t => level + trend * F64(t) + rng.normal() * noise)
  })

  planted = random_weights(edit rng, count, 0)
  expect_no_worse_than(planted, mix(planted, points), points)
}

test "a planted mix is matched, beside points that are far away" (seed: u64, count: Count) {
  var rng = random.new(seed)
  far = List.filled_by(3, _ => {
    size = F64(10.0).powi(rng.below(200))
    List.filled_by(12, _ => rng.normal() * size)
  })

  points = far + List.filled_by(count, _ => List.filled_by(12, _ => rng.normal()))
  planted = List.filled(far.size, 0.0) + random_weights(edit rng, count, 0)
  expect_no_worse_than(planted, mix(planted, points), points)
}

fn expect_more_is_no_worse(target: [F64], points: [List<F64>], more: [List<F64>]) {
  expect_no_worse_than(weights_for(target, points) + more.map(_ => 0.0), target, points + more)
}

// Returns points of up to 10^`digits` in size. Each all but cancels the one before it, and the last
// leaves a little of `wanted`, so that they can make it only in enormous amounts.
fn cancelling_points(edit rng: random.Rng, wanted: [F64], digits: Size) -> List<List<F64>> {
  var points = List<List<F64>>(), direction = copy wanted
  for _ in 0..rng.below(wanted.size) {
    next = wanted.map(_ => rng.normal())
    (size, part) = (F64(10.0).powi(rng.below(digits + 1)), F64(0.1).powi(rng.below(15)))
    points.push(List.filled_by(wanted.size, t => size * (part * direction[t] - next[t])))
    direction = next
  }

  size = F64(10.0).powi(rng.below(digits + 1))
  points + [direction.map(value => value * size)]
}

test "more points never make the mix worse, even if they cancel each other" (seed: u64) {
  var rng = random.new(seed)
  for _ in 0..50 {
    target = List.filled(1 + rng.below(6), 0.0)
    near = List.filled_by(1 + rng.below(4), _ => target.map(_ => rng.normal()))
    miss = mix(weights_for(target, near), near)
    expect_more_is_no_worse(target, near, cancelling_points(edit rng, miss.map(it => -it), 40))
  }
}

test "farther points never make the mix worse, whatever their sizes" (seed: u64, count: Count) {
  var rng = random.new(seed)
  size = 1 + rng.below(6)
  rows = List.filled_by(count + 2, _ => {
    scale = F64(10.0).powi(rng.below(580) - 290)
    List.filled_by(size, _ => rng.normal() * scale)
  })

  target = rows[0]
  points = rows[1..].sorted_by(point => lengths.length(vectors.difference(point, target)))
  for at in 1..points.size { expect_more_is_no_worse(target, points[..at], points[at..]) }
}

// No point is below the floor in the last dimension, so no mix beats one that's on it and right
// above the target. The points that are off the floor are often nearer, and have to be dropped.
test "a planted mix is matched, when the target is out of reach" (seed: u64, count: Count) {
  var rng = random.new(seed)
  floor = F64(0.1).powi(rng.below(12))
  on_floor = List.filled_by(count, _ => List.filled_by(8, _ => rng.normal()) + [floor])
  weights = random_weights(edit rng, count, 0)
  target = mix(weights, on_floor)[..8] + [0.0]
  above = List.filled_by(20, _ => {
    target[..8].map(value => value + rng.normal() * 0.2) + [floor + rng.float() * 0.1]
  })

  expect_no_worse_than(List.filled(above.size, 0.0) + weights, target, above + on_floor)
}

test "a mix of a hundred points is found, among as many that aren't in it" {
  var rng = random.new(1)
  points = List.filled_by(200, _ => List.filled_by(240, _ => rng.normal()))
  planted = List.filled(100, 0.0) + random_weights(edit rng, 100, 0)
  expect are_near(weights_for(mix(planted, points), points), planted, 1e-12)
}

// A fit panics if the total is outside 0.25 to 2, so this asks for room to spare.
test "the amounts have a usable total, at any size" (seed: u64, count: Count) {
  var rng = random.new(seed)
  size = 1 + rng.below(6)
  noise = F64(0.1).powi(rng.below(19))
  unit = [5e-324, 1e-310, 1.0, 1e270][rng.below(4)]
  digits = rng.below(19)
  rows = List.filled_by(count + 1, _ => {
    scale = unit * F64(10.0).powi(rng.below(digits + 1))
    List.filled_by(size, _ => scale * (F64(rng.below(3) - 1) + noise * F64(rng.below(3) - 1)))
  })

  expect 0.3 <= nearest_mix(rows[0], rows[1..].map(row => row[..])).sum() <= 1.5
}
