// Finds the mix of some points that comes nearest to a target.
//
// Write p[j] for a point minus the target. The mix's weights w minimize |Σ w[j] p[j]|, and are
// nonnegative with a sum of one. For any s > 0, they're in proportion to the nonnegative u that
// minimize |Σ u[j] (p[j], s) - (0, s)|, which has no rule about its sum. Lawson and Hanson's active
// set method solves that in finitely many steps, with no step size or iteration limit to tune.
import math
import ./lengths
import ./qr
import ./vectors

// The columns and the goal have length 1, so a residual this short is only rounding error.
const min_residual = 1e-16

// So is a slope that's below this fraction of the residual. A steeper column is far enough from the
// members to be added. With a lower limit, every column might be chosen in turn only to be refused.
const min_relative_slope = qr.min_independence

// How far rounding may move a mix, for each unit of its columns' amounts.
const rounding_per_amount = 1e-15

// Returns an amount of each point, in proportion to its weight in the nearest mix. The amounts add
// up to between a half and one, apart from rounding. An exact tie between points goes to the first.
pub fn nearest_mix(target: [F64], points: [[F64]]) -> List<F64> {
  require not points.is_empty(), every point in points { point.size == target.size }

  claim terminates
  claim result.size == points.size
  claim every amount in result { not (amount < 0.0) }

  offsets = points.map(point => vectors.difference(point, target))
  distances = offsets.map(offset => lengths.length(offset))
  nearest = distances.find_min_by(distance => distance) else never
  var amounts = List.filled(points.size, 0.0)
  if distances[nearest] == 0.0 {
    amounts[nearest] = 1.0
    return amounts
  }

  var columns = List<List<F64>>()
  for j, offset in take offsets {
    invariant every column in columns { not (column[target.size] < 0.0) }

    columns.push(to_column(offset, target.size, distances[j], distances[nearest]))
  }

  goal = List.filled(target.size, 0.0) + [1.0]
  for member in nonnegative_least_squares(columns, goal) {
    // The last entry is s over the column's old length, so this undoes the scaling.
    amounts[member.column] = member.amount * columns[member.column][target.size]
  }

  amounts
}

// With the nearest distance as s, and each column scaled to length 1, the search is the same in any
// unit of measure, and a point that's far away can't drown out the others.
fn to_column(take offset: List<F64>, size: Size, distance: F64, nearest: F64) -> List<F64> {
  require offset.size == size

  proved require not (nearest < 0.0)

  claim result.size == size + 1 and not (result[size] < 0.0)

  offset.push(nearest)
  length = distance.hypot(nearest).abs()  // The prover doesn't know that it's never negative.
  for edit value in offset { value /= length }

  // The point's weight would underflow, and the others' would still count on it. A column of zeros
  // is never chosen.
  if offset[size] < F64.smallest_normal() { offset.fill(0.0) }
  offset
}

// A column that's in use.
type Member { column: Size, amount: F64 }

// `factors` has the members' columns, in the same order.
type Search { members: List<Member>, factors: qr.Factors, residual: List<F64> }

fn nonnegative_least_squares(columns: [List<F64>], goal: [F64]) -> List<Member> {
  require every column in columns { column.size == goal.size }

  claim terminates
  claim every member in result { member.column < columns.size }
  claim every member in result { member.amount > 0.0 }

  var search = Search { members: [], factors: qr.Factors.new(goal.size), residual: copy goal }
  var was_tried = List.filled(columns.size, false), untried_count = columns.size

  // A loop's measure has to be an integer, and a length's bits are in the same order as the length.
  var shortest = lengths.length(goal), shortest_bits = shortest.bits()

  // In exact arithmetic every step shortens the residual. Rounding could make the steps go around
  // in a circle, so a column gets only one try until the residual is shorter than it has ever been.
  while shortest > min_residual and untried_count > 0 {
    decreases (shortest_bits, untried_count)

    // The count never stops the search while there's a column left to try.
    invariant untried_count == was_tried.count(is_tried => not is_tried)

    column = search.steepest(columns, was_tried, shortest * min_relative_slope) else break
    was_tried[column] = true
    untried_count -= 1
    var next = copy search
    if not next.factors.add_column(columns[column]) { continue }
    next.members.push(Member { column, amount: 0.0 })
    next.settle(goal)

    // Columns that nearly cancel can take amounts so large that rounding loses more than they gain.
    if next.worst_miss() > search.worst_miss() + rounding_per_amount { continue }
    search = next

    length = lengths.length(search.residual)
    length_bits = length.bits()
    if length_bits < shortest_bits {
      (shortest, shortest_bits) = (length, length_bits)
      was_tried.fill(false)
      untried_count = columns.size
    }
  }

  take search.members
}

// Returns how far the mix may really be from the goal, since the residual leaves out its rounding.
fn Search.worst_miss(self) -> F64 {
  lengths.length(@residual) + @members.sum(member => member.amount) * rounding_per_amount
}

// Returns the untried column that shortens the residual fastest, if its slope is over `min_slope`.
simd fn Search.steepest(self, columns: [List<F64>], was_tried: [Bool], min_slope: F64) -> Size? {
  require was_tried.size == columns.size, every column in columns { column.size == @residual.size }

  claim if result is some(column) { column < columns.size and not was_tried[column] }

  var best: Size? = none, best_slope = min_slope
  for j, column in columns {
    if was_tried[j] { continue }
    slope = math.dot(column, @residual)
    if slope > best_slope { (best, best_slope) = (j, slope) }
  }

  best
}

// Moves the amounts toward the members' best fit, and drops each member whose amount reaches zero
// on the way, until the best fit of those that remain has only positive amounts.
fn Search.settle(edit self, goal: [F64]) {
  require @factors.height == goal.size, @factors.width() == @members.size

  claim @factors.height == goal.size and @factors.width() == @members.size
  claim @residual.size == goal.size
  claim every member in @members { member.amount > 0.0 }
  claim every member in @members { (old @members).any(before => before.column == member.column) }

  loop {
    decreases @members.size

    best = @factors.solve(goal)
    if first_to_reach_zero(@members, best.amounts) is some((position, part_of_way)) {
      for i, edit member in @members {
        member.amount += part_of_way * (best.amounts[i] - member.amount)
      }

      _ = @members.remove(position)
      @factors.remove_column(position)
    } else {
      for i, edit member in @members { member.amount = best.amounts[i] }
      @residual = best.residual
      return
    }
  }
}

// Returns the member that reaches zero first on the way to `wanted`, and how far along that is.
fn first_to_reach_zero(members: [Member], wanted: [F64]) -> (Size, F64)? {
  require wanted.size == members.size

  claim if result is some((position, _)) { position < members.size }
  claim (result is none) == every amount in wanted { amount > 0.0 }

  var first: (Size, F64)? = none
  for i, member in members {
    if wanted[i] > 0.0 { continue }
    part_of_way = if member.amount > 0.0 {
      member.amount / (member.amount - wanted[i])
    } else {
      0.0
    }

    if first is some((_, least)) and least <= part_of_way { continue }
    first = (i, part_of_way)
  }

  first
}
