// How far rounding in a blend's weights can move its stand-in after the change.
//
// A fit only pins the weights down as far as the earlier outcomes tell one blend from another. If
// two donors are nearly alike before the change, or one grows sharply after it, then moving weight
// between them can be lost in the earlier outcomes' rounding, and yet be plain in the later ones.
//
// So this takes each way to move weight between the blend's donors, and makes them independent by
// Gram and Schmidt's method. It then sees how far rounding could have gone along each one.
import math
import ./lengths
import ./sizes { Resizing }
import ./vectors

// How far rounding may have moved the earlier outcomes, as a fraction of their size. That's about
// ten times the most that generated studies have needed.
const noise = 1e-15

// If moving a whole weight changes the earlier outcomes by less than this, the blends on the way
// are all equally good. None of them is the true one, so choosing one isn't drift.
const min_separation = 1e-14

// What moving some weight between donors does to the stand-in. A plain move goes from the heaviest
// donor to one other, and any move is a sum of multiples of those.
type Move {
  // The change in the earlier outcomes. This list's length is the root mean square of that change,
  // as a fraction of the outcomes' size.
  earlier: List<F64>,

  // The multiple of each plain move that's in this one. Each brings its own rounding, so this
  // list's length says how much rounding there is in `earlier`, however much of that has canceled.
  weights: List<F64>,

  // The change in the later outcomes, in the unit's own units.
  later: List<F64>,
}

// Returns the drift, as a root mean square over the later periods. `earlier_size` is the outcomes'
// size before the change.
// allow(slow-guard): checking the donors' sizes costs far less than fitting them
pub fn of_stand_in(
  donors: [[F64]],
  earlier_count: Size,
  resizings: [Resizing],
  weights: [F64],
  earlier_size: F64,
  fit_error: F64,
) -> F64 {
  require not donors.is_empty(), weights.size == donors.size, resizings.size == donors.size
  require earlier_count < donors[0].size, every donor in donors { donor.size == donors[0].size }

  claim never panics
  claim terminates
  claim result >= 0.0

  if earlier_size == 0.0 { return 0.0 }
  heaviest = weights.find_max_by(weight => weight) else never
  base = resizings[heaviest].apply(donors[heaviest])

  var moves = List<Move>()
  for j, weight in weights {
    invariant have_sizes(moves, earlier_count, base.size - earlier_count)

    if weight == 0.0 or j == heaviest { continue }
    change = vectors.difference(resizings[j].apply(donors[j]), base)
    reach = max(earlier_size, resizings[j].reach(donors[j][..earlier_count]))
    plain = plain_move(change, earlier_count, earlier_size, reach, moves.size)
    if take plain.independent_of(moves) is some(move) { moves.push(move) }
  }

  drift = lengths.length(moves.map(move => move.drift(fit_error / earlier_size)))

  // If that overflowed, nothing can be told from rounding.
  if drift.is_nan() { F64.infinity() } else { drift }
}

// `change` is what moving a whole weight to a donor would do in each period, and `position` is how
// many moves were kept before this one.
//
// A huge donor's rounding is as large as its `reach`. So only `earlier_size / reach` of a weight is
// moved, which gives every plain move the same rounding. That's why `later` is multiplied by it.
// `earlier` is too, but it's then divided by `earlier_size`, which cancels.
fn plain_move(
  change: [F64],
  earlier_count: Size,
  earlier_size: F64,
  reach: F64,
  position: Size,
) -> Move {
  require earlier_count <= change.size

  claim result.has_sizes(earlier_count, position + 1, change.size - earlier_count)

  Move {
    earlier: change[..earlier_count].map(value => value / reach / F64(earlier_count).sqrt()),
    weights: List.filled_by(position + 1, i => if i == position { 1.0 } else { 0.0 }),
    later: change[earlier_count..].map(value => value * (earlier_size / reach)),
  }
}

// Returns what's left of this move once the `others` are taken out, scaled so that `earlier` has
// length 1. It's none if what's left is only rounding.
fn Move.independent_of(take self, others: [Move]) -> Move? {
  proved require have_sizes(others, @earlier.size, @later.size), @weights.size == others.size + 1

  claim if result is some(move) {
    move.has_sizes(old @earlier.size, others.size + 1, old @later.size)
  }

  for other in others { @take_out(other) }

  length = math.dot(@earlier, @earlier).sqrt()
  if length <= min_separation * lengths.length(@weights) { return none }
  @scale(1.0 / length)
  self
}

// Returns how far rounding could have taken the later outcomes along this move. `miss` is the fit
// error, as a fraction of the outcomes' size.
fn Move.drift(self, miss: F64) -> F64 {
  require not @later.is_empty()

  // Rounding shifts the outcomes. After an imperfect fit it also tilts the donors toward the miss.
  step = noise * (1.0 + miss * lengths.length(@weights))
  step * lengths.root_mean_square(@later)
}

// Takes out the part of this move whose earlier outcomes are along `other`'s, which have length 1.
fn Move.take_out(edit self, other: Move) {
  require @earlier.size == other.earlier.size, @later.size == other.later.size
  require @weights.size >= other.weights.size

  claim @has_sizes(old @earlier.size, old @weights.size, old @later.size)

  along = math.dot(@earlier, other.earlier)
  vectors.subtract_multiple(edit @earlier, along, other.earlier)
  vectors.subtract_multiple(edit @weights[..other.weights.size], along, other.weights)
  vectors.subtract_multiple(edit @later, along, other.later)
}

fn Move.scale(edit self, factor: F64) {
  claim @has_sizes(old @earlier.size, old @weights.size, old @later.size)

  for edit value in @earlier { value *= factor }
  for edit value in @weights { value *= factor }
  for edit value in @later { value *= factor }
}

spec fn Move.has_sizes(self, earlier_count: Int, weight_count: Int, later_count: Int) -> Bool {
  @earlier.size == earlier_count and @weights.size == weight_count and @later.size == later_count
}

// Each move is made of its own plain move and those before it.
spec fn have_sizes(moves: [Move], earlier_count: Int, later_count: Int) -> Bool {
  every i, move in moves { move.has_sizes(earlier_count, i + 1, later_count) }
}
