// How far rounding in a blend's weights can move its stand-in after the change.
//
// A fit only pins the weights down as far as the earlier outcomes tell one blend from another. If
// two donors are nearly alike before the change, or one grows sharply after it, then moving weight
// between them can be lost in the earlier outcomes' rounding, and yet be plain in the later ones.
//
// So this takes each way to move weight between the blend's donors, and makes them independent by
// Gram and Schmidt's method. It then sees how far rounding could have gone along each one.
import math
import ./lengths
import ./sizes { Resizing }
import ./vectors

// How far rounding may have moved the earlier outcomes, as a fraction of their size. That's about
// ten times the most that generated studies have needed.
const noise = 1e-15

// If moving a whole weight changes the earlier outcomes by less than this, the blends on the way
// are all equally good. None of them is the true one, so choosing one isn't drift.
const min_separation = 1e-14

// What moving some weight between donors does to the stand-in's `earlier` outcomes, to the
// `weights`, and to its `later` outcomes. The length of `earlier` is the root mean square of that
// change, as a fraction of the outcomes' size. `later` is in the unit's own units.
type Move { earlier: List<F64>, weights: List<F64>, later: List<F64> }

// Returns the drift, as a root mean square over the later periods. `size` is that of the earlier
// outcomes.
// allow(slow-guard): checking the donors' sizes costs far less than fitting them
pub fn of_stand_in(
  donors: [[F64]],
  earlier_count: Size,
  resizings: [Resizing],
  weights: [F64],
  size: F64,
  fit_error: F64,
) -> F64 {
  require not donors.is_empty(), weights.size == donors.size, resizings.size == donors.size
  require earlier_count < donors[0].size, every donor in donors { donor.size == donors[0].size }

  claim never panics
  claim terminates
  claim result >= 0.0

  if size == 0.0 { return 0.0 }
  heaviest = weights.find_max_by(weight => weight) else never
  base = resizings[heaviest].apply(donors[heaviest])

  var moves = List<Move>(), drifts = List<F64>()
  for j, weight in weights {
    invariant every i, move in moves {
      move.has_sizes(earlier_count, i + 1, base.size - earlier_count)
    }

    if weight == 0.0 or j == heaviest { continue }

    // A huge donor's rounding is as large as the donor, so it's measured by its own size.
    resizing = resizings[j]
    reach = max(size, resizing.reach(donors[j][..earlier_count]))
    change = vectors.difference(resizing.apply(donors[j]), base)
    var move = Move {
      earlier: change[..earlier_count].map(value => value / reach / F64(earlier_count).sqrt()),
      weights: List.filled_by(moves.size + 1, i => if i == moves.size { 1.0 } else { 0.0 }),
      later: change[earlier_count..].map(value => value * (size / reach)),
    }

    for other in moves {
      invariant move.has_sizes(earlier_count, moves.size + 1, base.size - earlier_count)

      move.take_out(other)
    }

    length = math.dot(move.earlier, move.earlier).sqrt()
    if length <= min_separation * lengths.length(move.weights) { continue }
    move.scale(1.0 / length)

    // Rounding shifts the outcomes. After an imperfect fit it also tilts the donors toward the
    // miss.
    step = noise * (1.0 + fit_error / size * lengths.length(move.weights))
    drifts.push(step * lengths.root_mean_square(move.later))
    moves.push(move)
  }

  // If that overflowed, nothing can be told from rounding.
  drift = lengths.length(drifts)
  if drift.is_nan() { F64.infinity() } else { drift }
}

// Takes out the part of this move whose earlier outcomes are along `other`'s, which have length 1.
fn Move.take_out(edit self, other: Move) {
  require @earlier.size == other.earlier.size, @later.size == other.later.size
  require @weights.size >= other.weights.size

  claim @has_sizes(old @earlier.size, old @weights.size, old @later.size)

  along = math.dot(@earlier, other.earlier)
  vectors.subtract_multiple(edit @earlier, along, other.earlier)
  vectors.subtract_multiple(edit @weights[..other.weights.size], along, other.weights)
  vectors.subtract_multiple(edit @later, along, other.later)
}

fn Move.scale(edit self, factor: F64) {
  claim @has_sizes(old @earlier.size, old @weights.size, old @later.size)

  for edit value in @earlier { value *= factor }
  for edit value in @weights { value *= factor }
  for edit value in @later { value *= factor }
}

spec fn Move.has_sizes(self, earlier_count: Int, weight_count: Int, later_count: Int) -> Bool {
  @earlier.size == earlier_count and @weights.size == weight_count and @later.size == later_count
}
