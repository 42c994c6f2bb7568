// Least squares over a set of columns that changes one column at a time. It keeps their QR
// factorization up to date, which is far cheaper than factoring them again, and unlike the normal
// equations doesn't lose half of the digits when columns are nearly parallel.
import math
import ./vectors

// A column of length 1 that's nearer than this to the span of the others adds only rounding error.
pub const min_independence = 1e-14

// `q` holds orthonormal vectors, and `r` the columns of an upper triangle, so that column j of the
// matrix is the sum of r[j][i] * q[i]. Each column of the matrix has `height` entries.
pub type Factors { pub readonly height: Size, q: List<List<F64>> = [], r: List<List<F64>> = [] }
  where q.size == r.size
    and (every axis in q { axis.size == height })
    and every j, column in r { column.size == j + 1 }

pub fn Factors.new(height: Size) -> Factors {
  claim result.height == height and result.width() == 0

  Factors { height }
}

// Returns the number of columns.
pub fn Factors.width(self) -> Size { @r.size }

// Adds a last column, whose length should be 1. Returns false, and changes nothing, if the columns
// that are already there can make it.
pub fn Factors.add_column(edit self, column: [F64]) -> Bool {
  require column.size == @height

  claim @height == old @height and @width() == (old self).width() + if result { 1 } else { 0 }

  var (coordinates, rest) = @project(column)
  length = math.dot(rest, rest).sqrt()
  if length < min_independence { return false }

  for edit value in rest { value /= length }
  coordinates.push(length)
  @q.push(rest)
  @r.push(coordinates)
  true
}

pub fn Factors.remove_column(edit self, position: Size) {
  require position < @width()

  claim @height == old @height and @width() == (old self).width() - 1

  _ = @r.remove(position)

  // Each later column now has one entry below the diagonal, which a Givens rotation clears.
  for row in position..@r.size {
    invariant every j, column in @r {
      column.size == if j < row { j + 1 } else { j + 2 }
    }

    length = @r[row][row].hypot(@r[row][row + 1])
    rotation = Rotation { cos: @r[row][row] / length, sin: @r[row][row + 1] / length }
    for edit column in @r[row..] {
      (column[row], column[row + 1]) = rotation.apply(column[row], column[row + 1])
    }

    _ = @r[row].pop()
    rotation.apply_to_each(edit @q[row], edit @q[row + 1])
  }

  _ = @q.pop()
}

// The amount of each column that comes closest to a target, and what that leaves of the target.
pub data Solution { amounts: List<F64>, residual: List<F64> }

pub fn Factors.solve(self, target: [F64]) -> Solution {
  require target.size == @height

  claim result.amounts.size == @width() and result.residual.size == @height

  var (amounts, residual) = @project(target)
  for j, column in reverse @r {
    amounts[j] /= column[j]
    vectors.subtract_multiple(edit amounts[..j], amounts[j], column[..j])
  }

  Solution { amounts, residual }
}

// Splits a vector into its coordinates along `q`, and a remainder at right angles to them.
fn Factors.project(self, vector: [F64]) -> (List<F64>, List<F64>) {
  require vector.size == @height

  claim result.0.size == @width() and result.1.size == @height

  var coordinates = List.filled(@q.size, 0.0), rest = copy vector

  // If most of the vector cancels, one pass leaves a remainder that's no longer at right angles.
  for _ in 0..2 {
    for i, axis in @q {
      along = math.dot(axis, rest)
      coordinates[i] += along
      vectors.subtract_multiple(edit rest, along, axis)
    }
  }

  (coordinates, rest)
}

type Rotation { cos: F64, sin: F64 }

fn Rotation.apply(self, x: F64, y: F64) -> (F64, F64) { (@cos * x + @sin * y, @cos * y - @sin * x) }

fn Rotation.apply_to_each(self, edit xs: [F64], edit ys: [F64]) {
  require xs.size == ys.size

  for i in 0..xs.size { (xs[i], ys[i]) = @apply(xs[i], ys[i]) }
}
