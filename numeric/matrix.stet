// Matrices whose entries carry error bounds. Each result holds the exact one, entry by entry.
part proofs/norms

import ../exact/floats { real, reals_of_constants }
import ../exact/matrices { Linear }
import ../exact/reals { Real, one }
import ../exact/vectors { Vector }
import ./approx { Approx, exact, bound_each, bounds_root, hold, real_or, stands_for }

pub type Matrix {
  pub readonly height: Size,
  pub readonly width: Size,
  entries: List<Approx>,  // Row by row.
} where entries.size == height * width

pub Matrix is Equal

// Whether this can stand for that exact matrix.
pub spec fn Matrix.holds(self, matrix: Linear) -> Bool {
  opaque

  claim if result { matrix.height() == @height and matrix.width == @width }

  matrix.height() == @height
    and matrix.width == @width
    and every i in 0..@height, j in 0..@width { @entry(i, j).holds(matrix.at(i, j)) }
}

// Returns the values as exact numbers.
pub spec fn Matrix.real(self) -> Linear {
  opaque

  claim result.height() == @height and result.width == @width
  claim every i in 0..@height, j in 0..@width { result.at(i, j) == real(@entry(i, j).value) }

  Linear.filled_by(@height, @width, (i, j) => real(@entry(i, j).value))
}

// A matrix that's only a proposal stands for its own values.
pub spec fn Matrix.holds_itself(self) -> Bool { @holds(@real()) }

// Returns the exact matrix that `rounded` holds, given one that this holds.
pub spec fn Matrix.nearest(self, matrix: Linear) -> Linear {
  opaque

  claim result.height() == @height and result.width == @width
  claim every i in 0..@height, j in 0..@width {
    result.at(i, j) == real_or(@entry(i, j).value, matrix.at(i, j))
  }

  Linear.filled_by(@height, @width, (i, j) => real_or(@entry(i, j).value, matrix.at(i, j)))
}

// Returns what `rounded` leaves out of it.
pub spec fn Matrix.rounding(self, matrix: Linear) -> Linear { matrix.minus(@nearest(matrix)) }

pub spec fn Matrix.entry(self, i: Int, j: Int) -> Approx {
  opaque

  @entries.get(i * @width + j) else Approx { value: 0.0, error: 0.0 }
}

pub fn Matrix.filled_by(height: Size, width: Size, entry: fn(Int, Int) -> Approx) -> Matrix {
  claim result.height == height and result.width == width
  claim every i in 0..height, j in 0..width { identical(result.entry(i, j), entry(i, j)) }

  var entries = List<Approx>()
  entries.reserve(height * width)
  for i in 0..height {
    invariant entries.size == i * width
    invariant every k in 0..entries.size { identical(entries[k], entry(k / width, k % width)) }

    for j in 0..width {
      invariant entries.size == i * width + j
      invariant every k in 0..entries.size { identical(entries[k], entry(k / width, k % width)) }

      proof index_splits(i, j, width)
      entries.push(entry(i, j))
    }
  }

  Matrix { height, width, entries }
}

// Takes the floats as exact. The width is passed too, since there may be no rows to show it.
pub fn Matrix.of_rows(rows: [List<F64>], width: Size) -> Matrix {
  require rows.all(row => row.size == width)

  claim result.holds(Linear.of(rows, width)) and result.holds_itself()

  Matrix.filled_by(rows.size, width, (i, j) => exact(rows[i][j]))
}

pub fn Matrix.diagonal(entries: [Approx]) -> Matrix {
  claim every x: Vector {
    if hold(entries, x) { result.holds(Linear.diagonal(x)) }
  }

  proof reals_of_constants()
  Matrix.filled_by(entries.size, entries.size, (i, j) => if i == j {
    entries[i]
  } else {
    exact(0.0)
  })
}

pub fn Matrix.identity(size: Size) -> Matrix {
  claim result.holds(Linear.identity(size))

  proof reals_of_constants()
  Matrix.diagonal(List.filled(size, exact(1.0)))
}

pub fn Matrix.at(self, i: Int, j: Int) -> Approx {
  require 0 <= i < @height, 0 <= j < @width

  claim identical(result, @entry(i, j))

  @entries[i * @width + j]
}

pub fn Matrix.row(self, i: Int) -> [Approx] {
  require 0 <= i < @height

  claim result.size == @width and every j in 0..@width { identical(result[j], @entry(i, j)) }
  claim every a: Linear {
    if @holds(a) { hold(result, a.row(i)) }
  }

  @entries.chunk(i, @width)
}

// Returns the rows as plain floats, without their errors.
pub fn Matrix.values(self) -> List<List<F64>> {
  List.filled_by(@height, i => @row(i).map(entry => entry.value))
}

// Returns the matrix that has these values exactly.
pub fn Matrix.rounded(self) -> Matrix {
  claim every a: Linear {
    if @holds(a) { result.holds(@nearest(a)) }
  }

  Matrix.filled_by(@height, @width, (i, j) => exact(@at(i, j).value))
}

// This is only an estimate, since it leaves out the errors.
pub fn Matrix.sum_of_squares(self) -> F64 { @entries.sum(entry => entry.value * entry.value) }

pub fn Matrix.is_finite(self) -> Bool {
  @entries.all(entry => entry.value.is_finite() and entry.error.is_finite())
}

pub fn Matrix.transposed(self) -> Matrix {
  claim every a: Linear {
    if @holds(a) { result.holds(a.transposed()) }
  }

  Matrix.filled_by(@width, @height, (i, j) => @at(j, i))
}

// Returns this matrix's columns, followed by the other's.
pub fn Matrix.beside(self, other: Matrix) -> Matrix {
  require other.height == @height

  claim every a: Linear, b: Linear {
    if @holds(a) and other.holds(b) { result.holds(a.beside(b)) }
  }

  Matrix.filled_by(@height, @width + other.width, (i, j) => {
    if j < @width { @at(i, j) } else { other.at(i, j - @width) }
  })
}

pub fn Matrix.scaled(self, factor: F64) -> Matrix {
  claim every a: Linear, k: Real {
    if @holds(a) and stands_for(factor, k) { result.holds(a.scaled(k)) }
  }

  Matrix.filled_by(@height, @width, (i, j) => @at(i, j).times(exact(factor)))
}

pub fn Matrix.plus(self, other: Matrix) -> Matrix {
  require other.height == @height, other.width == @width

  claim every a: Linear, b: Linear {
    if @holds(a) and other.holds(b) { result.holds(a.plus(b)) }
  }

  Matrix.filled_by(@height, @width, (i, j) => @at(i, j).plus(other.at(i, j)))
}

pub fn Matrix.minus(self, other: Matrix) -> Matrix {
  require other.height == @height, other.width == @width

  claim every a: Linear, b: Linear {
    if @holds(a) and other.holds(b) { result.holds(a.minus(b)) }
  }

  Matrix.filled_by(@height, @width, (i, j) => @at(i, j).minus(other.at(i, j)))
}

pub fn Matrix.times(self, other: Matrix) -> Matrix {
  require other.height == @width

  claim every a: Linear, b: Linear {
    if @holds(a) and other.holds(b) { result.holds(a.times(b)) }
  }

  @times_transposed(other.transposed())
}

// Multiplies by the other matrix's transpose.
pub fn Matrix.times_transposed(self, other: Matrix) -> Matrix {
  require other.width == @width

  claim every a: Linear, b: Linear {
    if @holds(a) and other.holds(b) { result.holds(a.times_transposed(b)) }
  }

  Matrix.filled_by(@height, other.height, (i, j) => approx.dot(@row(i), other.row(j)))
}

// Multiplies by a column vector.
pub fn Matrix.apply(self, vector: [Approx]) -> List<Approx> {
  require vector.size == @width

  claim every a: Linear, x: Vector {
    if @holds(a) and hold(vector, x) { hold(result, a.apply(x)) }
  }

  List.filled_by(@height, i => approx.dot(@row(i), vector))
}

// Bounds each row's length. That's also the most that the row can give for a vector in the unit
// ball.
pub fn Matrix.row_bounds(self) -> List<F64> {
  claim every a: Linear, u: Vector {
    if @holds(a) and u.size() == @width and u.is_in_ball() { bound_each(result, a.apply(u)) }
  } by {
    rows_bound(a, u, result)
  }

  List.filled_by(@height, i => approx.length_bound(@row(i)))
}

// Bounds how far each row is from its rounded version.
pub fn Matrix.row_errors(self) -> List<F64> {
  claim every a: Linear, u: Vector {
    if @holds(a) and u.size() == @width and u.is_in_ball() {
      bound_each(result, @rounding(a).apply(u))
    }
  } by {
    rows_bound(@rounding(a), u, result)
  }

  List.filled_by(@height, i => @row_error(i))
}

fn Matrix.row_error(self, i: Int) -> F64 {
  require 0 <= i < @height

  claim every a: Linear {
    if @holds(a) { bounds_root(result, @rounding(a).row(i).squared()) }
  } by {
    errors_cover(self, a, i, result)
  }

  approx.length_bound(@row(i).map(entry => exact(entry.error)))
}

// Returns a factor that the matrix can't lengthen any vector by more than. It's close to the least
// one if the rows are nearly orthonormal.
pub fn Matrix.stretch_bound(self) -> F64 {
  claim every a: Linear, u: Vector {
    if @holds(a) and u.size() == @width and u.is_in_ball() {
      bounds_root(result, a.apply(u).squared())
    }
  }

  // By Gershgorin's theorem, no eigenvalue of this is above its largest sum of a row's magnitudes.
  gram = @times_transposed(self)
  roots = List.filled_by(@height, i => gram.root_of_row_sum(i))
  largest = roots.max() else 0.0
  proof largest_bounds_stretch(self, roots, largest)
  largest
}

fn Matrix.root_of_row_sum(self, i: Int) -> F64 {
  require 0 <= i < @height

  claim not (result < 0.0)
  claim every a: Linear {
    if @holds(a) {
      bounds_root(result, a.abs().row(i).dot(Vector.filled(@width, one())))
    }
  } by {
    reals_of_constants()
    magnitudes_cover(self, a, i, result)
  }

  magnitudes = @row(i).map(x => exact(x.magnitude()))
  approx.sqrt_bound(approx.dot(magnitudes, List.filled(@width, exact(1.0))))
}
