// Matrices whose entries carry error bounds. Each result holds the exact one, entry by entry.
import ./approx { Approx, exact }

pub type Matrix {
  pub readonly height: Size,
  pub readonly width: Size,
  entries: List<Approx>,  // Row by row.
} where entries.size == height * width

pub Matrix is Equal

pub fn Matrix.filled_by(height: Size, width: Size, entry: fn(Int, Int) -> Approx) -> Matrix {
  var entries = List<Approx>()
  entries.reserve(height * width)
  for i in 0..height {
    for j in 0..width { entries.push(entry(i, j)) }
  }

  Matrix { height, width, entries }
}

// Takes the floats as exact. The width is passed too, since there may be no rows to show it.
pub fn Matrix.of_rows(rows: [List<F64>], width: Size) -> Matrix {
  require rows.all(row => row.size == width)

  Matrix.filled_by(rows.size, width, (i, j) => exact(rows[i][j]))
}

pub fn Matrix.diagonal(entries: [Approx]) -> Matrix {
  Matrix.filled_by(entries.size, entries.size, (i, j) => if i == j {
    entries[i]
  } else {
    exact(0.0)
  })
}

pub fn Matrix.identity(size: Size) -> Matrix { Matrix.diagonal(List.filled(size, exact(1.0))) }

pub fn Matrix.at(self, i: Int, j: Int) -> Approx {
  require 0 <= i < @height, 0 <= j < @width

  @entries[i * @width + j]
}

pub fn Matrix.row(self, i: Int) -> [Approx] {
  require 0 <= i < @height

  @entries.chunk(i, @width)
}

// Returns the rows as plain floats, without their errors.
pub fn Matrix.values(self) -> List<List<F64>> {
  List.filled_by(@height, i => @row(i).map(entry => entry.value))
}

// Returns the matrix that has these values exactly.
pub fn Matrix.rounded(self) -> Matrix {
  Matrix.filled_by(@height, @width, (i, j) => exact(@at(i, j).value))
}

// This is only an estimate, since it leaves out the errors.
pub fn Matrix.sum_of_squares(self) -> F64 { @entries.sum(entry => entry.value * entry.value) }

pub fn Matrix.is_finite(self) -> Bool {
  @entries.all(entry => entry.value.is_finite() and entry.error.is_finite())
}

pub fn Matrix.transposed(self) -> Matrix { Matrix.filled_by(@width, @height, (i, j) => @at(j, i)) }

// Returns this matrix's columns, followed by the other's.
pub fn Matrix.beside(self, other: Matrix) -> Matrix {
  require other.height == @height

  Matrix.filled_by(@height, @width + other.width, (i, j) => {
    if j < @width { @at(i, j) } else { other.at(i, j - @width) }
  })
}

pub fn Matrix.scaled(self, factor: F64) -> Matrix {
  Matrix.filled_by(@height, @width, (i, j) => @at(i, j).times(exact(factor)))
}

pub fn Matrix.plus(self, other: Matrix) -> Matrix {
  require other.height == @height, other.width == @width

  Matrix.filled_by(@height, @width, (i, j) => @at(i, j).plus(other.at(i, j)))
}

pub fn Matrix.minus(self, other: Matrix) -> Matrix {
  require other.height == @height, other.width == @width

  Matrix.filled_by(@height, @width, (i, j) => @at(i, j).minus(other.at(i, j)))
}

pub fn Matrix.times(self, other: Matrix) -> Matrix {
  require other.height == @width

  @times_transposed(other.transposed())
}

// Multiplies by the other matrix's transpose.
pub fn Matrix.times_transposed(self, other: Matrix) -> Matrix {
  require other.width == @width

  Matrix.filled_by(@height, other.height, (i, j) => approx.dot(@row(i), other.row(j)))
}

// Multiplies by a column vector.
pub fn Matrix.apply(self, vector: [Approx]) -> List<Approx> {
  require vector.size == @width

  List.filled_by(@height, i => approx.dot(@row(i), vector))
}

// Bounds each row's length. That's also the most that the row can give for a vector in the unit
// ball.
pub fn Matrix.row_bounds(self) -> List<F64> {
  List.filled_by(@height, i => approx.length_bound(@row(i)))
}

// Bounds how far each row is from its rounded version.
pub fn Matrix.row_errors(self) -> List<F64> {
  List.filled_by(@height, i => approx.length_bound(@row(i).map(entry => exact(entry.error))))
}

// Returns a factor that the matrix can't lengthen any vector by more than. It's close to the least
// one if the rows are nearly orthonormal.
pub fn Matrix.stretch_bound(self) -> F64 {
  // By Gershgorin's theorem, no eigenvalue of this is above its largest sum of a row's magnitudes.
  gram = @times_transposed(self)
  ones = List.filled(@height, exact(1.0))
  sums = List.filled_by(@height, i => approx.dot(gram.row(i).map(x => exact(x.magnitude())), ones))
  sums.map(sum => approx.sqrt_bound(sum)).max() else 0.0
}
