// Checks what comes in and goes out, and says what's wrong.
part of ellipsoid

pub type Problem =
  | wrong_dimension(Mismatch)
  | not_finite
  | negative_radius
  | invalid_shape
  | reversed_bounds
  | overflow
  | invalid_digits
  | invalid_text

pub data Mismatch { expected: Int, found: Int }

Problem is Shown {
  fn text(self) -> Text {
    match self {
      :wrong_dimension(sizes) => "expected {sizes.expected} coordinates, but found {sizes.found}"
      :not_finite => "a number is NaN or infinite"
      :negative_radius => "a radius is negative"
      :invalid_shape => "a shape matrix isn't symmetric and positive semidefinite"
      :reversed_bounds => "a low bound is above its high bound"
      :overflow => "the numbers are too large to work with"
      :invalid_digits => "the count of digits isn't from 1 to 17"
      :invalid_text => "the text is cut short, has something extra, or isn't in a region's layout"
    }
  }
}

fn check_dimension(found: Int, expected: Int) fails Problem {
  if found != expected { fail :wrong_dimension(Mismatch { expected, found }) }
}

fn check_numbers(numbers: [F64], size: Int) fails Problem {
  check_dimension(numbers.size, size)
  if not numbers.all(x => x.is_finite()) { fail :not_finite }
}

fn check_radii(radii: [F64], size: Int) fails Problem {
  check_numbers(radii, size)
  if radii.any(radius => radius < 0.0) { fail :negative_radius }
}

fn check_strip(strip: Interval) fails Problem {
  if strip.low.is_nan() or strip.high.is_nan() { fail :not_finite }
  if strip.low > strip.high { fail :reversed_bounds }
}

fn checked_vector(vector: [F64], size: Int) -> List<Approx> fails Problem {
  claim if succeeds { hold(result, Vector.of(vector)) }

  check_numbers(vector, size)
  vector.map(exact)
}

fn checked_matrix(matrix: [List<F64>], width: Size) -> Matrix fails Problem {
  for row in matrix { check_numbers(row, width) }
  Matrix.of_rows(matrix, width)
}

fn checked_interval(interval: Interval) -> Interval fails Problem {
  if not (interval.low.is_finite() and interval.high.is_finite()) { fail :overflow }
  interval
}

fn checked_region(take region: Region) -> Ellipsoid fails Problem {
  if not region.is_finite() { fail :overflow }
  Ellipsoid { region }
}
