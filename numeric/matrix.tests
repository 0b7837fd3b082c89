fn wide() -> Matrix { Matrix.of_rows([[1.0, 2.0, 3.0], [4.0, 5.0, 6.0]], 3) }

test "products, sums and joins have the right entries" {
  expect wide().times(wide().transposed()).values() == [[14.0, 32.0], [32.0, 77.0]]
  expect wide().scaled(3.0).minus(wide()).values() == wide().plus(wide()).values()
  expect wide().apply([1.0, 0.0, -1.0].map(exact)).map(x => x.value) == [-2.0, -2.0]
  expect Matrix.identity(2).beside(wide()).values()[1] == [0.0, 1.0, 4.0, 5.0, 6.0]
}

test "a product through no dimensions is zero" {
  empty = Matrix.of_rows([], 2)
  expect empty.transposed().times(empty).values() == [[0.0, 0.0], [0.0, 0.0]]
  expect empty.stretch_bound() == 0.0
}

test "a row's bound counts its errors" {
  uncertain = Matrix.filled_by(1, 2, (_, j) => Approx { value: F64(j), error: 3.0 })
  expect 5.0 <= uncertain.row_bounds()[0] <= 5.0 + 1e-13
  expect 1.0 <= uncertain.rounded().row_bounds()[0] <= 1.0 + 1e-14
}

test "a rotation stretches nothing, and rows that agree stretch more than either" {
  expect 1.0 <= Matrix.of_rows([[0.6, 0.8], [-0.8, 0.6]], 2).stretch_bound() <= 1.0 + 1e-14
  expect Matrix.of_rows([[0.6, 0.8], [-0.6, -0.8]], 2).stretch_bound() >= 1.41421356
}
