test "a margin around a box holds its corners" {
  margin = Margin.around_box([3.0, 4.0])
  expect 24.0 <= margin.reach([exact(4.0), exact(-3.0)]) <= 24.0 + 1e-12
}

test "a margin doesn't grow as it's rotated" {
  rotation = Matrix.of_rows([[0.6, 0.8], [-0.8, 0.6]], 2)
  var margin = Margin.around_box([1.0, 1.0])
  for _ in 0..1000 { margin = margin.map(rotation) }
  expect margin.radii().all(radius => radius.is_near(F64(2).sqrt(), 1e-9))
}

test "a margin covers every matrix that an uncertain one stands for" {
  // This could be [[1, 0], [1, 0]] or [[1, 0], [-1, 0]], and either takes (1, 0) to 2 along one of
  // the diagonals.
  uncertain = Matrix.filled_by(2, 2, (i, j) => {
    if j == 1 { exact(0.0) } else { Approx { value: F64(1 - i), error: F64(i) } }
  })

  margin = Margin { shape: Matrix.identity(2), roundings: 1 }.map(uncertain)
  expect margin.reach([exact(1.0), exact(each(1.0, -1.0))]) >= 2.0
}

test "a map that cancels one coordinate doesn't inflate the others" {
  canceled = exact(1.0).minus(exact(1.0))
  projection = Matrix.diagonal([canceled, exact(1.0)])
  margin = Margin { shape: Matrix.of_rows([[1.0, 0.5], [0.5, 1.0]], 2), roundings: 1 }
  expect margin.map(projection).radii()[1].is_near(1.0, 1e-7)
}
