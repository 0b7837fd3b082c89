test "a margin around a box holds its corners" {
  margin = Margin.around_box([3.0, 4.0])
  expect 24.0 <= margin.reach([exact(4.0), exact(-3.0)]) <= 24.0 + 1e-12
}

test "a thousand roundings reach a thousand times as far as one, in any units" {
  one = Margin.around_box([1e-8, 1e-30])
  var total = Margin.zero(2)
  for _ in 0..1000 { total = total.sum(one, [1e-8, 1e-30]) }
  for i in 0..2 {
    expect 1000.0 <= total.radii()[i] / one.radii()[i] <= 1000.001
  }
}

test "roundings still add up linearly after millions of them" {
  one = Margin.around_box([1.0])
  var total = Margin { ..Margin.around_box([5e6]), roundings: 5_000_000 }
  for _ in 0..1000 { total = total.sum(one, [1.0]) }
  expect total.radii()[0].is_near(5e6 + 1000.0, 0.01) and total.roundings == 5_001_000
}

test "margins that share their history don't make a new rounding much larger" {
  var tiny = Margin.around_box([1e-60])
  for _ in 0..100 { tiny = tiny.sum(tiny, [1.0]) }
  expect tiny.sum(Margin.around_box([1.0]), [1.0]).radii()[0] < 1100.0
}

test "a margin doesn't grow as it's rotated" {
  rotation = Matrix.of_rows([[0.6, 0.8], [-0.8, 0.6]], 2)
  var margin = Margin.around_box([1.0, 1.0])
  for _ in 0..1000 { margin = margin.map(rotation) }
  expect margin.radii().all(radius => radius.is_near(F64(2).sqrt(), 1e-9))
}

test "a margin covers every matrix that an uncertain one stands for" {
  // This could be [[1, 0], [1, 0]] or [[1, 0], [-1, 0]], and either takes (1, 0) to 2 along one of
  // the diagonals.
  uncertain = Matrix.filled_by(2, 2, (i, j) => {
    if j == 1 { exact(0.0) } else { Approx { value: F64(1 - i), error: F64(i) } }
  })

  margin = Margin { shape: Matrix.identity(2), roundings: 1 }.map(uncertain)
  expect margin.reach([exact(1.0), exact(each(1.0, -1.0))]) >= 2.0
}

test "adding a margin to itself again and again only doubles it" {
  var margin = Margin.around_box([1.0])
  for _ in 0..100 { margin = margin.sum(margin, [1.0]) }
  expect margin.radii()[0].ldexp(-100).is_near(1.0, 1e-9)
}

test "a map that cancels one coordinate doesn't inflate the others" {
  canceled = exact(1.0).minus(exact(1.0))
  projection = Matrix.diagonal([canceled, exact(1.0)])
  margin = Margin { shape: Matrix.of_rows([[1.0, 0.5], [0.5, 1.0]], 2), roundings: 1 }
  expect margin.map(projection).radii()[1].is_near(1.0, 1e-7)
}
