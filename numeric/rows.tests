test "nearly parallel rows still get an orthonormal basis" {
  found = orthonormalize([[1.0, 1.0, 1.0], [1.0, 1.0 + 1e-12, 1.0]], 3, [1e-15, 1e-15])
  [first, second] = found.basis else panic("there should be two")
  expect length(first).is_near(1.0, 1e-15) and length(second).is_near(1.0, 1e-15)
  expect math.dot(first, second).is_near(0.0, 1e-15)
}

test "a row counts if it's clear of its own noise, whatever the other rows' scale" {
  rows: List<List<F64>> = [[1e9, 0.0], [0.0, 1e-9]]
  expect orthonormalize(rows, 2, [1e-6, 1e-24]).basis.size == 2
  expect orthonormalize(rows, 2, [1e-6, 1e-6]).basis.size == 1
}

test "the further columns show which combination of rows vanishes" {
  found = orthonormalize([[2.0, 0.0, 1.0, 0.0], [1.0, 0.0, 0.0, 1.0]], 2, [1e-15, 1e-15])
  expect found.basis == [[1.0, 0.0, 0.5, 0.0]]
  expect found.dependent == [[0.0, 0.0, -0.5, 1.0]]
}

test "rows that depend on each other span no volume" {
  expect log_volume([[1.0, 2.0], [2.0, 4.0]], [0.0; 2]) == -F64.infinity()
  expect log_volume([[3.0, 0.0, 4.0], [3.0, 2.0, 4.0]], [0.0; 3]).exp().is_near(10.0, 1e-14)
  expect log_volume([], [0.0; 2]) == 0.0
}

test "noise adds no volume, unless a row has nothing else" {
  noise = [1e-9, 1e-9, 1e-30]
  expect log_volume([[1.0, 0.0, 0.0], [0.0, 1e-10, 1e-20]], noise) == F64(1e-20).ln()
  expect log_volume([[1.0, 0.0, 0.0], [0.0, 1e-10, 0.0]], noise) == F64(1e-10).ln()
}
