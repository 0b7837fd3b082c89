fn unit() -> Grain { Grain { usual: [1.0] } }

test "a thousand roundings reach a thousand times as far as one, in any units" {
  one = Margin.around_box([1e-8, 1e-30])
  var total = Margin.zero(2)
  for _ in 0..1000 { total = Grain { usual: [1e-8, 1e-30] }.sum(total, one) }
  for i in 0..2 {
    expect 1000.0 <= total.radii()[i] / one.radii()[i] <= 1000.001
  }
}

test "roundings still add up linearly after millions of them" {
  one = Margin.around_box([1.0])
  var total = Margin.of_shape([[5e6 * 5e6]], 5_000_000)
  for _ in 0..1000 { total = unit().sum(total, one) }
  expect total.radii()[0].is_near(5e6 + 1000.0, 0.01) and total.roundings == 5_001_000
}

test "margins that share their history don't make a new rounding much larger" {
  var tiny = Margin.around_box([1e-60])
  for _ in 0..100 { tiny = unit().sum(tiny, tiny) }
  expect unit().sum(tiny, Margin.around_box([1.0])).radii()[0] < 1100.0
}

test "adding a margin to itself again and again only doubles it" {
  var margin = Margin.around_box([1.0])
  for _ in 0..100 { margin = unit().sum(margin, margin) }
  expect margin.radii()[0].ldexp(-100).is_near(1.0, 1e-9)
}
