import ../tests/support/exact { Exact }

test "1/a² + 1/b² is never over 1, at any ratio" (digits: u32) {
  for exponent in [-200, -85, -40, -32, -20, 20, 200] {
    weights = Weights.of_ratio((F64(digits) + 1.0).ldexp(exponent))
    a_squared = Exact(weights.first).times(Exact(weights.first))
    b_squared = Exact(weights.second).times(Exact(weights.second))
    expect a_squared.plus(b_squared).is_at_most(a_squared.times(b_squared))
  }
}

test "the search finds the least cost, at ratios near and far" {
  // (1 + p) + (1 + 1/p) * r² is least where p = r, and that's (1 + r)².
  r = each(1e-12, 0.003, 1.0, 7.0, 1e9)
  best = Weights.minimizing((a, b) => a + b * r * r)
  cost = best.first * best.first + best.second * best.second * r * r
  expect (cost / ((1.0 + r) * (1.0 + r))).is_near(1.0, 1e-14)
}

test "the search reaches a weight of 1 when that's best" {
  expect Weights.minimizing((a, _) => a).first.is_near(1.0, 1e-15)
  expect Weights.minimizing((_, b) => b).second.is_near(1.0, 1e-15)
}
