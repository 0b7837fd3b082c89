import ../tests/exact { Exact }

test "1/a² + 1/b² is never over 1, at any ratio" (digits: u32) {
  for exponent in [-200, -85, -40, -32, -20, 20, 200] {
    weights = Weights.of_ratio((F64(digits) + 1.0).ldexp(exponent))
    a_squared = Exact(weights.first).times(Exact(weights.first))
    b_squared = Exact(weights.second).times(Exact(weights.second))
    expect a_squared.plus(b_squared).is_at_most(a_squared.times(b_squared))
  }
}
