// How a Real's arithmetic follows that of any fraction that equals it.
part of reals

proof fn chain(a: Int, b: Int, c: Int, d: Int, e: Int, f: Int) {
  require d > 0, a * d == c * b, c * f == e * d
  claim a * f == e * b
}

proof fn has_least_bottom(x: Real, y: Real) {
  require x.top * y.bottom == y.top * x.bottom
  claim x.bottom <= y.bottom

  prove clears(y.bottom, x.top, x.bottom)
}

proof fn is_unique(x: Real, y: Real) {
  require x.top * y.bottom == y.top * x.bottom
  claim x == y

  has_least_bottom(x, y)
  has_least_bottom(y, x)
}

proof fn as_ratio(x: Real) { claim x == ratio(x.top, x.bottom) }

pub proof fn ratios_equal(a: Int, b: Int, c: Int, d: Int) {
  require b > 0, d > 0, a * d == c * b
  claim ratio(a, b) == ratio(c, d)

  (x, y) = (ratio(a, b), ratio(c, d))
  is_unique(x, y)
}

pub proof fn ratios_add(a: Int, b: Int, c: Int, d: Int) {
  require b > 0, d > 0
  claim ratio(a, b).plus(ratio(c, d)) == ratio(a * d + c * b, b * d)

  (x, y) = (ratio(a, b), ratio(c, d))
  ratios_equal(x.top * y.bottom + y.top * x.bottom, x.bottom * y.bottom, a * d + c * b, b * d)
}

pub proof fn ratios_multiply(a: Int, b: Int, c: Int, d: Int) {
  require b > 0, d > 0
  claim ratio(a, b).times(ratio(c, d)) == ratio(a * c, b * d)

  (x, y) = (ratio(a, b), ratio(c, d))
  ratios_equal(x.top * y.top, x.bottom * y.bottom, a * c, b * d)
}

pub proof fn ratio_negates(a: Int, b: Int) {
  require b > 0
  claim ratio(a, b).negated() == ratio(-a, b)

  ratios_equal(-ratio(a, b).top, ratio(a, b).bottom, -a, b)
}

pub proof fn ratios_compare(a: Int, b: Int, c: Int, d: Int) {
  require b > 0, d > 0
  claim ratio(a, b).is_at_most(ratio(c, d)) == (a * d <= c * b)
}

pub proof fn times_commutes(x: Real, y: Real) { claim x.times(y) == y.times(x) }

pub proof fn times_associates(x: Real, y: Real, z: Real) {
  claim x.times(y).times(z) == x.times(y.times(z))

  as_ratio(x)
  as_ratio(z)
  ratios_multiply(x.top * y.top, x.bottom * y.bottom, z.top, z.bottom)
  ratios_multiply(x.top, x.bottom, y.top * z.top, y.bottom * z.bottom)
}

proof fn times_distributes(x: Real, y: Real, z: Real) {
  claim x.times(y.plus(z)) == x.times(y).plus(x.times(z))

  (top, bottom) = (y.top * z.bottom + z.top * y.bottom, y.bottom * z.bottom)
  (a, b, c, d) = (x.top * y.top, x.bottom * y.bottom, x.top * z.top, x.bottom * z.bottom)
  as_ratio(x)
  ratios_multiply(x.top, x.bottom, top, bottom)
  ratios_add(a, b, c, d)
  ratios_equal(x.top * top, x.bottom * bottom, a * d + c * b, b * d)
}

proof fn times_negates(x: Real, y: Real) {
  claim x.times(y.negated()) == x.times(y).negated()

  as_ratio(x)
  ratios_multiply(x.top, x.bottom, -y.top, y.bottom)
  ratio_negates(x.top * y.top, x.bottom * y.bottom)
}

proof fn times_zero_and_one(x: Real) {
  claim x.times(zero()) == zero() and x.times(one()) == x

  as_ratio(x)
  ratios_multiply(x.top, x.bottom, 1, 1)
  ratios_equal(0, x.bottom, 0, 1)
}

pub proof fn product_sign(x: Real, y: Real) {
  claim if zero().is_at_most(x) and zero().is_at_most(y) { zero().is_at_most(x.times(y)) }
  claim if x.is_positive() and y.is_positive() { x.times(y).is_positive() }
}

pub proof fn inverts(x: Real) {
  require x.is_positive()
  claim x.times(x.inverse()) == one() and x.inverse().times(x) == one()
  claim x.inverse().is_positive()

  as_ratio(x)
  ratios_multiply(x.top, x.bottom, x.bottom, x.top)
  ratios_equal(x.top * x.bottom, x.bottom * x.top, 1, 1)
}
