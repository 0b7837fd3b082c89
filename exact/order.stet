// Inequalities between products of Reals.
import ./reals { Real, compare, product_sign, zero }

pub proof fn scale_order(factor: Real, x: Real, y: Real) {
  require zero().is_at_most(factor), x.is_at_most(y)
  claim factor.times(x).is_at_most(factor.times(y))
  claim x.times(factor).is_at_most(y.times(factor))

  prove zero().is_at_most(y.minus(x))

  product_sign(factor, y.minus(x))
  compare(factor.times(x), factor.times(y))
}

pub proof fn cancel_order(factor: Real, x: Real, y: Real) {
  require factor.is_positive(), factor.times(x).is_at_most(factor.times(y))
  claim x.is_at_most(y)

  if not x.is_at_most(y) {
    prove x.minus(y).is_positive() by { compare(x, y) }

    product_sign(factor, x.minus(y))
    compare(factor.times(x.minus(y)), zero())
  }
}

pub proof fn abs_of_product(x: Real, y: Real) {
  claim x.times(y).abs() == x.abs().times(y.abs())

  prove zero().is_at_most(x.abs())
  prove zero().is_at_most(y.abs())

  product_sign(x.abs(), y.abs())
  prove x.times(y) == x.abs().times(y.abs()) or x.times(y) == x.abs().times(y.abs()).negated() by {
    sign_goes_outside(y.abs(), x)
    compare(x.times(y), x.abs().times(y.abs()))
  }
}

proof fn sign_goes_outside(x: Real, y: Real) {
  claim x.times(y) == x.times(y.abs()) or x.times(y) == x.times(y.abs()).negated()

  compare(x.times(y), x.times(y.negated()).negated())
}

pub proof fn product_within(x: Real, y: Real, a: Real, b: Real) {
  require x.abs().is_at_most(a), y.abs().is_at_most(b)
  claim x.times(y).abs().is_at_most(a.times(b))

  abs_of_product(x, y)
  prove zero().is_at_most(x.abs())
  prove zero().is_at_most(b)
  scale_order(x.abs(), y.abs(), b)
  scale_order(b, x.abs(), a)
  compare(x.times(y).abs(), a.times(b))
}

pub proof fn square_sign(x: Real) {
  claim zero().is_at_most(x.squared()) and x.abs().squared() == x.squared()

  compare(x.abs().squared(), x.squared())
}

pub proof fn squares_order(x: Real, bound: Real) {
  require zero().is_at_most(bound)
  claim x.squared().is_at_most(bound.squared()) == x.abs().is_at_most(bound)

  square_sign(x)
  if x.abs().is_at_most(bound) {
    product_within(x, x, bound, bound)
  } else {
    (gap, total) = (x.abs().minus(bound), x.abs().plus(bound))
    prove gap.is_positive() by { compare(x.abs(), bound) }

    product_sign(gap, total)
    compare(gap.times(total), zero())
  }
}
