// Numbers with no rounding, for claims about what's true. They're the rationals, which is enough:
// a closed region that holds the rational points of an ellipsoid holds all of them.

part proofs/fractions, proofs/laws

// Each number has one form, so `==` compares values.
pub spec type Real { top: Int, bottom: Int } where is_lowest(top, bottom)

spec fn is_lowest(top: Int, bottom: Int) -> Bool {
  opaque

  claim if result { bottom > 0 }

  bottom > 0 and every smaller in 1..bottom { not clears(smaller, top, bottom) }
}

// Whether the factor makes top / bottom a whole number.
spec fn clears(factor: Int, top: Int, bottom: Int) -> Bool {
  opaque

  bottom > 0 and top * factor % bottom == 0
}

pub spec fn ratio(top: Int, bottom: Int) -> Real {
  opaque

  require bottom > 0
  decreases bottom
  claim result.top * bottom == top * result.bottom

  smaller = range_list(1, bottom).first_where(each => clears(each, top, bottom)) else {
    prove every each in 1..bottom { range_list(1, bottom)[each - 1] == each }
    return Real { top, bottom }
  }

  lowest = ratio(top * smaller / bottom, smaller)
  proof chain(lowest.top, lowest.bottom, top * smaller / bottom, smaller, top, bottom)
  lowest
}

pub spec fn zero() -> Real {
  opaque

  ratio(0, 1)
}

pub spec fn one() -> Real {
  opaque

  ratio(1, 1)
}

pub spec fn Real.plus(self, other: Real) -> Real {
  opaque

  ratio(@top * other.bottom + other.top * @bottom, @bottom * other.bottom)
}

pub spec fn Real.negated(self) -> Real {
  opaque

  ratio(-@top, @bottom)
}

pub spec fn Real.minus(self, other: Real) -> Real { @plus(other.negated()) }

pub spec fn Real.times(self, other: Real) -> Real {
  opaque

  ratio(@top * other.top, @bottom * other.bottom)
}

pub spec fn Real.squared(self) -> Real { @times(self) }

// This is only the inverse of a positive number.
pub spec fn Real.inverse(self) -> Real {
  opaque

  ratio(@bottom, max(@top, 1))
}

pub spec fn Real.is_at_most(self, other: Real) -> Bool {
  opaque

  @top * other.bottom <= other.top * @bottom
}

pub spec fn Real.is_positive(self) -> Bool { not @is_at_most(zero()) }

pub spec fn Real.abs(self) -> Real {
  opaque

  if zero().is_at_most(self) { self } else { @negated() }
}
