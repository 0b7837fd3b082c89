// Vectors of Reals, and the laws of their dot product.
import ./floats { real }
import ./reals { Real, compare, have_ruler, one, ratio, ratios_add, times_associates, zero }

pub spec data Vector { items: List<Real> }

pub spec fn Vector.size(self) -> Int { @items.size }

pub spec fn Vector.at(self, i: Int) -> Real {
  opaque
  @items.get(i) else zero()
}

pub spec fn Vector.filled_by(size: Int, item: fn(Int) -> Real) -> Vector {
  claim result.size() == max(size, 0) and every i in 0..size { result.at(i) == item(i) }

  Vector { items: range_list(0, size).map(i => item(i)) }
}

pub spec fn Vector.of(floats: [F64]) -> Vector {
  opaque

  claim result.size() == floats.size
    and every i in 0..floats.size { result.at(i) == real(floats[i]) }

  Vector.filled_by(floats.size, i => real(floats.get(i) else 0.0))
}

pub spec fn Vector.filled(size: Int, item: Real) -> Vector {
  opaque

  claim result.size() == max(size, 0) and every i in 0..size { result.at(i) == item }

  Vector.filled_by(size, _ => item)
}

// The vector whose only coordinate is this one.
pub spec fn Vector.along(size: Int, coordinate: Int, length: Real) -> Vector {
  opaque

  claim result.size() == max(size, 0)
  claim every i in 0..size {
    result.at(i) == if i == coordinate { length } else { zero() }
  }

  Vector.filled_by(size, i => if i == coordinate { length } else { zero() })
}

pub spec fn Vector.plus(self, other: Vector) -> Vector {
  opaque

  claim result.size() == @size()
    and every i in 0..@size() { result.at(i) == @at(i).plus(other.at(i)) }

  Vector.filled_by(@size(), i => @at(i).plus(other.at(i)))
}

pub spec fn Vector.minus(self, other: Vector) -> Vector {
  opaque

  claim result.size() == @size()
    and every i in 0..@size() { result.at(i) == @at(i).minus(other.at(i)) }

  Vector.filled_by(@size(), i => @at(i).minus(other.at(i)))
}

pub spec fn Vector.scaled(self, factor: Real) -> Vector {
  opaque

  claim result.size() == @size() and every i in 0..@size() { result.at(i) == @at(i).times(factor) }

  Vector.filled_by(@size(), i => @at(i).times(factor))
}

pub spec fn Vector.negated(self) -> Vector {
  opaque

  claim result.size() == @size() and every i in 0..@size() { result.at(i) == @at(i).negated() }

  Vector.filled_by(@size(), i => @at(i).negated())
}

pub spec fn Vector.joined(self, other: Vector) -> Vector {
  opaque

  claim result.size() == @size() + other.size()
  claim every i in 0..result.size() {
    result.at(i) == if i < @size() { @at(i) } else { other.at(i - @size()) }
  }

  Vector.filled_by(@size() + other.size(), i => if i < @size() {
    @at(i)
  } else {
    other.at(i - @size())
  })
}

pub spec fn Vector.dot(self, other: Vector) -> Real {
  opaque
  partial_dot(self, other, @size())
}

// The dot product of the first n coordinates.
pub spec fn partial_dot(x: Vector, y: Vector, n: Int) -> Real {
  if n <= 0 {
    zero()
  } else {
    partial_dot(x, y, n - 1).plus(x.at(n - 1).times(y.at(n - 1)))
  }
}

pub spec fn Vector.squared(self) -> Real { @dot(self) }

pub spec fn Vector.is_in_ball(self) -> Bool { @dot(self).is_at_most(one()) }

pub proof fn vectors_equal(x: Vector, y: Vector) {
  require x.size() == y.size(), every i in 0..x.size() { x.at(i) == y.at(i) }
  claim x == y
}

// Does what `compare` does for two vectors, at a coordinate where they would differ.
pub proof fn compare_vectors(x: Vector, y: Vector) {
  spec i = last_difference(x, y, x.size())

  require x.size() == y.size()

  claim x == y or (0 <= i < x.size() and x.at(i) != y.at(i) and have_ruler(x.at(i), y.at(i)))

  compare(x.at(i), y.at(i))
}

spec fn last_difference(x: Vector, y: Vector, n: Int) -> Int {
  opaque

  claim if result < 0 {
    every i in 0..n { x.at(i) == y.at(i) }
  } else {
    result < n and x.at(result) != y.at(result)
  }

  if n <= 0 {
    -1
  } else if x.at(n - 1) != y.at(n - 1) {
    n - 1
  } else {
    last_difference(x, y, n - 1)
  }
}

// The laws below come from these, which compare dot products term by term.

pub proof fn terms_add(a: Vector, b: Vector, c: Vector, d: Vector, e: Vector, f: Vector, n: Int) {
  require every i in 0..n {
    a.at(i).times(b.at(i)) == c.at(i).times(d.at(i)).plus(e.at(i).times(f.at(i)))
  }

  claim partial_dot(a, b, n) == partial_dot(c, d, n).plus(partial_dot(e, f, n))

  if n > 0 { terms_add(a, b, c, d, e, f, n - 1) }
  compare(partial_dot(a, b, n), partial_dot(c, d, n).plus(partial_dot(e, f, n)))
}

pub proof fn terms_scale(a: Vector, b: Vector, c: Vector, d: Vector, factor: Real, n: Int) {
  require every i in 0..n {
    a.at(i).times(b.at(i)) == c.at(i).times(d.at(i)).times(factor)
  }

  claim partial_dot(a, b, n) == partial_dot(c, d, n).times(factor)

  if n > 0 { terms_scale(a, b, c, d, factor, n - 1) }
  prove zero().times(factor) == zero() by { compare(zero(), zero()) }
  last = c.at(n - 1).times(d.at(n - 1))
  compare(partial_dot(a, b, n), partial_dot(c, d, n - 1).plus(last).times(factor))
}

pub proof fn terms_order(a: Vector, b: Vector, c: Vector, d: Vector, n: Int) {
  require every i in 0..n { a.at(i).times(b.at(i)).is_at_most(c.at(i).times(d.at(i))) }
  claim partial_dot(a, b, n).is_at_most(partial_dot(c, d, n))

  if n > 0 { terms_order(a, b, c, d, n - 1) }
  compare(partial_dot(a, b, n), partial_dot(c, d, n))
}

pub proof fn terms_equal(a: Vector, b: Vector, c: Vector, d: Vector, n: Int) {
  require every i in 0..n { a.at(i).times(b.at(i)) == c.at(i).times(d.at(i)) }
  claim partial_dot(a, b, n) == partial_dot(c, d, n)

  if n > 0 { terms_equal(a, b, c, d, n - 1) }
}

pub proof fn dot_commutes(x: Vector, y: Vector) {
  require x.size() == y.size()
  claim x.dot(y) == y.dot(x)

  prove every i in 0..x.size() { x.at(i).times(y.at(i)) == y.at(i).times(x.at(i)) }
}

pub proof fn dot_of_sum(h: Vector, x: Vector, y: Vector) {
  require x.size() == h.size()
  claim h.dot(x.plus(y)) == h.dot(x).plus(h.dot(y))

  prove every i in 0..h.size() {
    h.at(i).times(x.plus(y).at(i)) == h.at(i).times(x.at(i)).plus(h.at(i).times(y.at(i)))
  } by {
    compare(h.at(i).times(x.at(i).plus(y.at(i))), zero())
  }

  terms_add(h, x.plus(y), h, x, h, y, h.size())
}

pub proof fn dot_of_difference(h: Vector, x: Vector, y: Vector) {
  require x.size() == h.size()
  claim h.dot(x.minus(y)) == h.dot(x).minus(h.dot(y))

  prove every i in 0..h.size() { x.minus(y).plus(y).at(i) == x.at(i) } by {
    compare(x.minus(y).plus(y).at(i), x.at(i))
  }

  vectors_equal(x.minus(y).plus(y), x)
  dot_of_sum(h, x.minus(y), y)
  compare(h.dot(x.minus(y)), h.dot(x).minus(h.dot(y)))
}

pub proof fn dot_of_scaled(h: Vector, x: Vector, factor: Real) {
  require x.size() == h.size()
  claim h.dot(x.scaled(factor)) == h.dot(x).times(factor)
  claim x.scaled(factor).dot(h) == x.dot(h).times(factor)

  prove every i in 0..h.size() {
    h.at(i).times(x.scaled(factor).at(i)) == h.at(i).times(x.at(i)).times(factor)
  } by {
    times_associates(h.at(i), x.at(i), factor)
  }

  terms_scale(h, x.scaled(factor), h, x, factor, h.size())
  dot_commutes(h, x)
}

pub proof fn negation_scales(x: Vector) { claim x.negated() == x.scaled(one().negated()) }

pub proof fn dot_along(h: Vector, coordinate: Int, length: Real) {
  spec x = Vector.along(h.size(), coordinate, length)

  require 0 <= coordinate < h.size()

  claim h.dot(x) == h.at(coordinate).times(length) and x.dot(h) == h.dot(x)

  one_term(h, x, coordinate, h.size())
}

pub proof fn dot_of_zero(h: Vector) {
  claim h.dot(Vector.filled(h.size(), zero())) == zero()

  one_term(h, Vector.filled(h.size(), zero()), -1, h.size())
}

proof fn one_term(h: Vector, x: Vector, kept: Int, n: Int) {
  spec term = if 0 <= kept < n { h.at(kept).times(x.at(kept)) } else { zero() }

  require every i in 0..n { i == kept or x.at(i) == zero() }

  claim partial_dot(h, x, n) == term

  if n > 0 { one_term(h, x, kept, n - 1) }
  compare(partial_dot(h, x, n), term)
}

pub proof fn dot_of_joined(a: Vector, b: Vector, x: Vector, y: Vector) {
  require a.size() == x.size(), b.size() == y.size()
  claim a.joined(b).dot(x.joined(y)) == a.dot(x).plus(b.dot(y))

  joined_terms(a, b, x, y, b.size())
}

proof fn joined_terms(a: Vector, b: Vector, x: Vector, y: Vector, n: Int) {
  spec joined = partial_dot(a.joined(b), x.joined(y), a.size() + n)

  require a.size() == x.size(), b.size() == y.size(), 0 <= n <= b.size()

  claim joined == partial_dot(a, x, a.size()).plus(partial_dot(b, y, n))

  if n > 0 { joined_terms(a, b, x, y, n - 1) }

  compare(joined, partial_dot(a, x, a.size()).plus(partial_dot(b, y, n)))
}

pub proof fn ones_count(n: Int) {
  spec ones = Vector.filled(n, one())

  require n >= 0

  claim ones.squared() == ratio(n, 1)

  first_ones_count(ones, n)
}

proof fn first_ones_count(ones: Vector, n: Int) {
  require n >= 0, every i in 0..n { ones.at(i) == one() }
  claim partial_dot(ones, ones, n) == ratio(n, 1)

  if n > 0 { first_ones_count(ones, n - 1) }
  ratios_add(n - 1, 1, 1, 1)
}
