// Lets the prover settle a comparison of Reals with its own arithmetic on whole numbers.
//
// `compare(x, y)` lays a ruler beside every Real in the proof. Its ticks are so fine that x and y
// are a thousand apart if they differ at all, and a sum is off by one tick at most. So any equality
// or order of x and y that follows from adding up known facts is found, with products multiplied
// out.
part of reals

pub proof fn compare(x: Real, y: Real) {
  claim have_ruler(x, y)

  if x.top * y.bottom == y.top * x.bottom { is_unique(x, y) }
}

pub spec fn have_ruler(x: Real, y: Real) -> Bool {
  n = 1000 * x.bottom * y.bottom
  is_ruler(n)
    and zero().ticks(n) == 0
    and one().ticks(n) >= 1000
    and (x == y or (x.ticks(n) - y.ticks(n)).abs() >= 1000)
    and x.is_at_most(y) == (x.ticks(n) <= y.ticks(n))
}

spec fn is_ruler(per_unit: Int) -> Bool {
  opaque

  claim if result { per_unit > 0 }

  per_unit > 0
}

spec fn Real.ticks(self, per_unit: Int) -> Int {
  opaque

  (@top * per_unit).floor_div(@bottom)
}

proof fn ticks_of_ratio(a: Int, b: Int, n: Int) {
  require b > 0
  claim ratio(a, b).ticks(n) * b <= a * n < (ratio(a, b).ticks(n) + 1) * b
}

proof fn ticks_are_near(x: Real, n: Int) {
  claim x.ticks(n) * x.bottom <= x.top * n < (x.ticks(n) + 1) * x.bottom
}

proof fn ticks_add(x: Real, y: Real, n: Int) {
  about x.plus(y), is_ruler(n)
  claim 0 <= x.plus(y).ticks(n) - x.ticks(n) - y.ticks(n) <= 1

  ticks_are_near(x, n)
  ticks_are_near(y, n)
  ticks_of_ratio(x.top * y.bottom + y.top * x.bottom, x.bottom * y.bottom, n)
}

proof fn ticks_negate(x: Real, n: Int) {
  about x.negated(), is_ruler(n)
  claim -1 <= x.negated().ticks(n) + x.ticks(n) <= 0

  ticks_are_near(x, n)
}

proof fn ticks_keep_order(x: Real, y: Real, n: Int) {
  about x.is_at_most(y), is_ruler(n)

  require n > 0

  claim if x.is_at_most(y) { x.ticks(n) <= y.ticks(n) } else { y.ticks(n) <= x.ticks(n) }

  ticks_are_near(x, n)
}

proof fn ticks_of_abs(x: Real, n: Int) {
  about x.abs(), is_ruler(n)

  require n > 0

  claim (x.abs().ticks(n) - x.ticks(n).abs()).abs() <= 1

  ticks_negate(x, n)
}

proof fn product_basics(x: Real, y: Real, n: Int) {
  about x.times(y), is_ruler(n)
  claim x.times(y) == y.times(x)
  claim if y == zero() { x.times(y) == zero() }
  claim if y == one() { x.times(y) == x }

  times_zero_and_one(x)
}

proof fn product_of_sum(x: Real, y: Real, z: Real, n: Int) {
  about x.times(y.plus(z)), is_ruler(n)
  claim x.times(y.plus(z)) == x.times(y).plus(x.times(z))

  times_distributes(x, y, z)
}

proof fn product_of_negation(x: Real, y: Real, n: Int) {
  about x.times(y.negated()), is_ruler(n)
  claim x.times(y.negated()) == x.times(y).negated()

  times_negates(x, y)
}

proof fn product_of_difference(x: Real, y: Real, z: Real, n: Int) {
  about x.times(y.minus(z)), is_ruler(n)
  claim x.times(y.minus(z)) == x.times(y).minus(x.times(z))

  times_distributes(x, y, z.negated())
  times_negates(x, z)
}
