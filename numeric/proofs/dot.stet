// Why `dot` holds the exact dot product, however many terms it has.
part of approx

import ../../exact/vectors { partial_dot }

// The sum of the values' first n products, in squared units.
spec fn middle_of(xs: [Approx], ys: [Approx], n: Int) -> Int {
  if not (0 < n <= min(xs.size, ys.size)) { return 0 }
  middle_of(xs, ys, n - 1) + units(xs[n - 1].value) * units(ys[n - 1].value)
}

// How far the factors' errors can move that.
spec fn spread_of(xs: [Approx], ys: [Approx], n: Int) -> Int {
  if not (0 < n <= min(xs.size, ys.size)) { return 0 }
  spread_of(xs, ys, n - 1) + inherited_units(xs[n - 1], ys[n - 1])
}

// Whether the loop's three totals account for the first n terms.
spec fn has_added(
  xs: [Approx],
  ys: [Approx],
  n: Int,
  value: F64,
  inherited: F64,
  rounded: F64,
) -> Bool {
  opaque

  every x: Vector, y: Vector {
    if hold(xs, x) and hold(ys, y) and is_number(inherited) and is_number(rounded) {
      accounts_for(
        partial_dot(x, y, n),
        value,
        inherited,
        rounded,
        n,
        middle_of(xs, ys, n),
        spread_of(xs, ys, n),
      )
    }
  }
}

proof fn adds_nothing(xs: [Approx], ys: [Approx]) {
  claim has_added(xs, ys, 0, 0.0, 0.0, 0.0)

  ratios_equal(0, scale() * scale(), 0, 1)
  prove is_around(zero(), 0, 0)
}

proof fn adds_term(xs: [Approx], ys: [Approx], n: Int, value: F64, inherited: F64, rounded: F64) {
  require 0 <= n < xs.size, xs.size == ys.size, n <= 1 << 48

  spec product = xs[n].value * ys[n].value
  spec more_inherited = inherited + inherited_error(xs[n], ys[n])
  spec more_rounded = rounded + (product.abs() + (value + product).abs())

  require has_added(xs, ys, n, value, inherited, rounded)

  claim has_added(xs, ys, n + 1, value + product, more_inherited, more_rounded)

  (middle, spread) = (middle_of(xs, ys, n), spread_of(xs, ys, n))
  prove every x: Vector, y: Vector {
    if hold(xs, x) and hold(ys, y) and is_number(more_inherited) and is_number(more_rounded) {
      accounts_for(
        partial_dot(x, y, n + 1),
        value + product,
        more_inherited,
        more_rounded,
        n + 1,
        middle_of(xs, ys, n + 1),
        spread_of(xs, ys, n + 1),
      )
    }
  } by {
    sum_rounds(inherited, inherited_error(xs[n], ys[n]))
    sum_rounds(rounded, product.abs() + (value + product).abs())
    inherits_term(
      xs[n],
      ys[n],
      x.at(n),
      y.at(n),
      partial_dot(x, y, n),
      inherited,
      n,
      middle,
      spread,
    )
    rounds_term(xs[n].value, ys[n].value, value, rounded, n, middle)
  }
}

proof fn inherits_term(
  a: Approx,
  b: Approx,
  x: Real,
  y: Real,
  total: Real,
  inherited: F64,
  n: Int,
  middle: Int,
  spread: Int,
) {
  spec wider = spread + inherited_units(a, b)

  require a.holds(x), b.holds(y), is_number(inherited + inherited_error(a, b)), 0 <= n <= 1 << 48
  require is_around(total, middle, spread), nearly_bounds(inherited, spread, n + 3, 2 * n)

  claim is_around(total.plus(x.times(y)), middle + units(a.value) * units(b.value), wider)
  claim nearly_bounds(inherited + inherited_error(a, b), wider, n + 4, 2 * n + 2)

  inherits(a, b, x, y)
  around_adds(
    total,
    middle,
    spread,
    x.times(y),
    units(a.value) * units(b.value),
    inherited_units(a, b),
  )
  adds(inherited, inherited_error(a, b), spread, inherited_units(a, b), n + 3, 2 * n, 2)
}

proof fn rounds_term(a: F64, b: F64, value: F64, rounded: F64, n: Int, middle: Int) {
  spec sizes = (a * b).abs() + (value + a * b).abs()
  spec was_off = (units(value) * scale() - middle).abs() - n * scale()
  spec off =
    (units(value + a * b) * scale() - middle - units(a) * units(b)).abs() - (n + 1) * scale()

  require is_number(rounded + sizes), 0 <= n <= 1 << 48
  require nearly_bounds(rounded, was_off * (1 << 53), n + 1, 0)

  claim nearly_bounds(rounded + sizes, off * (1 << 53), n + 2, 0)

  (product, total) = ((a * b).abs(), (value + a * b).abs())
  sum_rounds(rounded, sizes)
  sum_rounds(product, total)
  sum_rounds(value, a * b)
  product_rounds(a, b)

  added = units(product) * scale() + units(total) * scale()
  prove units(product) == units(a * b).abs() and units(total) == units(value + a * b).abs()
  errors_add(middle, units(value), units(a) * units(b), units(a * b), units(value + a * b))
  adds(product, total, units(product) * scale(), units(total) * scale(), 0, 0, 0)
  adds(rounded, sizes, was_off * (1 << 53), added, n + 1, 0, 0)
}

proof fn errors_add(middle: Int, value: Int, exact_product: Int, product: Int, total: Int) {
  spec added = (total * scale() - middle - exact_product).abs() - (value * scale() - middle).abs()

  require ((product * scale() - exact_product).abs() - scale()) * (1 << 53)
    <= product.abs() * scale()
  require (total - value - product).abs() * (1 << 53) <= total.abs()

  claim (added - scale()) * (1 << 53) <= (product.abs() + total.abs()) * scale()
}

proof fn dot_holds(xs: [Approx], ys: [Approx], value: F64, inherited: F64, rounded: F64) {
  require xs.size <= 1 << 48, has_added(xs, ys, xs.size, value, inherited, rounded)

  spec error = total_error(inherited, rounded, xs.size)
  claim every x: Vector, y: Vector {
    if hold(xs, x) and hold(ys, y) { Approx { value, error }.holds(x.dot(y)) }
  } by {
    if is_number(error) {
      total_is_number(inherited, rounded, xs.size)
      total_holds(
        partial_dot(x, y, xs.size),
        value,
        inherited,
        rounded,
        xs.size,
        middle_of(xs, ys, xs.size),
        spread_of(xs, ys, xs.size),
      )
    }
  }
}
