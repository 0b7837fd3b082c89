// What the claims mean by their words. None of this is compiled. It keeps its own wording of each
// rule, even where the code has one like it, so that one slip can't change both.
part of ellipsoid

// Whether an exact point is in the ellipsoid or its margin, and within any bounds. The claims
// follow a point from the call that makes a region, through each operation, to `extent`, `bounds`
// and `contains`.
spec fn Ellipsoid.holds(self, x: Vector) -> Bool {
  @region.holds(x) and (if @box is some(box) { box.holds(x) } else { true })
}

spec fn Interval.holds(self, x: Real) -> Bool {
  (@low == -F64.infinity() or (@low.is_finite() and real(@low).is_at_most(x)))
    and (@high == F64.infinity() or (@high.is_finite() and x.is_at_most(real(@high))))
}

// Whether the ellipsoid is the very same as the other's, or else smaller.
spec fn Ellipsoid.is_same_or_smaller(self, other: Ellipsoid, measure: Measure) -> Bool {
  identical(@region, other.region) or @is_smaller(other, measure)
}

// Whether no bound is further out than the other region's, if that has any.
spec fn Ellipsoid.keeps_within(self, other: Ellipsoid) -> Bool {
  outer = other.box else return true
  @box is some(box) and box.is_inside(outer)
}

// Says what the claims mean by a miss, without `Interval.misses`.
spec fn are_disjoint(first: Interval, second: Interval) -> Bool {
  first.high < second.low or second.high < first.low
}

// What the claims mean by good input. A call only refuses that if it overflows.
spec fn is_vector(numbers: [F64], size: Int) -> Bool {
  numbers.size == size and every x in numbers { x.is_finite() }
}

spec fn are_vectors(list: [List<F64>], size: Int) -> Bool {
  every numbers in list { is_vector(numbers, size) }
}

spec fn is_radius(x: F64) -> Bool { x.is_finite() and x >= 0.0 }

spec fn are_radii(numbers: [F64], size: Int) -> Bool {
  numbers.size == size and every x in numbers { is_radius(x) }
}

spec fn is_in_bounds(x: Vector, bounds: [Interval]) -> Bool {
  x.size() == bounds.size and every i in 0..bounds.size { bounds[i].holds(x.at(i)) }
}

spec fn is_in_ball(u: Vector, size: Int) -> Bool { u.size() == size and u.is_in_ball() }

spec fn is_in_box(offset: Vector, half_widths: [F64]) -> Bool {
  offset.size() == half_widths.size
    and every i in 0..offset.size() { offset.at(i).abs().is_at_most(real(half_widths[i])) }
}
