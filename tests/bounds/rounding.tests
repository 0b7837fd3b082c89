// Bounds against interval arithmetic with no rounding, to the figure that REFERENCE.md promises.
import ellipsoid { Ellipsoid, Interval, Measure }
import random { Rng }
import ../support/exact { Exact }
import ../support/helpers { between, bounded }
import ../support/samples { draw_direction, draw_units, draw_vector }

// Returns a region whose ellipsoid is wider than its box, and may be far from the origin.
fn draw_boxed_region(edit rng: Rng, units: [F64], measure: Measure) -> Ellipsoid {
  center = draw_vector(edit rng, units, [0.0, 1.0, 1e7][rng.below(3)])
  bounds = List.filled_by(units.size, i => {
    between(center[i] - units[i] * rng.float(), center[i] + units[i] * rng.float())
  })

  bounded(Ellipsoid.from_radii(center, units.map(unit => 10.0 * unit)), bounds, measure)
}

// Whether factor * x, for each x in the bounds, is at most the sum of the terms' highest values.
// Each term may add 1e-15 of the sum of their sizes.
fn is_below(bounds: Interval, factor: F64, factors: [F64], terms: [Interval]) -> Bool {
  var total = Exact(0.0), size = 0.0
  for i, term in terms {
    end = if factors[i] > 0.0 { term.high } else { term.low }
    total = total.plus(Exact(factors[i]).times(Exact(end)))
    size += (factors[i] * end).abs()
  }

  reach = Exact(factor).times(Exact(if factor > 0.0 { bounds.high } else { bounds.low }))
  reach.is_at_most(total.plus(Exact(F64(terms.size) * 1e-15 * size + 1e-280)))
}

// Whether the bounds, times the factor, are within the interval for that sum.
fn is_within(bounds: Interval, factor: F64, factors: [F64], terms: [Interval]) -> Bool {
  is_below(bounds, factor, factors, terms)
    and is_below(bounds, -factor, factors.map(x => -x), terms)
}

test "a step's bounds are never wider than interval arithmetic, but for rounding" (
  seed: u64,
  measure: Measure,
) {
  var rng = random.new(seed)
  units = draw_units(edit rng)
  (region, other) =
    (draw_boxed_region(edit rng, units, measure), draw_boxed_region(edit rng, units, measure))
  (box, direction) = (region.bounds(), draw_direction(edit rng, units))
  image = region.map([direction]).bounds()[0]
  expect is_within(image, 1.0, direction, box)

  offset = draw_vector(edit rng, units)
  (moved, total) = (region.shift(offset).bounds(), region.sum(other, measure).bounds())
  for i, side in box {
    expect is_within(moved[i], 1.0, [1.0, 1.0], [side, between(offset[i], offset[i])])
    expect is_within(total[i], 1.0, [1.0, 1.0], [side, other.bounds()[i]])
  }

  // A coordinate's term is the strip, less the other terms.
  ends = List.filled_by(2, _ => image.low + (image.high - image.low) * rng.float()).sorted()
  cut = region.cut(direction, ends[0], ends[1], measure) else panic("the strip meets the box")
  for i, side in cut.bounds() {
    factors = List.filled_by(box.size, j => if j == i { 1.0 } else { -direction[j] })
    terms = List.filled_by(box.size, j => if j == i { between(ends[0], ends[1]) } else { box[j] })
    expect is_within(side, direction[i], factors, terms)
    expect box[i].low <= side.low and side.high <= box[i].high
  }
}
