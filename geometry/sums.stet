// Encloses the Minkowski sum of two regions: every point of one, plus every point of the other.
import ../exact/vectors { Vector }
import ../numeric/approx { exact }
import ../numeric/matrix { Matrix }
import ../numeric/rows
import ./components
import ./grain { Grain }
import ./noise { Noise, headroom }
import ./region { Measure, Parts, Region, added, adds_points }
import ./weights { Weights }

pub fn sum(first: Region, second: Region, measure: Measure) -> Region {
  require first.dimension() == second.dimension()

  claim every x: Vector, y: Vector {
    if first.holds(x) and second.holds(y) { result.holds(x.plus(y)) }
  }

  joined = first.axes.beside(second.axes)
  carried = rows.add(first.margin.radii(), second.margin.radii())
  noise = Noise(approx.add(first.center, second.center), joined, carried)
  tilt_share =
    noise.tilt_share(joined, () => noise.span(first.axes).beside(noise.span(second.axes)))

  is_first_longer = second.trace() <= first.trace()
  long = if is_first_longer { first } else { second }
  short = if is_first_longer { second } else { first }
  level = leveled(short, long, noise.with_share(headroom * tilt_share)) else short

  // The terms keep their order, which decides how the sum rounds.
  left = if is_first_longer { long } else { level }
  right = if is_first_longer { level } else { long }
  weighted_sum(left, right, measure, noise, tilt_share).settled(:sum(first, second))
}

// Takes out a short region's tilt from a long one, if it's within `max_tilt` in each coordinate.
// The sum would stretch the tilt along with the region, and could make an axis of it.
fn leveled(short: Region, long: Region, max_tilt: [F64]) -> Region? {
  require long.dimension() == short.dimension(), max_tilt.size == short.dimension()

  claim if result is some(level) { level.dimension() == short.dimension() }
  claim every x: Vector {
    if result is some(level) and short.holds(x) { level.holds(x) }
  }

  if short.rank() == 0 or max(short.rank(), long.rank()) == short.dimension() { return none }

  // Only a region that has been through more than a step's rounding can have been tilted by it.
  noise = short.noise()
  if is_within(noise.carried, noise.fresh) { return none }

  // The long axes have most of the say in the plane that fits them all.
  joined = short.axes.beside(long.axes)
  basis = rows.orthonormalize(joined.values(), joined.width, max_tilt).basis
  if basis.size == short.dimension() { return none }
  own_part = Matrix.filled_by(basis.size, short.rank(), (i, j) => exact(basis[i][j]))
  level = joined.times_transposed(Matrix.of_rows(basis, joined.width)).times(own_part).values()
  axes = Matrix.of_rows(level, short.rank())

  is_level = is_within(short.axes.minus(axes).row_bounds(), noise.fresh)
  if is_level { none } else { short.tilted_to(axes) }
}

fn is_within(lengths: [F64], limits: [F64]) -> Bool {
  require lengths.size == limits.size

  every i in 0..lengths.size { lengths[i] <= limits[i] }
}

// The fraction `tilt_share` of the margins counts as noise.
fn weighted_sum(
  first: Region,
  second: Region,
  measure: Measure,
  noise: Noise,
  tilt_share: F64,
) -> Region {
  require first.dimension() == second.dimension()

  claim result.dimension() == first.dimension()
  claim every x: Vector, y: Vector {
    if first.holds(x) and second.holds(y) { result.holds(x.plus(y)) }
  }

  weights = match measure {
    :trace => Weights.for_least_trace(first.axes, second.axes)
    :volume => weights_for_least_volume(first, second, noise.with_share(tilt_share))
  }

  center = approx.add(first.center, second.center)
  generators = weights.join(first.axes, second.axes)
  spec unslid = generators
  (axes, margin) = Grain(center, generators).sum_around(generators, first.margin, second.margin)
  total = Region.enclosing(center, axes, margin, tilt_share)
  prove every p: Parts, q: Parts {
    if p.are_of(first) and q.are_of(second) { total.holds(p.point().plus(q.point())) }
  } by {
    adds_points(p, q, weights)
    prove added(p, q, weights).fit(center, unslid, first.margin)
    prove added(p, q, weights).with_more(q.m).can_fit(axes, margin)
  }

  total
}

fn weights_for_least_volume(first: Region, second: Region, noise: [F64]) -> Weights {
  require first.dimension() == second.dimension()

  found = components.decompose(first.axes, second.axes, noise)

  // A flat component counts as being as thick as its noise. So it has no say in the weights, unless
  // they would stretch it into a real axis.
  Weights.minimizing(
    (a, b) => found.sum(each => max(each.spread(a, b), each.noise * each.noise).ln())
  )
}
