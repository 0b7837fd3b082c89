// Encloses the Minkowski sum of two regions: every point of one, plus every point of the other.
import ../exact/vectors { Vector }
import ../numeric/approx
import ../numeric/rows
import ./components
import ./history { usual_roundings }
import ./noise { Noise }
import ./region { Measure, Parts, Region, added, adds_points }
import ./weights { Weights }

pub fn sum(first: Region, second: Region, measure: Measure) -> Region {
  require first.dimension() == second.dimension()

  claim every x: Vector, y: Vector {
    if first.holds(x) and second.holds(y) { result.holds(x.plus(y)) }
  }

  center = approx.add(first.center, second.center)
  joined = first.axes.beside(second.axes)
  noise = Noise(center, joined, rows.add(first.margin.radii(), second.margin.radii()))
  tilt_share =
    noise.tilt_share(joined, () => noise.span(first.axes).beside(noise.span(second.axes)))

  weights = match measure {
    :trace => Weights.for_least_trace(first.axes, second.axes)
    :volume => weights_for_least_volume(first, second, noise.with_share(tilt_share))
  }

  (generators, usual) = (weights.join(first.axes, second.axes), usual_roundings(center, joined))
  total = Region.enclosing_both(center, generators, first.margin, second.margin, usual, tilt_share)
  prove every p: Parts, q: Parts {
    if p.are_of(first) and q.are_of(second) { total.holds(p.point().plus(q.point())) }
  } by {
    adds_points(p, q, weights)
    prove added(p, q, weights).fit(center, generators, first.margin)
  }

  total.settled_after(first, second)
}

fn weights_for_least_volume(first: Region, second: Region, noise: [F64]) -> Weights {
  require first.dimension() == second.dimension()

  found = components.decompose(first.axes, second.axes, noise)

  // A flat component counts as being as thick as its noise. So it has no say in the weights, unless
  // they would stretch it into a real axis.
  Weights.minimizing(
    (a, b) => found.sum(each => max(each.spread(a, b), each.noise * each.noise).ln())
  )
}
