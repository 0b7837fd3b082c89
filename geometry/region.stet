// An ellipsoid together with its margin. Nothing here checks its input or looks for overflow.
part sliding, proofs/enclosure, proofs/steps, proofs/slides

import ../exact/floats { floats_round_correctly }
import ../exact/forms { is_inside }
import ../exact/matrices { Linear }
import ../exact/vectors { Vector }
import ../numeric/approx { Approx, bound_each, exact, hold }
import ../numeric/matrix { Matrix }
import ../numeric/rows
import ./history { usual_roundings }
import ./margin { Margin }
import ./noise { Noise }
import ./planes
import ./weights { Weights }

// README.md promises these limits on the margin. The second is for regions near underflow.
const max_relative_margin = 1e-6
const negligible_margin = 1e-130

pub type Measure = volume | trace

// The points center + axes * u + m, where u is in the unit ball and m is in the margin. The center
// and the axes have no errors. The axes are columns, and a flat region has fewer of them.
pub type Region {
  pub readonly center: List<Approx>,
  pub readonly axes: Matrix,
  pub readonly margin: Margin,

  // The normals of planes that a flat region has been keeping to. They don't change what it holds.
  pub readonly normals: List<List<F64>> = [],
} where axes.height == center.size and margin.dimension() == center.size
  // Its size is fixed by its dimension, however many steps led to it.
  claim @axes.width <= @center.size and @normals.size <= @center.size
  claim every normal in @normals { normal.size == @center.size }

pub Region is Equal

// The exact numbers that a point of a region is made from.
pub spec data Parts { center: Vector, axes: Linear, u: Vector, m: Vector }

pub spec fn Parts.point(self) -> Vector { @center.plus(@axes.apply(@u)).plus(@m) }

pub spec fn Parts.fit(self, center: [Approx], axes: Matrix, margin: Margin) -> Bool {
  hold(center, @center)
    and axes.holds(@axes)
    and @u.size() == axes.width
    and @u.is_in_ball()
    and margin.holds(@m)
}

pub spec fn Parts.are_of(self, region: Region) -> Bool {
  @fit(region.center, region.axes, region.margin)
}

// Whether x is in the region or its margin.
pub spec fn Region.holds(self, x: Vector) -> Bool { is_made_of(x, @center, @axes, @margin) }

spec fn is_made_of(x: Vector, center: [Approx], axes: Matrix, margin: Margin) -> Bool {
  opaque

  claim if result { x.size() == center.size }

  any parts: Parts { parts.fit(center, axes, margin) and parts.point() == x }
}

// Returns a region that holds center + generators * u + m, for any u in the unit ball, any m in the
// margin, and any center and generators within their errors. There may be any number of generators.
//
// An axis is left out if it's within those errors. A step that could turn a tilt into an axis lets
// the fraction `tilt_share` of the margin count as well.
pub fn Region.enclosing(
  center: [Approx],
  generators: Matrix,
  margin: Margin,
  tilt_share: F64 = 0.0,
) -> Region {
  require generators.height == center.size, margin.dimension() == center.size

  claim result.dimension() == center.size
  claim every parts: Parts {
    if parts.fit(center, generators, margin) { result.holds(parts.point()) }
  }

  noise = Noise(center, generators, margin.radii()).with_share(tilt_share)
  found = rows.orthonormalize(generators.values(), generators.width, noise)
  basis = Matrix.of_rows(found.basis, generators.width)
  factor = generators.times_transposed(basis).rounded()
  Region.factored(center, generators, margin, factor, basis)
}

// Does the work of `enclosing`, given a guess that the generators are about factor * basis.
fn Region.factored(
  center: [Approx],
  generators: Matrix,
  margin: Margin,
  factor: Matrix,
  basis: Matrix,
) -> Region {
  require generators.height == center.size, basis.height <= center.size

  claim every parts: Parts, f: Linear, b: Linear {
    if parts.fit(center, generators, margin) and factor.holds(f) and basis.holds(b) {
      result.holds(parts.point())
    }
  }

  // However bad the guess is, generators * u = factor * (basis * u) + residual * u.
  residuals = generators.minus(factor.times(basis)).row_bounds()
  stretch = basis.stretch_bound()
  region = Region.rounded(approx.widen(center, residuals), factor.scaled(stretch), margin)
  prove every parts: Parts, f: Linear, b: Linear {
    if parts.fit(center, generators, margin) and factor.holds(f) and basis.holds(b) {
      region.holds(parts.point())
    }
  } by {
    factoring_keeps_point(parts, f, b, stretch)
    prove refactored(parts, f, b, stretch)
      .fit(approx.widen(center, residuals), factor.scaled(stretch), margin)
  }

  region
}

// Moves the errors of a center and its axes into the margin.
fn Region.rounded(center: [Approx], axes: Matrix, margin: Margin) -> Region {
  require axes.height == center.size, axes.width <= center.size

  claim every parts: Parts {
    if parts.fit(center, axes, margin) { result.holds(parts.point()) }
  }

  widened = approx.widen(center, axes.row_errors())
  region = Region {
    center: approx.values(widened),
    axes: axes.rounded(),
    margin: margin.sum(Margin.around_box(approx.errors(widened)), usual_roundings(center, axes)),
  }

  prove every parts: Parts {
    if parts.fit(center, axes, margin) { region.holds(parts.point()) }
  } by {
    rounding_keeps_point(parts, widened, axes)
  }

  region
}

// Returns a region that holds a shape matrix's ellipsoid, given a guess at its square root.
pub fn Region.of_shape(center: [Approx], shape: Matrix, root: Matrix) -> Region {
  require shape.height == center.size, shape.width == center.size, root.height == center.size

  claim every c: Vector, x: Vector, q: Linear, r: Linear {
    if floats_round_correctly()
        and hold(center, c)
        and shape.holds(q)
        and root.holds(r)
        and is_inside(x, q.mirrored()) {
      result.holds(c.plus(x))
    }
  }

  margin = Margin.around_shape(shape.minus(root.times_transposed(root)))
  region = Region.enclosing(center, root, margin)
  prove every c: Vector, x: Vector, r: Linear {
    if hold(center, c) and root.holds(r) and x.size() == center.size and margin.completes(r, x) {
      region.holds(c.plus(x))
    }
  } by {
    completes_point(c, r, x)
  }

  region.with_margin_limited(0.0)
}

pub fn Region.noise(self) -> Noise { Noise(@center, @axes, @margin.radii()) }

pub fn Region.dimension(self) -> Size { @center.size }

pub fn Region.rank(self) -> Size { @axes.width }

pub fn Region.is_finite(self) -> Bool {
  @center.all(x => x.value.is_finite()) and @axes.is_finite() and @margin.is_finite()
}

// Returns the ellipsoid's perpendicular semi-axes, from the longest to the shortest.
pub fn Region.semi_axes(self) -> List<List<F64>> {
  tolerance = F64(@dimension()) * F64.epsilon()
  var axes = @axes.transposed().values()
  rows.rotate_apart(edit axes, (x, y) => {
    products = rows.Products.of(x, y)
    if products.xy.abs() <= tolerance * products.xx.sqrt() * products.yy.sqrt() { return none }
    products
  })

  axes.sort_by(axis => -rows.length(axis))
  axes
}

// Returns the sum of the squares of the semi-axes' lengths.
pub fn Region.trace(self) -> F64 { @axes.sum_of_squares() }

// Returns the logarithm of the product of the semi-axes' lengths.
pub fn Region.log_axis_product(self) -> F64 {
  // Rounding tilts a flat region out of its plane, which in large units could pass for its area.
  noise = if @rank() < @dimension() { @noise().total() } else { List.filled(@dimension(), 0.0) }
  rows.log_volume(@axes.transposed().values(), noise)
}

pub fn Region.is_smaller(self, other: Region, measure: Measure) -> Bool {
  match measure {
    :trace => @trace() < other.trace()
    :volume if @rank() != other.rank() => @rank() < other.rank()
    :volume => @log_axis_product() < other.log_axis_product()
  }
}

// Returns a number whose range holds the direction's dot product with every point of the region.
pub fn Region.along(self, direction: [Approx]) -> Approx {
  require direction.size == @dimension()

  claim every x: Vector, h: Vector {
    if @holds(x) and hold(direction, h) { result.holds(h.dot(x)) }
  }

  half_width = approx.length_bound(@axes.transposed().apply(direction))
  range = approx.dot(direction, @center).widened(half_width).widened(@margin.reach(direction))
  prove every parts: Parts, h: Vector {
    if parts.are_of(self) and hold(direction, h) { range.holds(h.dot(parts.point())) }
  } by {
    shadow_of_point(parts, h, half_width)
  }

  range
}

pub fn Region.map(self, matrix: Matrix) -> Region {
  require matrix.width == @dimension()

  claim every x: Vector, a: Linear {
    if @holds(x) and matrix.holds(a) { result.holds(a.apply(x)) }
  }

  (center, axes, margin) = (matrix.apply(@center), matrix.times(@axes), @margin.map(matrix))
  tilt_share =
    Noise(center, axes, margin.radii()).tilt_share(axes, () => matrix.times(@noise().span(@axes)))
  image = Region.enclosing(center, axes, margin, tilt_share)
  prove every parts: Parts, a: Linear {
    if parts.are_of(self) and matrix.holds(a) { image.holds(a.apply(parts.point())) }
  } by {
    maps_point(parts, a)
  }

  image.settled_after(self, self)
}

pub fn Region.shift(self, offset: [Approx]) -> Region {
  require offset.size == @dimension()

  claim every x: Vector, y: Vector {
    if @holds(x) and hold(offset, y) { result.holds(x.plus(y)) }
  }

  moved = Region.enclosing(approx.add(@center, offset), @axes, @margin)
  prove every parts: Parts, y: Vector {
    if parts.are_of(self) and hold(offset, y) { moved.holds(parts.point().plus(y)) }
  } by {
    shifts_point(parts, y)
  }

  moved.settled_after(self, self)
}

// The last step of an operation, which keeps rounding from building up over a run. It takes the
// operation's inputs, or its one input twice.
pub fn Region.settled_after(take self, first: Region, second: Region) -> Region {
  claim result.dimension() == (old self).dimension()
  claim every x: Vector {
    if @holds(x) { result.holds(x) }
  }

  @kept_in_planes(first, second).with_margin_limited(max(first.scale(), second.scale()))
}

// The same, for a cut or an overlap. Taking a margin into a flat ellipsoid thickens it, which can
// undo all that the measurement gained. Then the margin stays, though it's over its limit.
pub fn Region.settled_within(take self, earlier: Region, measure: Measure) -> Region {
  claim result.dimension() == (old self).dimension()
  claim every x: Vector {
    if @holds(x) { result.holds(x) }
  }

  kept = @kept_in_planes(earlier, earlier)
  if kept.is_margin_within_limit(earlier.scale()) { return kept }
  absorbed = kept.with_margin_absorbed()
  if kept.rank() == kept.dimension() or absorbed.is_smaller(earlier, measure) { return absorbed }

  // A glancing cut magnifies the margin along the region, where the axes can take it.
  slid_in = kept.with_margin_slid()
  if slid_in.is_smaller(earlier, measure) { slid_in } else { kept }
}

// Goes back to the planes that the region had before a restart, unless it's no longer as flat. Each
// normal that `planes` finds has a coordinate of 1, and a far shorter one could underflow.
pub fn Region.with_normals(take self, normals: [List<F64>]) -> Region {
  claim result.dimension() == (old self).dimension()
  claim every x: Vector {
    if @holds(x) { result.holds(x) }
  }

  if normals.size != @dimension() - @rank() { return self }
  if normals.any(normal => normal.size != @dimension() or rows.length(normal) < 1.0) { return self }
  Region { ..self, normals: copy normals }
}

fn Region.kept_in_planes(take self, first: Region, second: Region) -> Region {
  claim every x: Vector {
    if @holds(x) { result.holds(x) }
  }

  if @rank() == @dimension() or @rank() == 0 { return self }

  noise = @noise()
  var normals = @shared_normals(first, noise)
  if normals.is_empty() { normals = @shared_normals(second, noise) }
  if normals.is_empty() {
    return Region { ..self, normals: planes.completed([], @axes, noise) }
  }

  var axes = @axes.transposed().values()
  for edit axis in axes { planes.flatten(edit axis, normals, noise.total()) }
  flat = @tilted_to(Matrix.of_rows(axes, @dimension()).transposed())
  Region { ..flat, normals: planes.completed(normals, flat.axes, noise) }
}

// Takes on these axes in place of its own, and widens the margin by as far as that moves any point.
pub fn Region.tilted_to(self, axes: Matrix) -> Region {
  require axes.height == @dimension(), axes.width == @rank()

  claim result.dimension() == @dimension()
  claim every x: Vector, a: Linear {
    if @holds(x) and axes.holds(a) { result.holds(x) }
  }

  moved = Margin.around_box(@axes.minus(axes).row_bounds())
  margin = @margin.sum(moved, usual_roundings(@center, @axes))

  // The axes are found again, since one that was barely clear of the noise may now be gone.
  tilted = Region.enclosing(@center, axes, margin)
  prove every parts: Parts, a: Linear {
    if parts.are_of(self) and axes.holds(a) { tilted.holds(parts.point()) }
  } by {
    flattens_point(parts, a)
  }

  tilted
}

// Returns the normals of the earlier region's planes that this one is still in.
fn Region.shared_normals(self, earlier: Region, noise: Noise) -> List<List<F64>> {
  if earlier.dimension() != @dimension() { return [] }
  planes.still_normal(earlier.normals, @axes, noise)
}

// Returns the largest absolute value that any coordinate takes in the ellipsoid.
fn Region.scale(self) -> F64 {
  lengths = @axes.row_bounds()
  List.filled_by(@dimension(), i => @center[i].value.abs() + lengths[i]).max() else 0.0
}

// Makes the margin part of the ellipsoid if it's no longer small beside this region, or the one
// that this came from. Unstable dynamics can magnify rounding into real uncertainty, even around a
// single point, and a cut only acts on what the ellipsoid's axes show.
fn Region.with_margin_limited(take self, earlier_scale: F64) -> Region {
  claim every x: Vector {
    if @holds(x) { result.holds(x) }
  }

  if @is_margin_within_limit(earlier_scale) { self } else { @with_margin_absorbed() }
}

fn Region.is_margin_within_limit(self, earlier_scale: F64) -> Bool {
  limit = max_relative_margin * max(@scale(), earlier_scale) + negligible_margin
  @margin.radii().all(radius => radius <= limit)
}

fn Region.with_margin_absorbed(self) -> Region {
  claim result.dimension() == @dimension()
  claim every x: Vector {
    if @holds(x) { result.holds(x) }
  }

  radii = @margin.radii()
  around = axes_around_box(radii)
  weights = Weights.for_least_trace(@axes, around)
  absorbed = Region.enclosing(@center, weights.join(@axes, around), Margin.zero(@dimension()))
  prove every parts: Parts {
    if parts.are_of(self) { absorbed.holds(parts.point()) }
  } by {
    absorbs_margin(parts, box_parts(radii, parts.m), weights)
  }

  absorbed
}

// Returns the axes of the ellipsoid of least volume that holds a box with these radii.
pub fn axes_around_box(radii: [F64]) -> Matrix {
  claim every m: Vector {
    if bound_each(radii, m) {
      result.holds(box_parts(radii, m).axes) and box_parts(radii, m).reach(m)
    }
  } by {
    box_is_reached(radii, m)
  }

  rank = radii.count(radius => radius != 0.0)
  Matrix.diagonal(radii.map(exact)).scaled(approx.round_up(F64(rank).sqrt()))
}
