// An ellipsoid together with its margin, and the ways to make one. Nothing in this module checks
// its input or looks for overflow.
part measuring, maps, settling, flatness
part proofs/enclosure, proofs/steps

import ../exact/floats { floats_round_correctly }
import ../exact/forms { is_inside }
import ../exact/matrices { Linear }
import ../exact/vectors { Vector }
import ../numeric/approx { Approx, bound_each, exact, hold }
import ../numeric/matrix { Matrix }
import ../numeric/rows
import ./grain { Grain }
import ./margin { Margin }
import ./noise { Noise }
import ./planes
import ./weights { Weights }

// The points center + axes * u + m, where u is in the unit ball and m is in the margin. The center
// and the axes have no errors. The axes are columns, and a flat region has fewer of them.
pub type Region {
  pub readonly center: List<Approx>,
  pub readonly axes: Matrix,
  pub readonly margin: Margin,

  // The normals of planes that a flat region has been keeping to. They don't change what it holds.
  pub readonly normals: List<List<F64>> = [],
} where axes.height == center.size and margin.dimension() == center.size
  // Its size is fixed by its dimension, however many steps led to it.
  claim @axes.width <= @center.size and @normals.size <= @center.size
  claim every normal in @normals { normal.size == @center.size }

pub Region is Equal

// The exact numbers that a point of a region is made from.
pub spec data Parts { center: Vector, axes: Linear, u: Vector, m: Vector }

pub spec fn Parts.point(self) -> Vector { @center.plus(@axes.apply(@u)).plus(@m) }

pub spec fn Parts.fit(self, center: [Approx], axes: Matrix, margin: Margin) -> Bool {
  hold(center, @center)
    and axes.holds(@axes)
    and @u.size() == axes.width
    and @u.is_in_ball()
    and margin.holds(@m)
}

pub spec fn Parts.are_of(self, region: Region) -> Bool {
  @fit(region.center, region.axes, region.margin)
}

// Whether x is in the region or its margin.
pub spec fn Region.holds(self, x: Vector) -> Bool { is_made_of(x, @center, @axes, @margin) }

spec fn is_made_of(x: Vector, center: [Approx], axes: Matrix, margin: Margin) -> Bool {
  opaque

  claim if result { x.size() == center.size }

  any parts: Parts { parts.fit(center, axes, margin) and parts.point() == x }
}

// Returns a region that holds center + generators * u + m, for any u in the unit ball, any m in the
// margin, and any center and generators within their errors. There may be any number of generators.
//
// An axis is left out if it's within those errors. A step that could turn a tilt into an axis lets
// the fraction `tilt_share` of the margin count as well.
pub fn Region.enclosing(
  center: [Approx],
  generators: Matrix,
  margin: Margin,
  tilt_share: F64 = 0.0,
) -> Region {
  require generators.height == center.size, margin.dimension() == center.size

  claim result.dimension() == center.size
  claim every parts: Parts {
    if parts.fit(center, generators, margin) { result.holds(parts.point()) }
  }

  noise = Noise(center, generators, margin.radii()).with_share(tilt_share)
  found = rows.orthonormalize(generators.values(), generators.width, noise)
  basis = Matrix.of_rows(found.basis, generators.width)
  factor = generators.times_transposed(basis).rounded()
  Region.factored(center, generators, margin, factor, basis)
}

// Does the work of `enclosing`, given a guess that the generators are about factor * basis.
fn Region.factored(
  center: [Approx],
  generators: Matrix,
  margin: Margin,
  factor: Matrix,
  basis: Matrix,
) -> Region {
  require generators.height == center.size, basis.height <= center.size

  claim every parts: Parts, f: Linear, b: Linear {
    if parts.fit(center, generators, margin) and factor.holds(f) and basis.holds(b) {
      result.holds(parts.point())
    }
  }

  // However bad the guess is, generators * u = factor * (basis * u) + residual * u.
  residuals = generators.minus(factor.times(basis)).row_bounds()
  stretch = basis.stretch_bound()
  region = Region.rounded(approx.widen(center, residuals), factor.scaled(stretch), margin)
  prove every parts: Parts, f: Linear, b: Linear {
    if parts.fit(center, generators, margin) and factor.holds(f) and basis.holds(b) {
      region.holds(parts.point())
    }
  } by {
    factoring_keeps_point(parts, f, b, stretch)
    prove refactored(parts, f, b, stretch)
      .fit(approx.widen(center, residuals), factor.scaled(stretch), margin)
  }

  region
}

// Moves the errors of a center and its axes into the margin.
fn Region.rounded(center: [Approx], axes: Matrix, margin: Margin) -> Region {
  require axes.height == center.size, axes.width <= center.size

  claim every parts: Parts {
    if parts.fit(center, axes, margin) { result.holds(parts.point()) }
  }

  widened = approx.widen(center, axes.row_errors())
  region = Region {
    center: approx.values(widened),
    axes: axes.rounded(),
    margin: Grain(center, axes).sum(margin, Margin.around_box(approx.errors(widened))),
  }

  prove every parts: Parts {
    if parts.fit(center, axes, margin) { region.holds(parts.point()) }
  } by {
    rounding_keeps_point(parts, widened, axes)
  }

  region
}

// Returns a region that holds a shape matrix's ellipsoid, given a guess at its square root.
pub fn Region.of_shape(center: [Approx], shape: Matrix, root: Matrix) -> Region {
  require shape.height == center.size, shape.width == center.size, root.height == center.size

  claim every c: Vector, x: Vector, q: Linear, r: Linear {
    if floats_round_correctly()
        and hold(center, c)
        and shape.holds(q)
        and root.holds(r)
        and is_inside(x, q.mirrored()) {
      result.holds(c.plus(x))
    }
  }

  margin = Margin.around_shape(shape.minus(root.times_transposed(root)))
  region = Region.enclosing(center, root, margin)
  prove every c: Vector, x: Vector, r: Linear {
    if hold(center, c) and root.holds(r) and x.size() == center.size and margin.completes(r, x) {
      region.holds(c.plus(x))
    }
  } by {
    completes_point(c, r, x)
  }

  region.settled(:shape)
}

pub fn Region.dimension(self) -> Size { @center.size }

pub fn Region.rank(self) -> Size { @axes.width }

pub fn Region.is_finite(self) -> Bool {
  @center.all(x => x.value.is_finite()) and @axes.is_finite() and @margin.is_finite()
}

// Returns the axes of the ellipsoid of least volume that holds a box with these radii.
pub fn axes_around_box(radii: [F64]) -> Matrix {
  claim every m: Vector {
    if bound_each(radii, m) {
      result.holds(box_parts(radii, m).axes) and box_parts(radii, m).reach(m)
    }
  } by {
    box_is_reached(radii, m)
  }

  rank = radii.count(radius => radius != 0.0)
  Matrix.diagonal(radii.map(exact)).scaled(approx.round_up(F64(rank).sqrt()))
}
