// Arithmetic on ellipsoids, for a state that's only known to lie somewhere inside one.
//
// Each operation returns an ellipsoid that holds every point that the true operation could give.
// Rounding is bounded as it happens, and carried along as a small margin around the ellipsoid.
// A region may also keep bounds on each coordinate, and the two then tighten each other.

pub module

// The public calls that aren't in this file.
part bounds, text

// What the calls are built from.
part bare, checks, directions, fields, intervals

// What their claims are stated in, and proved by.
part terms, laws, proofs/points

import math { pi }
import ./exact/floats { floats_round_correctly, real }
import ./exact/forms { is_inside }
import ./exact/matrices { Linear }
import ./exact/reals { Real }
import ./exact/vectors { Vector }
import ./geometry/box { Box, Side }
import ./geometry/intersection
import ./geometry/margin { Margin }
import ./geometry/region as regions { Region }
import ./geometry/separation
import ./geometry/sums
import ./numeric/approx { Approx, exact, hold }
import ./numeric/cholesky
import ./numeric/matrix { Matrix }
import ./numeric/rows

// An ellipsoid that's never empty. It may be flat, like a disc in space, or even a single point. If
// it has bounds, it stands for the points that are in both the ellipsoid and their box.
pub type Ellipsoid { region: Region, box: Box? = none }
  // No overflow ever gets into a region.
  claim @region.is_finite()

  // There's a pair of finite bounds for each coordinate, and no low is above its high.
  claim if @box is some(box) { box.dimension() == @region.dimension() and box.is_proper() }

pub Ellipsoid is Equal

// What it means for a result to be small. `:volume` doesn't depend on the coordinates' units, but
// may choose a long thin ellipsoid. `:trace`, the sum of the squared semi-axes, keeps every axis
// short.
pub type Measure = regions.Measure

// Making a region

pub fn Ellipsoid.point(position: [F64]) -> Ellipsoid fails Problem {
  claim (succeeds or fails :overflow) == is_vector(position, position.size)
  claim if succeeds { result.holds(Vector.of(position)) } by { point_is_center(position) }

  Ellipsoid.from_axes(position, [])
}

pub fn Ellipsoid.ball(center: [F64], radius: F64) -> Ellipsoid fails Problem {
  claim (succeeds or fails :overflow) == (is_vector(center, center.size) and is_radius(radius))
  claim every u: Vector {
    if succeeds and is_in_ball(u, center.size) {
      result.holds(Vector.of(center).plus(u.scaled(real(radius))))
    }
  } by {
    equal_radii_scale(radius, u)
  }

  check_radii([radius], 1)
  Ellipsoid.from_radii(center, List.filled(center.size, radius))
}

// Returns the ellipsoid with this radius along each coordinate. A radius of 0 makes it flat.
pub fn Ellipsoid.from_radii(center: [F64], radii: [F64]) -> Ellipsoid fails Problem {
  claim (succeeds or fails :overflow)
    == (is_vector(center, center.size) and are_radii(radii, center.size))
  claim every u: Vector {
    if succeeds and is_in_ball(u, center.size) {
      result.holds(Vector.of(center).plus(Linear.diagonal(Vector.of(radii)).apply(u)))
    }
  }

  check_radii(radii, center.size)
  of_generators(center, Matrix.diagonal(radii.map(exact)))
}

// Returns the ellipsoid of least volume that holds a box, whose sides are these distances from its
// center. Use it when each coordinate has a bound of its own, since `from_radii` leaves out the
// box's corners.
pub fn Ellipsoid.around_box(center: [F64], half_widths: [F64]) -> Ellipsoid fails Problem {
  claim (succeeds or fails :overflow)
    == (is_vector(center, center.size) and are_radii(half_widths, center.size))
  claim every offset: Vector {
    if succeeds and is_in_box(offset, half_widths) { result.holds(Vector.of(center).plus(offset)) }
  }

  check_radii(half_widths, center.size)
  of_generators(center, regions.axes_around_box(half_widths))
}

// Returns the points center + u[0] * axes[0] + u[1] * axes[1] + …, for every u of length at most 1.
// There may be any number of axes, and they needn't be perpendicular or independent.
pub fn Ellipsoid.from_axes(center: [F64], axes: [List<F64>]) -> Ellipsoid fails Problem {
  claim (succeeds or fails :overflow)
    == (is_vector(center, center.size) and are_vectors(axes, center.size))
  claim every u: Vector {
    if succeeds and is_in_ball(u, axes.size) {
      result.holds(Vector.of(center).plus(Linear.of(axes, center.size).transposed().apply(u)))
    }
  }

  of_generators(center, checked_matrix(axes, center.size).transposed())
}

// Returns the points x for which (x - center)' * inverse(shape) * (x - center) <= 1. The shape has
// to be symmetric and positive semidefinite, to within rounding, and a singular one gives a flat
// region. A matrix of floats only fixes such a region's thickness to about 1e-7 of its size, so its
// margin is that wide. From about thirty dimensions that would pass the margin's limit, so the
// region is thin and not flat. `from_axes` is far more precise.
pub fn Ellipsoid.from_shape(center: [F64], shape: [List<F64>]) -> Ellipsoid fails Problem {
  claim (succeeds or fails :overflow or fails :invalid_shape)
    == (is_vector(center, center.size)
      and shape.size == center.size
      and are_vectors(shape, center.size))

  claim every offset: Vector {
    if floats_round_correctly()
        and succeeds
        and is_inside(offset, Linear.of(shape, center.size).mirrored()) {
      result.holds(Vector.of(center).plus(offset))
    }
  }

  position = checked_vector(center, center.size)
  check_dimension(shape.size, center.size)
  matrix = checked_matrix(shape, center.size)
  roots = cholesky.roots(shape) else fail :invalid_shape
  padded = Region.of_shape(position, matrix, Matrix.of_rows(roots.padded, center.size).transposed())
  flat_root = roots.flat else return checked_region(padded)

  // If the flat region's margin is over its limit, taking that in makes it far the thicker one.
  flat = Region.of_shape(position, matrix, Matrix.of_rows(flat_root, center.size).transposed())
  checked_region(if padded.is_smaller(flat, :volume) { padded } else { flat })
}

// Reading a region. Only `extent`, `separating_direction` and `contains` look at its bounds.

pub fn Ellipsoid.dimension(self) -> Size { @region.dimension() }

// Returns how many axes the region has: 0 for a point, 1 for a segment, 2 for a disc, and so on.
pub fn Ellipsoid.rank(self) -> Size { @region.rank() }

pub fn Ellipsoid.center(self) -> List<F64> { @region.center.map(x => x.value) }

// Returns the shape matrix Q, to within rounding. The ellipsoid reaches sqrt(h' * Q * h) from its
// center along a direction h.
pub fn Ellipsoid.shape(self) -> List<List<F64>> {
  @region.axes.times_transposed(@region.axes).values()
}

// Returns the perpendicular vectors from the center to the ends of the axes, with the longest
// first.
pub fn Ellipsoid.semi_axes(self) -> List<List<F64>> { @region.semi_axes() }

// Returns the sum of the squares of the semi-axes' lengths.
pub fn Ellipsoid.trace(self) -> F64 { @region.trace() }

// Returns the volume, which in two dimensions is the area. It's 0 for a flat region, and rounds to
// 0 or infinity beyond the range of an F64. To compare two regions, use `is_smaller`.
pub fn Ellipsoid.volume(self) -> F64 {
  if @rank() < @dimension() { return 0.0 }
  half = F64(@dimension()) / 2.0
  (half * F64(pi).ln() - (half + 1.0).ln_gamma() + @log_size()).exp()
}

// Compares sizes. By volume, a region with fewer axes is the smaller one, and flat regions with the
// same number are compared by their length, their area and so on.
pub fn Ellipsoid.is_smaller(self, other: Ellipsoid, measure: Measure) -> Bool {
  claim if measure == :trace { result == (@trace() < other.trace()) }
  claim if measure == :volume and @rank() != other.rank() { result == (@rank() < other.rank()) }
  claim if measure == :volume and @rank() == other.rank() {
    result == (@log_size() < other.log_size())
  }

  @region.is_smaller(other.region, measure)
}

// Returns the logarithm of the product of the semi-axes' lengths, which both `volume` and
// `is_smaller` go by.
fn Ellipsoid.log_size(self) -> F64 { @region.log_axis_product() }

// Returns how far, in each coordinate, rounding may have left a true point outside the ellipsoid.
pub fn Ellipsoid.margin(self) -> List<F64> { @region.margin.radii() }

// Returns an interval that holds the direction's dot product with every point of the region and its
// margin. For a direction of length 1, that's the region's shadow on a line. With bounds, it's what
// the ellipsoid's extent and the box's share.
pub fn Ellipsoid.extent(self, direction: [F64]) -> Interval fails Problem {
  claim (succeeds or fails :overflow) == is_vector(direction, @dimension())
  claim every x: Vector {
    if floats_round_correctly() and succeeds and @holds(x) {
      result.holds(Vector.of(direction).dot(x))
    }
  }

  claim if succeeds { result.low.is_finite() and result.high.is_finite() }
  claim if succeeds and @has_bounds() { result.low <= result.high }

  long = Lengthened(direction, @dimension())
  extent = checked_interval(long.unscaled(long.range(@region)))
  box = @box else return extent
  interval_of(box.along(direction).clamped(side_of(extent)))
}

// Returns a direction in which the two regions' extents don't meet, which shows that they share no
// point. There is one if their ellipsoids or their boxes are apart, unless they're too close for
// rounding to tell. Regions that touch aren't apart.
pub fn Ellipsoid.separating_direction(self, other: Ellipsoid) -> List<F64>? fails Problem {
  claim if succeeds { other.dimension() == @dimension() }
  claim if succeeds and result is some(direction) {
    are_disjoint(@extent(direction), other.extent(direction))
  }

  claim every x: Vector {
    if floats_round_correctly() and succeeds and @holds(x) and other.holds(x) { result is none }
  } by {
    if result is some(direction) {
      intervals_meet(@extent(direction), other.extent(direction), Vector.of(direction).dot(x))
    }
  }

  check_dimension(other.dimension(), @dimension())
  var directions = separation.candidates(@region, other.region)
  if @has_bounds() or other.has_bounds() {
    directions += List.filled_by(@dimension(), i => coordinate(i, @dimension()))
  }

  for direction in directions {
    if @extent(direction).misses(other.extent(direction)) { return direction }
  }

  none
}

// Returns false only if the point is certainly outside the ellipsoid and its margin, or the bounds.
pub fn Ellipsoid.contains(self, position: [F64]) -> Bool fails Problem {
  claim if floats_round_correctly() and succeeds and @holds(Vector.of(position)) { result }
  claim if succeeds { is_vector(position, @dimension()) }

  if @separating_direction(Ellipsoid.point(position)) is not none { return false }
  box = @box else return true
  box.contains(position)
}

// Operations. A result has bounds if any input has.

// Returns the region of matrix * x, for every x in this one. The matrix is a list of rows. It may
// be singular, and the result has a coordinate for each row.
pub fn Ellipsoid.map(self, matrix: [List<F64>]) -> Ellipsoid fails Problem {
  claim (succeeds or fails :overflow) == are_vectors(matrix, @dimension())
  claim if succeeds {
    result.dimension() == matrix.size and result.has_bounds() == @has_bounds()
  }

  claim if succeeds {
    identical(result.region, @without_bounds().map(matrix).region)
  }

  claim every x: Vector {
    if succeeds and @holds(x) { result.holds(Linear.of(matrix, @dimension()).apply(x)) }
  }

  image = checked_region(@region.map(checked_matrix(matrix, @dimension())))
  box = @box else return image
  image.bare_boxed(box.map(matrix))
}

// Moves the region by an offset that's known exactly, such as a control input.
pub fn Ellipsoid.shift(self, offset: [F64]) -> Ellipsoid fails Problem {
  claim (succeeds or fails :overflow) == is_vector(offset, @dimension())
  claim if succeeds {
    result.dimension() == @dimension() and result.has_bounds() == @has_bounds()
  }

  claim if succeeds {
    identical(result.region, @without_bounds().shift(offset).region)
  }

  claim every x: Vector {
    if succeeds and @holds(x) { result.holds(x.plus(Vector.of(offset))) }
  }

  moved = checked_region(@region.shift(checked_vector(offset, @dimension())))
  box = @box else return moved
  moved.bare_boxed(box.sum(Box.point(offset)))
}

// Encloses x + y, for every x in this region and every y in the other, such as a disturbance.
pub fn Ellipsoid.sum(self, other: Ellipsoid, measure: Measure) -> Ellipsoid fails Problem {
  claim (succeeds or fails :overflow) == (other.dimension() == @dimension())
  claim if succeeds { result.dimension() == @dimension() }
  claim if succeeds { result.has_bounds() == (@has_bounds() or other.has_bounds()) }

  // The tightening's cuts rest on the assumption, as any cut does.
  claim every x: Vector, y: Vector {
    if succeeds
        and (floats_round_correctly() or not result.has_bounds())
        and @holds(x)
        and other.holds(y) {
      result.holds(x.plus(y))
    }
  }

  check_dimension(other.dimension(), @dimension())
  total = checked_region(sums.sum(@region, other.region, measure))
  if not (@has_bounds() or other.has_bounds()) { return total }

  box = @box_or_extents().sum(other.box_or_extents())
  total.bare_tightened(box, measure) else total.bare_boxed(box)
}

// Encloses the points whose dot product with the direction is from `low` to `high`. The two may be
// equal, for an exact measurement, and either may be infinite, for a bound on one side.
//
// Returns none if the strip misses the region, and the region itself if no enclosure is smaller and
// no bound narrows.
pub fn Ellipsoid.cut(self, direction: [F64], low: F64, high: F64, measure: Measure) -> Ellipsoid?
    fails Problem {
  claim (succeeds or fails :overflow) == (is_vector(direction, @dimension()) and low <= high)

  // A point that's in both the region and the strip is in the result, which therefore isn't none.
  claim every x: Vector {
    if floats_round_correctly()
        and succeeds
        and @holds(x)
        and Interval { low, high }.holds(Vector.of(direction).dot(x)) {
      result is some(narrowed) and narrowed.holds(x)
    }
  } by {
    intervals_meet(@extent(direction), Interval { low, high }, Vector.of(direction).dot(x))
  }

  // It's empty if the strip lies wholly to one side of the region's extent. Without bounds, that's
  // the only way.
  claim if succeeds and (not @has_bounds() or result is not none) {
    (result is none) == are_disjoint(@extent(direction), Interval { low, high })
  }

  claim if succeeds and result is some(narrowed) {
    narrowed.dimension() == @dimension()
      and narrowed.has_bounds() == @has_bounds()
      and narrowed.is_same_or_smaller(self, measure)
      and narrowed.keeps_within(self)
  }

  // The ellipsoid takes the cut alone, and any bounds can then only shrink it.
  claim if succeeds and result is some(narrowed) {
    @without_bounds().bare_cut(direction, Interval { low, high }, measure) returns plain
      and narrowed.is_same_or_smaller(plain, measure)
      and (@has_bounds() or identical(narrowed, plain))
  }

  strip = Interval { low, high }
  check_strip(strip)
  if @extent(direction).misses(strip) { return none }
  box = @box else return @bare_cut(direction, strip, measure)

  alone = @without_bounds()
  (narrowed, inside) =
    (alone.bare_cut(direction, strip, measure), box.cut(direction, side_of(strip)))
  if inside == box and not narrowed.is_smaller(alone, measure) { return self }
  narrowed.bare_tightened(inside, measure)
}

// Encloses the points that are in both regions. Returns none if it finds that there are none, and
// keeps the smaller of the two ellipsoids if no enclosure is smaller still.
pub fn Ellipsoid.overlap(self, other: Ellipsoid, measure: Measure) -> Ellipsoid? fails Problem {
  claim if succeeds { other.dimension() == @dimension() }
  claim every x: Vector {
    if floats_round_correctly() and succeeds and @holds(x) and other.holds(x) {
      result is some(both) and both.holds(x)
    }
  }

  // It's empty if the regions are apart. Without bounds, that's the only way.
  claim if succeeds and (not (@has_bounds() or other.has_bounds()) or result is not none) {
    (result is none) == (@separating_direction(other) is not none)
  }

  claim if succeeds and result is some(both) {
    both.dimension() == @dimension()
      and both.has_bounds() == (@has_bounds() or other.has_bounds())
      and both.keeps_within(self)
      and both.keeps_within(other)
  }

  claim if succeeds and result is some(both) {
    not @is_smaller(both, measure) and not other.is_smaller(both, measure)
  }

  if @separating_direction(other) is not none { return none }
  if not (@has_bounds() or other.has_bounds()) { return @bare_overlap(other, measure) }

  box = @box_or_extents().overlap(other.box_or_extents())
  @without_bounds().bare_overlap(other.without_bounds(), measure).bare_tightened(box, measure)
}
