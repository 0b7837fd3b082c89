// A region's axes, its sizes, and its range along a direction.
part of region

pub type Measure = volume | trace

pub fn Region.noise(self) -> Noise { Noise(@center, @axes, @margin.radii()) }

pub fn Region.grain(self, coarseness: F64 = 0.0) -> Grain { Grain(@center, @axes, coarseness) }

// Returns the largest absolute value that any coordinate takes in the ellipsoid.
fn Region.scale(self) -> F64 {
  lengths = @axes.row_bounds()
  List.filled_by(@dimension(), i => @center[i].value.abs() + lengths[i]).max() else 0.0
}

// Returns the ellipsoid's perpendicular semi-axes, from the longest to the shortest.
pub fn Region.semi_axes(self) -> List<List<F64>> {
  tolerance = F64(@dimension()) * F64.epsilon()
  var axes = @axes.transposed().values()
  rows.rotate_apart(edit axes, (x, y) => {
    products = rows.Products.of(x, y)
    if products.xy.abs() <= tolerance * products.xx.sqrt() * products.yy.sqrt() { return none }
    products
  })

  axes.sort_by(axis => -rows.length(axis))
  axes
}

// Returns the sum of the squares of the semi-axes' lengths.
pub fn Region.trace(self) -> F64 { @axes.sum_of_squares() }

// Returns the logarithm of the product of the semi-axes' lengths.
pub fn Region.log_axis_product(self) -> F64 {
  // Rounding tilts a flat region out of its plane, which in large units could pass for its area.
  noise = if @rank() < @dimension() { @noise().total() } else { List.filled(@dimension(), 0.0) }
  rows.log_volume(@axes.transposed().values(), noise)
}

pub fn Region.is_smaller(self, other: Region, measure: Measure) -> Bool {
  match measure {
    :trace => @trace() < other.trace()
    :volume if @rank() != other.rank() => @rank() < other.rank()
    :volume => @log_axis_product() < other.log_axis_product()
  }
}

// Returns a number whose range holds the direction's dot product with every point of the region.
pub fn Region.along(self, direction: [Approx]) -> Approx {
  require direction.size == @dimension()

  claim every x: Vector, h: Vector {
    if @holds(x) and hold(direction, h) { result.holds(h.dot(x)) }
  }

  half_width = approx.length_bound(@axes.transposed().apply(direction))
  range = approx.dot(direction, @center).widened(half_width).widened(@margin.reach(direction))
  prove every parts: Parts, h: Vector {
    if parts.are_of(self) and hold(direction, h) { range.holds(h.dot(parts.point())) }
  } by {
    shadow_of_point(parts, h, half_width)
  }

  range
}
