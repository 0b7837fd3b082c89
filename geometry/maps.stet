// The steps that take one region: a linear map and a shift.
part of region

pub fn Region.map(self, matrix: Matrix) -> Region {
  require matrix.width == @dimension()

  claim every x: Vector, a: Linear {
    if @holds(x) and matrix.holds(a) { result.holds(a.apply(x)) }
  }

  (center, axes, margin) = (matrix.apply(@center), matrix.times(@axes), @margin.map(matrix))
  tilt_share =
    Noise(center, axes, margin.radii()).tilt_share(axes, () => matrix.times(@noise().span(@axes)))
  image = Region.enclosing(center, axes, margin, tilt_share)
  prove every parts: Parts, a: Linear {
    if parts.are_of(self) and matrix.holds(a) { image.holds(a.apply(parts.point())) }
  } by {
    maps_point(parts, a)
  }

  image.settled(:map(self))
}

pub fn Region.shift(self, offset: [Approx]) -> Region {
  require offset.size == @dimension()

  claim every x: Vector, y: Vector {
    if @holds(x) and hold(offset, y) { result.holds(x.plus(y)) }
  }

  moved = Region.enclosing(approx.add(@center, offset), @axes, @margin)
  prove every parts: Parts, y: Vector {
    if parts.are_of(self) and hold(offset, y) { moved.holds(parts.point().plus(y)) }
  } by {
    shifts_point(parts, y)
  }

  moved.settled(:map(self))
}
