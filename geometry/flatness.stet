// Moves a flat region back into the planes that planes.stet proposes, without losing a point.
part of region

// Levels a flat region into the planes that it shares with one of its inputs, and finds any others
// that it's in. They have to be found now, since after another step they'd take on that step's
// tilt.
fn Region.kept_in_planes(take self, inputs: [read Region]) -> Region {
  claim result.dimension() == (old self).dimension()
  claim every x: Vector {
    if @holds(x) { result.holds(x) }
  }

  if @rank() == @dimension() or @rank() == 0 { return self }

  noise = @noise()
  normals = @shared_normals(inputs, noise)
  if normals.is_empty() {
    return Region { ..self, normals: planes.completed([], @axes, noise) }
  }

  var axes = @axes.transposed().values()
  for edit axis in axes { planes.flatten(edit axis, normals, noise.total()) }
  flat = @tilted_to(Matrix.of_rows(axes, @dimension()).transposed())
  Region { ..flat, normals: planes.completed(normals, flat.axes, noise) }
}

// Returns the normals of the planes that this region is still in, from the first input that has
// any.
fn Region.shared_normals(self, inputs: [read Region], noise: Noise) -> List<List<F64>> {
  for input in inputs {
    if input.dimension() != @dimension() { continue }
    normals = planes.still_normal(input.normals, @axes, noise)
    if not normals.is_empty() { return normals }
  }

  []
}

// Goes back to planes that the region had before, if it can take them.
fn Region.with_normals(take self, normals: [List<F64>]) -> Region {
  claim result.dimension() == (old self).dimension()
  claim every x: Vector {
    if @holds(x) { result.holds(x) }
  }

  if @can_take(normals) { Region { ..self, normals: copy normals } } else { self }
}

// Whether there's a normal for each dimension that the axes leave out. Each one that `planes` finds
// has a coordinate of 1, and a far shorter one could underflow.
fn Region.can_take(self, normals: [List<F64>]) -> Bool {
  normals.size == @dimension() - @rank()
    and not normals.any(normal => normal.size != @dimension() or rows.length(normal) < 1.0)
}

// Takes on these axes in place of its own, and widens the margin by as far as that moves any point.
pub fn Region.tilted_to(self, axes: Matrix) -> Region {
  require axes.height == @dimension(), axes.width == @rank()

  claim result.dimension() == @dimension()
  claim every x: Vector, a: Linear {
    if @holds(x) and axes.holds(a) { result.holds(x) }
  }

  moved = Margin.around_box(@axes.minus(axes).row_bounds())
  margin = @grain().sum(@margin, moved)

  // The axes are found again, since one that was barely clear of the noise may now be gone.
  tilted = Region.enclosing(@center, axes, margin)
  prove every parts: Parts, a: Linear {
    if parts.are_of(self) and axes.holds(a) { tilted.holds(parts.point()) }
  } by {
    flattens_point(parts, a)
  }

  tilted
}
