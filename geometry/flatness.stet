// Moves a flat region back into the planes that planes.stet proposes, without losing a point.
part of region

// Goes back to the planes that the region had before a restart, unless it's no longer as flat. Each
// normal that `planes` finds has a coordinate of 1, and a far shorter one could underflow.
pub fn Region.with_normals(take self, normals: [List<F64>]) -> Region {
  claim result.dimension() == (old self).dimension()
  claim every x: Vector {
    if @holds(x) { result.holds(x) }
  }

  if normals.size != @dimension() - @rank() { return self }
  if normals.any(normal => normal.size != @dimension() or rows.length(normal) < 1.0) { return self }
  Region { ..self, normals: copy normals }
}

fn Region.kept_in_planes(take self, first: Region, second: Region) -> Region {
  claim every x: Vector {
    if @holds(x) { result.holds(x) }
  }

  if @rank() == @dimension() or @rank() == 0 { return self }

  noise = @noise()
  var normals = @shared_normals(first, noise)
  if normals.is_empty() { normals = @shared_normals(second, noise) }
  if normals.is_empty() {
    return Region { ..self, normals: planes.completed([], @axes, noise) }
  }

  var axes = @axes.transposed().values()
  for edit axis in axes { planes.flatten(edit axis, normals, noise.total()) }
  flat = @tilted_to(Matrix.of_rows(axes, @dimension()).transposed())
  Region { ..flat, normals: planes.completed(normals, flat.axes, noise) }
}

// Takes on these axes in place of its own, and widens the margin by as far as that moves any point.
pub fn Region.tilted_to(self, axes: Matrix) -> Region {
  require axes.height == @dimension(), axes.width == @rank()

  claim result.dimension() == @dimension()
  claim every x: Vector, a: Linear {
    if @holds(x) and axes.holds(a) { result.holds(x) }
  }

  moved = Margin.around_box(@axes.minus(axes).row_bounds())
  margin = @margin.sum(moved, usual_roundings(@center, @axes))

  // The axes are found again, since one that was barely clear of the noise may now be gone.
  tilted = Region.enclosing(@center, axes, margin)
  prove every parts: Parts, a: Linear {
    if parts.are_of(self) and axes.holds(a) { tilted.holds(parts.point()) }
  } by {
    flattens_point(parts, a)
  }

  tilted
}

// Returns the normals of the earlier region's planes that this one is still in.
fn Region.shared_normals(self, earlier: Region, noise: Noise) -> List<List<F64>> {
  if earlier.dimension() != @dimension() { return [] }
  planes.still_normal(earlier.normals, @axes, noise)
}
