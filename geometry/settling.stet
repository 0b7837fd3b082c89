// How every step ends, which keeps rounding from building up over a run.
part of region

import ../numeric/tiny { negligible_length }

// REFERENCE.md promises this limit on the margin.
const max_relative_margin = 1e-6

// What a new region was made from.
pub type Origin =
  | shape
  | line([List<F64>])  // The normals of the planes that the line gave, if any.
  | map(read Region)   // A shift counts as a map.
  | sum(read Region, read Region)
  | reading(read Region, Measure)  // A cut or an overlap of this region.

fn Origin.inputs(self) -> List<read Region> {
  match self {
    :shape | :line(_) => []
    :map(input) | :reading(input, _) => [input]
    :sum(first, second) => [first, second]
  }
}

// Ends a step. A flat region goes back into its planes, and then a margin that's over its limit
// becomes part of the ellipsoid. Unstable dynamics can magnify rounding into real uncertainty, even
// around a single point, and a cut only acts on what the ellipsoid's axes show.
pub fn Region.settled(take self, origin: Origin) -> Region {
  claim result.dimension() == (old self).dimension()
  claim every x: Vector {
    if @holds(x) { result.holds(x) }
  }

  inputs = origin.inputs()
  kept = match origin {
    :shape => self  // It finds its planes at its first step.
    :line(normals) if @can_take(normals) => @with_normals(normals)
    else => @kept_in_planes(inputs)
  }

  if kept.is_margin_within_limit(inputs) { return kept }

  absorbed = kept.with_margin_absorbed()
  match origin {
    // Taking the margin in changes the rank, so the line's planes may fit now, or no longer.
    :line(normals) => absorbed.with_normals(normals)

    // Thickening a flat region can undo all that a reading gained. A glancing one magnifies the
    // margin along the region, where the axes can take it. Failing that, it stays over its limit.
    :reading(input, measure)
        if kept.rank() < kept.dimension() and not absorbed.is_smaller(input, measure) => {
      slid = kept.with_margin_slid()
      if slid.is_smaller(input, measure) { slid } else { kept }
    }

    else => absorbed
  }
}

// Whether the margin is small beside this region, or beside one that it was made from.
fn Region.is_margin_within_limit(self, inputs: [read Region]) -> Bool {
  var scale = @scale()
  for input in inputs { scale = max(scale, input.scale()) }
  @margin.radii().all(radius => radius <= max_relative_margin * scale + negligible_length)
}

// Moves the whole margin into the axes, which thickens a flat region and forgets its planes.
fn Region.with_margin_absorbed(self) -> Region {
  claim result.dimension() == @dimension()
  claim every x: Vector {
    if @holds(x) { result.holds(x) }
  }

  radii = @margin.radii()
  around = axes_around_box(radii)
  weights = Weights.for_least_trace(@axes, around)
  absorbed = Region.enclosing(@center, weights.join(@axes, around), Margin.zero(@dimension()))
  prove every parts: Parts {
    if parts.are_of(self) { absorbed.holds(parts.point()) }
  } by {
    absorbs_margin(parts, box_parts(radii, parts.m), weights)
  }

  absorbed
}

// Moves the part of the margin that lies along a flat region into its axes, so it stays flat.
fn Region.with_margin_slid(self) -> Region {
  claim result.dimension() == @dimension()
  claim every x: Vector {
    if @holds(x) { result.holds(x) }
  }

  (axes, margin) = @grain().slid(@axes, @margin)
  Region.enclosing(@center, axes, margin).with_normals(@normals)
}
