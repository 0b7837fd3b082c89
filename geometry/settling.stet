// How every step ends, which keeps rounding from building up over a run.
part of region

// README.md promises these limits on the margin. The second is for regions near underflow.
const max_relative_margin = 1e-6
const negligible_margin = 1e-130

// The last step of an operation, which keeps rounding from building up over a run. It takes the
// operation's inputs, or its one input twice.
pub fn Region.settled_after(take self, first: Region, second: Region) -> Region {
  claim result.dimension() == (old self).dimension()
  claim every x: Vector {
    if @holds(x) { result.holds(x) }
  }

  @kept_in_planes(first, second).with_margin_limited(max(first.scale(), second.scale()))
}

// The same, for a cut or an overlap. Taking a margin into a flat ellipsoid thickens it, which can
// undo all that the measurement gained. Then the margin stays, though it's over its limit.
pub fn Region.settled_within(take self, earlier: Region, measure: Measure) -> Region {
  claim result.dimension() == (old self).dimension()
  claim every x: Vector {
    if @holds(x) { result.holds(x) }
  }

  kept = @kept_in_planes(earlier, earlier)
  if kept.is_margin_within_limit(earlier.scale()) { return kept }
  absorbed = kept.with_margin_absorbed()
  if kept.rank() == kept.dimension() or absorbed.is_smaller(earlier, measure) { return absorbed }

  // A glancing cut magnifies the margin along the region, where the axes can take it.
  slid_in = kept.with_margin_slid()
  if slid_in.is_smaller(earlier, measure) { slid_in } else { kept }
}

// Makes the margin part of the ellipsoid if it's no longer small beside this region, or the one
// that this came from. Unstable dynamics can magnify rounding into real uncertainty, even around a
// single point, and a cut only acts on what the ellipsoid's axes show.
fn Region.with_margin_limited(take self, earlier_scale: F64) -> Region {
  claim every x: Vector {
    if @holds(x) { result.holds(x) }
  }

  if @is_margin_within_limit(earlier_scale) { self } else { @with_margin_absorbed() }
}

fn Region.is_margin_within_limit(self, earlier_scale: F64) -> Bool {
  limit = max_relative_margin * max(@scale(), earlier_scale) + negligible_margin
  @margin.radii().all(radius => radius <= limit)
}

fn Region.with_margin_absorbed(self) -> Region {
  claim result.dimension() == @dimension()
  claim every x: Vector {
    if @holds(x) { result.holds(x) }
  }

  radii = @margin.radii()
  around = axes_around_box(radii)
  weights = Weights.for_least_trace(@axes, around)
  absorbed = Region.enclosing(@center, weights.join(@axes, around), Margin.zero(@dimension()))
  prove every parts: Parts {
    if parts.are_of(self) { absorbed.holds(parts.point()) }
  } by {
    absorbs_margin(parts, box_parts(radii, parts.m), weights)
  }

  absorbed
}
