# Notes

## Open questions about the spec
- **Which size measures?** The spec names none. The caller chooses volume or trace in each call.
- **What is the volume of a flat region?** Its plain volume is 0, so no cut could ever shrink it. Here a region with fewer axes counts as smaller, and two with the same number are compared by their length, area and so on.
- **Is the margin for one operation, or for a whole run?** For a whole run. Each region carries the rounding of every step that led to it, and its extents include that.
- **May a cut shrink the margin alone?** Here it may not, since sizes leave the margin out, and the spec says that a cut that doesn't shrink the size changes nothing. So a reading is ignored while the region is thinner than its margin. A ball of radius 1e20 that's only ever cut stays 5e5 wide. An unstable point beside a timestamp of 1.7e9 gets 2,000 wide, though it's read to 0.002. Counting the margin in the size would mend both, but a cut could then change a region whose `volume` and `trace` don't fall.
- **Is the margin's limit worth losing a conserved total for?** Here it is, since a cut can only act on a margin that has become part of the ellipsoid. But later steps then stretch the region across its old plane. Tanks whose first guess is 1e8 wide know their total to 1e-5 at first, and only to about 3 after 3,000 steps. The alternative is to let the margin grow without limit across a plane that's conserved.
- **Should `:volume` guard a coordinate that nothing measures or damps?** Here it doesn't, since each result is the smallest by volume. Such a coordinate grows at every step, and one that starts at 1 can overflow within a thousand. The alternative is to give up some volume to keep it short, as `:trace` does.

## Rules that must always hold
1. My true state is never lost: a result, with its margin, holds every point that the true operation could give, however many steps came before.
2. I'm told that a region is empty only if the measurement really misses it.
3. A cut never makes my ellipsoid larger by the measure that I chose, and one that doesn't help gives it back unchanged.
4. A result is the smallest of its family, and its margin is as small as README.md says.
5. A flat region is as safe and as tight as any other, and stays flat while its margin is within its limit.
6. A region takes no more room after a million steps than it could after one.
7. Bad input and overflow are reported, and never turn into a region.

## Other rules
- A cut or an overlap that would gain less than about 1e-12 of the size counts as not helping.
- A flat region's length or area leaves out any tilt from its line or plane that rounding could explain.
- A strip or a region that misses by less than the margin isn't called empty, and `contains` is true that close to the edge.
- A strip whose low bound is above its high bound is a mistake, and not an empty measurement.
- An overlap that can't improve on the smaller region returns that one, and the first if they tie.
- An overlap that's a segment is also trimmed to both regions' extents along it, so two intervals overlap exactly. How much that trims depends on the coordinates' units, even by volume.
- One cut narrows a region to no less than about 1e-14 of its width. The rest stays as margin, until a step that changes the region finds it over its limit.
- An axis, a strip or a disturbance that's thinner than the margin still counts, unless one step's rounding could explain it. Flat regions at an angle of under 1e-6 count as parallel, if their margins explain that.
- A shape matrix may be off from symmetric or semidefinite by 1e-12 of its diagonal, plus 1e-300. Its lower triangle is the one that counts.
- A region may have no coordinates at all.
