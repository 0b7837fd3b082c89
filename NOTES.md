# Notes

## Open questions about the spec
- **Which size measures?** The spec names none. The caller chooses volume or trace in each call.
- **What is the volume of a flat region?** Its plain volume is 0, so no cut could ever shrink it. Here a region with fewer axes counts as smaller, and two with the same number are compared by their length, area and so on.
- **Is the margin for one operation, or for a whole run?** For a whole run. Each region carries the rounding of every step that led to it, and its extents include that.

## Rules that must always hold
1. My true state is never lost: a result, with its margin, holds every point that the true operation could give, however many steps came before.
2. I'm told that a region is empty only if the measurement really misses it.
3. A cut never makes my region larger, and one that doesn't help gives it back unchanged.
4. A result is the smallest of its family, and its margin is as small as README.md says.
5. A flat region is as safe and as tight as any other, and stays flat while its margin is within its limit.
6. A region takes no more room after a million steps than it could after one.
7. Bad input and overflow are reported, and never turn into a region.

## Other rules
- A cut or an overlap that would gain less than about 1e-12 of the size counts as not helping.
- A flat region's length or area leaves out any tilt from its line or plane that rounding could explain.
- A strip or a region that misses by less than the margin isn't called empty, and `contains` is true that close to the edge.
- A strip whose low bound is above its high bound is a mistake, and not an empty measurement.
- An overlap that can't improve on the smaller region returns that one, and the first if they tie.
- An overlap that's a segment is also trimmed to both regions' extents along it, so two intervals overlap exactly.
- One cut narrows a region to no less than about 1e-14 of its width. The rest stays as margin until the next step.
- A shape matrix may be off from symmetric or semidefinite by 1e-12 of its diagonal. Its lower triangle is the one that counts.
- A region may have no coordinates at all.
