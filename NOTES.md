# Notes

## Open questions about the spec
None.

## Rules that must always hold
1. My true state is never lost: a result, with its margin and within any bounds, holds every point that the true operation could give, however many steps came before. That includes writing a region and reading it back, at any count of digits.
2. I'm told that a region is empty only if it really is.
3. A cut never makes my ellipsoid larger by the measure that I chose, and one that narrows neither the ellipsoid nor a bound gives the region back unchanged.
4. Before any bounds tighten it, a result's ellipsoid is the smallest of its family. Bounds never make it larger, by my measure, than it would be from the same ellipsoids without them.
5. The margin is as small as REFERENCE.md says. While it's within its limit, what no step moves only widens by about the sum of what each step, disturbance and trip brings, and is never multiplied from step to step. README.md's traps name the rare runs that still fall short of this.
6. A flat region is as safe and as tight as any other, and stays flat while its margin is within its limit. It takes any reading that would shrink it, by either measure, unless it's thinner there than its margin.
7. A region's bounds are finite, and no low is above its high. Apart from rounding, they're never wider than plain interval arithmetic gives, or than the ellipsoid's extent. So a coordinate that no step moves never gets wider, however long the run, and restarts round its bounds outward once at most.
8. A region takes no more room after a million steps than it could after one.
9. Bad input and overflow are reported, and never turn into a region. No text makes reading crash or hang, and a line that's cut short or has anything extra is refused.
10. What I read back is the region that I wrote, as closely as REFERENCE.md says, with as many coordinates, and with bounds just if it had them.

## Other rules
Making a region:
- A region may have no coordinates at all.
- A shape matrix may be off from symmetric or semidefinite by 1e-12 of its diagonal, plus 1e-300. Its lower triangle is the one that counts.
- A tab at either end of a line counts as something extra.

Sizes, cuts and overlaps:
- By volume, flat regions with the same number of axes are compared by their length, area and so on. That leaves out any tilt from their line or plane that rounding could explain.
- A cut or an overlap that would gain less than about 1e-12 of the ellipsoid's size leaves the ellipsoid alone. A bound takes any gain, however small.
- An overlap that can't improve on the smaller ellipsoid keeps that one, and the first if they tie.
- An overlap that's a segment is also trimmed to both ellipsoids' extents along it, so two intervals overlap exactly. How much that trims depends on the coordinates' units, even by volume.

The margin:
- A cut never shrinks the margin alone, and narrows an ellipsoid to no less than about 1e-14 of its width. The rest stays as margin.
- A strip, a region or a point that misses the ellipsoid by less than the margin isn't found to miss it for that. Along any direction, however short, an extent reaches about 1e-300 further still. Bounds have no margin.
- An axis, a strip or a disturbance that's thinner than the margin still counts, unless one step's rounding could explain it. Flat regions at an angle of under 1e-6 count as parallel, if their margins explain that.

Bounds:
- The measure that comes with bounds is for that call alone. A map and a shift have none, so they never cut the ellipsoid.
- A map, a shift, a sum, an `extent` or reading a line may find that the box misses the ellipsoid's extent. It then answers with the one number at the nearer end of that extent, which can lie outside the old bounds. A sum whose tightening leaves nothing keeps its ellipsoid uncut.
- Two regions may also be found apart where one's box misses the other's ellipsoid.
