# Notes

## Open questions about the spec
None.

## Rules that must always hold
1. My true state is never lost: a result, with its margin and within any bounds, holds every point that the true operation could give, however many steps came before. That includes writing a region and reading it back, at any count of digits.
2. I'm told that a region is empty only if it really is.
3. A cut never makes my ellipsoid larger by the measure that I chose, and one that narrows neither the ellipsoid nor a bound gives the region back unchanged.
4. Before any bounds tighten it, a result's ellipsoid is the smallest of its family. Its margin is as small as README.md says.
5. A flat region is as safe and as tight as any other, and stays flat while its margin is within its limit.
6. A region takes no more room after a million steps than it could after one.
7. Bad input and overflow are reported, and never turn into a region.
8. Apart from rounding, a coordinate's bounds are never wider than plain interval arithmetic gives, or than the ellipsoid's extent. So a coordinate that no step moves never gets wider, however long the run, and restarts round its bounds outward once at most.
9. Bounds never make a step's ellipsoid larger, by my measure, than it would be from the same ellipsoids without them.
10. A region's bounds are finite, and no low is ever above its high.
11. What I read back is the region that I wrote, as closely as README.md says, with as many coordinates, and with bounds just if it had them.
12. No text makes reading crash or hang, and a line that's cut short or has anything extra is refused.
13. What no step moves only widens by about the sum of what each step, disturbance and trip brings, as README.md says, while the margin is within its limit. It never multiplies from step to step. README.md names the rare runs that still fall short of this.
14. A flat region takes any reading that would shrink it, by either measure, unless it's thinner there than its margin.

## Other rules
- By volume, a region with fewer axes counts as smaller, and two with the same number are compared by their length, area and so on.
- A cut never shrinks the margin alone, since sizes leave it out. So the ellipsoid ignores a reading while it's thinner than its margin, though bounds don't.
- A margin that passes its limit becomes part of the ellipsoid, even if that loses a conserved total. README.md says when a cut or an overlap puts that off.
- A cut or an overlap that would gain less than about 1e-12 of the ellipsoid's size leaves the ellipsoid alone. A bound takes any gain, however small.
- A flat region's length or area leaves out any tilt from its line or plane that rounding could explain.
- A strip or a region that misses the ellipsoid by less than the margin isn't called empty for that, and `contains` is true that close to its edge. Bounds have no margin.
- A strip or a coordinate whose low bound is above its high bound is a mistake, and not an empty measurement.
- The measure that comes with bounds is for that call alone. A map and a shift have none, so they never cut the ellipsoid.
- A map, a shift, a sum, an `extent` or reading a line may find that the box misses the ellipsoid's extent. It then answers with the one number at the nearer end of that extent, which can lie outside the old bounds.
- A sum whose tightening leaves nothing keeps its ellipsoid uncut.
- Two regions may also be found apart where one's box misses the other's ellipsoid.
- An overlap that can't improve on the smaller ellipsoid keeps that one, and the first if they tie.
- An overlap that's a segment is also trimmed to both ellipsoids' extents along it, so two intervals overlap exactly. How much that trims depends on the coordinates' units, even by volume.
- One cut narrows an ellipsoid to no less than about 1e-14 of its width. The rest stays as margin, until a step finds it over its limit and may take it in.
- An axis, a strip or a disturbance that's thinner than the margin still counts, unless one step's rounding could explain it. Flat regions at an angle of under 1e-6 count as parallel, if their margins explain that.
- A shape matrix may be off from symmetric or semidefinite by 1e-12 of its diagonal, plus 1e-300. Its lower triangle is the one that counts.
- Along any direction, however short, an extent reaches about 1e-300 further than it need, and a strip that misses by less isn't called empty.
- Reading keeps to the margin's limit even for a line with few digits, though that thickens a flat region.
- A region may have no coordinates at all.
- A tab at either end of a line counts as something extra.
