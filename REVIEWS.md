# Reviews

## 2027-01-09, at commit 502def9
Two bugs, both in the size of the margin. No true point was lost, no region was wrongly called empty, and nothing panicked.

**Tried,** through a caller that isn't committed:
- 400,000 steps in random chains of maps, shifts, sums, cuts, overlaps, bounds and lines, in 1 to 7 dimensions, each chain following an exact point. Regions were flat, thin, tied and in units from 1e-170 to 1e140. Each line came back within README.md's formulas.
- 3,800 sums, cuts and overlaps against the textbook's smallest in 60-digit arithmetic, tilted, in 2 to 5 dimensions. One nearly degenerate overlap, a segment about 1e-5 of its inputs' size, had a trace 36% over. Apart from a few where the formula itself broke down, the rest were within 1%.
- 450,000 pairs of regions built with a known gap, from 1e-9 up. All were found apart, in both orders.
- 120,000 lines with extreme or malformed numbers, touching and infinite strips, and times in 100 and 200 dimensions.
- 3,400 filters of 300 steps, with and without restarts from a line, and some simple runs of up to a million steps.

### Bug 1: restarts at 12 digits make a known constant's margin grow exponentially
x drifts and is measured. y is exactly 2, and no step touches it.
```stet
var region = Ellipsoid.from_radii([0.0, 2.0], [1.0, 0.0])
drift = Ellipsoid.from_radii([0.0, 0.0], [0.1, 0.0])
for k in 1..=2000 {
  reading = (F64(k) / 20.0).sin()
  region = region.sum(drift, :volume).cut([1.0, 0.0], reading - 0.1, reading + 0.1, :volume) else panic("empty")
  region = Ellipsoid.from_text(region.to_text(12))
}
```
**Right:** the rank stays 1, and y stays within about 2e-11 of 2 for each trip. README.md says that a trip "adds its own rounding" and that 12 digits will do for a long run, and y is written as `2`, with no rounding at all. With no restarts, y is 2 ± 1.3e-12 after 1,000 steps.

**Seen:** y's margin grows by about a tenth at each trip.

| Trips | 10 | 50 | 100 | 132 | 200 | 1,006 |
|-|-|-|-|-|-|-|
| y's half-width | 4.5e-12 | 1.4e-9 | 1.3e-7 | rank 2 | 9e8 | `:overflow` |

By `:trace`, y is 2 ± 4.5 after 200. README.md does advise 17 digits "if you restart often", but it's the count of restarts that matters: with one every 100 steps, the rank is 2 after 119 of them, and the run overflows at step 12,774. At 13 digits it overflows at trip 1,843, and at 15 digits at trip 37,307. At 17, y is within 1.1e-7 after a million trips. With bounds, y's bounds stay tight, but the rank still becomes 2.

### Bug 2: a margin from the start of a run keeps growing, until a conserved total is lost
Two tanks hold 2 in all. The first guess is vague, but well within the 1e12 times a sensor's precision that README.md allows.
```stet
var region = Ellipsoid.from_axes([1.0, 1.0], [[1e7, -1e7]])
slosh = Ellipsoid.from_axes([0.0, 0.0], [[0.1, -0.1]])
for _ in 1..=2000 {
  region = region.sum(slosh, :volume).cut([1.0, 0.0], 0.9, 1.1, :volume) else panic("empty")
}
```
**Right:** the first step leaves the total, `extent([1.0, 1.0])`, at 2 ± 5.6e-8, and it should stay about there. From then on the numbers are about 1, and README.md says that a step adds about 1e-14 of them, or more by the root of the number of steps (NOTES.md's rule 4). From a first guess of 1 in place of 1e7, a thousand steps add 4.4e-12.

**Seen:** the second step adds 2.6e-8. The total is 2 ± 6e-7 at step 100, the rank is 2 at step 407, and step 1,256 fails with `:overflow`. By `:trace`, the total is 2 ± 63 at step 1,000.

A singular shape does the same with no large number. From `from_shape([1.0, 1.0], [[1.0, -1.0], [-1.0, 1.0]])`, that run has rank 2 at step 102, and overflows at step 951. Even mapping that region by the identity adds 9e-9 to its margin the first time. The margin is 12 times as wide after 100 maps, and after 1,502 the segment is an oval whose total is 2 ± 0.0024. README.md only warns that such a margin starts at about 1e-7.

### Known gaps that could hurt a user, for the owner to decide
- **A disturbance from a singular shape matrix ends a flat run quickly.** In bug 2's run, with a first guess of 1 and the slosh made by `from_shape([0.0, 0.0], [[0.01, -0.01], [-0.01, 0.01]])`, the rank is 2 at step 72, and step 921 overflows. That's a usual way to give process noise. README.md recommends `from_axes`, but doesn't say how much hangs on it.
- **With few digits, one coordinate's rounding widens the others, even in a round region.** The disc of radius 0.001 at (1234567, 0.5) comes back from 6 digits with y at 0.5 ± 0.065, though both of y's numbers were written exactly. README.md's formula allows that, but its words are "a round region hardly notices", and NOTES.md's open question names only flat and thin ones.
- **Bounds that plainly miss the ellipsoid can give a region.** The unit disc with both coordinates bounded to 0.75 to 2 has no point. By `:trace` that's none, but by `:volume` it's a region with x from 0.80 to 0.87, so an impossible state goes unnoticed.
- **Beside a large coordinate, readings can be ignored for good.** From the center (0, 1.8e9) and the radii (1e15, 1), 200 cuts of x to 4 to 4.001 leave x at 1.8 to 6.2. README.md advises against both numbers, but no call reports it.
- **A changed digit reads as another region.** With the center's 1.5 changed to 7.5 in the ticket's first line, reading succeeds and `contains` is false of the true state. The ticket speaks of a slow link, and a line has no checksum.
