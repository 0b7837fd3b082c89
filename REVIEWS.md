# Reviews

## 2027-01-09, at commit 502def9
Two bugs, both in the size of the margin. No true point was lost, no region was wrongly called empty, and nothing panicked.

**Tried,** through a caller that isn't committed:
- 400,000 steps in random chains of maps, shifts, sums, cuts, overlaps, bounds and lines, in 1 to 7 dimensions, each chain following an exact point. Regions were flat, thin, tied and in units from 1e-170 to 1e140. Each line came back within README.md's formulas.
- 3,800 sums, cuts and overlaps against the textbook's smallest in 60-digit arithmetic, tilted, in 2 to 5 dimensions. One nearly degenerate overlap, a segment about 1e-5 of its inputs' size, had a trace 36% over. Apart from a few where the formula itself broke down, the rest were within 1%.
- 450,000 pairs of regions built with a known gap, from 1e-9 up. All were found apart, in both orders.
- 120,000 lines with extreme or malformed numbers, touching and infinite strips, and times in 100 and 200 dimensions.
- 3,400 filters of 300 steps, with and without restarts from a line, and some simple runs of up to a million steps.

### Bug 1: restarts at 12 digits make a known constant's margin grow exponentially
x drifts and is measured. y is exactly 2, and no step touches it.
```stet
var region = Ellipsoid.from_radii([0.0, 2.0], [1.0, 0.0])
drift = Ellipsoid.from_radii([0.0, 0.0], [0.1, 0.0])
for k in 1..=2000 {
  reading = (F64(k) / 20.0).sin()
  region = region.sum(drift, :volume).cut([1.0, 0.0], reading - 0.1, reading + 0.1, :volume) else panic("empty")
  region = Ellipsoid.from_text(region.to_text(12))
}
```
**Right:** the rank stays 1, and y stays within about 2e-11 of 2 for each trip. README.md says that a trip "adds its own rounding" and that 12 digits will do for a long run, and y is written as `2`, with no rounding at all. With no restarts, y is 2 ± 1.3e-12 after 1,000 steps.

**Seen:** y's margin grows by about a tenth at each trip.

| Trips | 10 | 50 | 100 | 132 | 200 | 1,006 |
|-|-|-|-|-|-|-|
| y's half-width | 4.5e-12 | 1.4e-9 | 1.3e-7 | rank 2 | 9e8 | `:overflow` |

By `:trace`, y is 2 ± 4.5 after 200. README.md does advise 17 digits "if you restart often", but it's the count of restarts that matters: with one every 100 steps, the rank is 2 after 119 of them, and the run overflows at step 12,774. At 13 digits it overflows at trip 1,843, and at 15 digits at trip 37,307. At 17, y is within 1.1e-7 after a million trips. With bounds, y's bounds stay tight, but the rank still becomes 2.

### Bug 2: a margin from the start of a run keeps growing, until a conserved total is lost
Two tanks hold 2 in all. The first guess is vague, but well within the 1e12 times a sensor's precision that README.md allows.
```stet
var region = Ellipsoid.from_axes([1.0, 1.0], [[1e7, -1e7]])
slosh = Ellipsoid.from_axes([0.0, 0.0], [[0.1, -0.1]])
for _ in 1..=2000 {
  region = region.sum(slosh, :volume).cut([1.0, 0.0], 0.9, 1.1, :volume) else panic("empty")
}
```
**Right:** the first step leaves the total, `extent([1.0, 1.0])`, at 2 ± 5.6e-8, and it should stay about there. From then on the numbers are about 1, and README.md says that a step adds about 1e-14 of them, or more by the root of the number of steps (NOTES.md's rule 4). From a first guess of 1 in place of 1e7, a thousand steps add 4.4e-12.

**Seen:** the second step adds 2.6e-8. The total is 2 ± 6e-7 at step 100, the rank is 2 at step 407, and step 1,256 fails with `:overflow`. By `:trace`, the total is 2 ± 63 at step 1,000.

A singular shape does the same with no large number. From `from_shape([1.0, 1.0], [[1.0, -1.0], [-1.0, 1.0]])`, that run has rank 2 at step 102, and overflows at step 951. Even mapping that region by the identity adds 9e-9 to its margin the first time. The margin is 12 times as wide after 100 maps, and after 1,502 the segment is an oval whose total is 2 ± 0.0024. README.md only warns that such a margin starts at about 1e-7.

### Known gaps that could hurt a user, for the owner to decide
- **A disturbance from a singular shape matrix ends a flat run quickly.** In bug 2's run, with a first guess of 1 and the slosh made by `from_shape([0.0, 0.0], [[0.01, -0.01], [-0.01, 0.01]])`, the rank is 2 at step 72, and step 921 overflows. That's a usual way to give process noise. README.md recommends `from_axes`, but doesn't say how much hangs on it.
- **With few digits, one coordinate's rounding widens the others, even in a round region.** The disc of radius 0.001 at (1234567, 0.5) comes back from 6 digits with y at 0.5 ± 0.065, though both of y's numbers were written exactly. README.md's formula allows that, but its words are "a round region hardly notices", and NOTES.md's open question names only flat and thin ones.
- **Bounds that plainly miss the ellipsoid can give a region.** The unit disc with both coordinates bounded to 0.75 to 2 has no point. By `:trace` that's none, but by `:volume` it's a region with x from 0.80 to 0.87, so an impossible state goes unnoticed.
- **Beside a large coordinate, readings can be ignored for good.** From the center (0, 1.8e9) and the radii (1e15, 1), 200 cuts of x to 4 to 4.001 leave x at 1.8 to 6.2. README.md advises against both numbers, but no call reports it.
- **A changed digit reads as another region.** With the center's 1.5 changed to 7.5 in the ticket's first line, reading succeeds and `contains` is false of the true state. The ticket speaks of a slow link, and a line has no checksum.

## 2027-01-09, a second review, at commit 34f20ef
Three more bugs, numbered on from those above, which are still open. None of the three needs a line of text. No true point was lost, no region was wrongly called empty, and nothing panicked.

**Tried,** through a caller that isn't committed:
- Runs in which two regions both have a history: estimates that are overlapped, and disturbances that are worked out at each step, added up from parts or read from a line.
- Cuts with no step between them, from first guesses of up to 1e10, with and without an exact constraint.
- 1,900 filters of 600 steps in 2 to 16 dimensions, with exact and noisy sensors: integrators, rotations, delay lines and diffusion. Those without bounds were compared with the same filter with its margin dropped at each step.
- 6,000 sets of a sum, a cut, an overlap in both orders and `with_bounds`, by volume, in two sets of units up to 1e24 apart. They agreed within 1%, but for overlaps that are segments, as NOTES.md says, and 8 results of `with_bounds`, which I didn't trace. `semi_axes` agreed with 120-digit arithmetic.
- 20,000 cuts with small whole numbers and ties, with the strip reversed, the result overlapped with itself, and exact cuts repeated. README.md's bias with 11 ways of making its drift.
- Times for round, flat and graded regions in 100 and 200 dimensions, for 200,000 axes, and for a map to 500 coordinates. None took over 3 s.

### Bug 3: by volume, a flat region ignores good readings, and doesn't say so
The first guess is 1e10 times the second reading's width, within the 1e12 that README.md allows.
```stet
var region = Ellipsoid.from_axes([1.0, 1.0], [[1e9, -1e9]])
region = region.cut([1.0, 0.0], 0.5, 1.5, :volume) else panic("empty")
region = region.cut([1.0, 0.0], 0.9, 1.0, :volume) else panic("empty")
```
**Right:** x is 0.9 to 1, give or take the margin of 2e-6. A cut of a segment is the part that's in the strip (NOTES.md's rules 4 and 5). README.md only lets a cut do nothing where the ellipsoid is thinner than its margin, and this one is 500,000 times as wide. By `:trace`, or from a first guess of 1e8, x is 0.9 to 1.

**Seen:** the second cut returns the region unchanged, with x from 0.5 to 1.5, and `contains([1.4, 0.6])` is true. So it stays after 100 such cuts, after the exact reading x = 1, and after an overlap with the ball of radius 0.07 at (0.95, 1.05). After a shift by zero the cut does help, but the rank is then 2.

- It needs no large number. From `from_shape([0.0, 0.0], [[1.0, -1.0], [-1.0, 1.0]])`, a cut of x to ± 0.05 works, and a second one to ± 0.001 is ignored. The same segment from `from_axes` takes both.
- Nor need the region start flat. Cut the disc of radius 1e9 to x = 1, and y to 0 to 1. A cut of y to 0.4 to 0.5 is then ignored.
- A fit stalls. Three constants, (0.002, 0.003, 0.005), were cut to their exact total, and then by 500 readings in random directions, good to ± 1e-4. From a ball of radius 1e4 the first is known to ± 4e-6, but from 1e6 only to ± 7e-5.

### Bug 4: overlapping two estimates at each step doubles the margin every two steps
x drifts, and two sensors read it. y is exactly 2, and no step touches it.
```stet
var region = Ellipsoid.from_radii([0.0, 2.0], [1.0, 0.0])
drift = Ellipsoid.from_radii([0.0, 0.0], [0.1, 0.0])
for k in 1..=200 {
  x = (F64(k) / 20.0).sin()
  predicted = region.sum(drift, :trace)
  a = predicted.cut([1.0, 0.0], x - 0.15, x + 0.05, :trace) else panic("empty")
  b = predicted.cut([1.0, 0.0], x - 0.05, x + 0.15, :trace) else panic("empty")
  region = a.overlap(b, :trace) else panic("empty")
}
```
**Right:** the rank stays 1, x is known to ± 0.05, and y to about 1e-12. README.md says that a step adds about 1e-14, or more by the root of the number of steps. With `a` cut by the second strip in place of the overlap, y is 2 ± 3.8e-13 after 200 steps.

**Seen:**

| Step | 10 | 30 | 50 | 55 | 100 | 200 |
|-|-|-|-|-|-|-|
| y's half-width | 3.6e-13 | 4.8e-10 | 4.9e-7 | rank 2 | 2.7 | 9.4 |

By then x is only known to ± 0.93. By `:volume`, y's margin grows as fast, and stops at its limit of 2e-6. Two tanks that are fused this way by `:trace` lose their total at step 50.

### Bug 5: a disturbance that was worked out by earlier calls ruins a flat run
Two tanks hold 2 in all. The flow between them is bounded by a small stable model of its own.
```stet
var region = Ellipsoid.from_axes([1.0, 1.0], [[1.0, -1.0]])
var flow = Ellipsoid.ball([0.0], 0.05)
for _ in 1..=10_000 {
  flow = flow.map([[0.9]]).sum(Ellipsoid.ball([0.0], 0.01), :volume)
  slosh = flow.map([[1.0], [-1.0]])
  region = region.sum(slosh, :volume).cut([1.0, 0.0], 0.9, 1.1, :volume) else panic("empty")
}
```
**Right:** the rank stays 1, and the total, `extent([1.0, 1.0])`, is 2 to within about 2e-10 at the end. The slosh's own extent in that direction stays within ± 2e-14, and README.md has tanks that stay flat for a million steps. With each slosh rebuilt by `from_axes` from its `semi_axes`, the total ends at 2 ± 4.5e-11.

**Seen:** the total is 2 ± 1.3e-8 at step 3,000, the rank is 2 at step 4,062, and step 4,911 fails with `:overflow`. By `:trace`, the total ends at 2 ± 629.

A fixed slosh does it too, though the region itself is never written or read:

| The slosh | Rank 2 at step | `:overflow` at step |
|-|-|-|
| The sum of 1,000 segments with the axis (1e-4, -1e-4) | 6,402 | 7,251 |
| The axis (0.1/3, -0.1/3), read once from a line at 12 digits | 20,213 | 21,811 |
| The same at 10 digits | 146 | 1,744 |
| The same at 8 digits | 21 | 1,620 |

At 10 digits, one sum with that slosh leaves the total within 7e-12, so 146 should leave it within about 1e-9. At 15 and 17 digits it held for 30,000 steps.

### Another known gap that could hurt a user, for the owner to decide
- **A state that's exactly at the origin can be known far less well than one beside it.** In a delay line of 16 coordinates, the first becomes 0.5 of itself plus 0.3 of the second, ± 0.1, and is then read exactly. The run starts from a ball of radius 10, and goes by `:trace`. If every reading is 0.125, each coordinate is known to 2e-13 from step 100 to step 600. If every reading is 0, one is ± 0.2 at step 126. README.md says that the margin's limit goes by the largest coordinate, but only warns of large ones, and a controller often holds its state at 0.
