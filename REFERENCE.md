# Reference
The exact rules, formulas and figures behind [README.md](README.md), which says how to use the package and which of these are proved.

## The families
A sum is the smallest of the shapes (1 + p) Q₁ + (1 + 1/p) Q₂. A cut or an overlap is the smallest of the ellipsoids that blend the two sets' inequalities.

## Bounds on each coordinate
A region's lows and highs are its box, and it stands for the points in both the box and the ellipsoid.
- **Giving bounds.** They may be equal or infinite, and those that a region has already only narrow. A result has bounds if any input has, and a region without any counts as having its coordinates' extents. `without_bounds` returns the ellipsoid alone.
- **Steps.** The ellipsoid takes each step as it would alone. The new box is the smallest that holds the old one's image, the two boxes' sum, the part that's in the strip, or what the two share.
- **Each tightens the other.** Each bound then narrows to the ellipsoid's extent, so all are finite. In a call that takes a measure, the ellipsoid is next cut by each coordinate's bounds, once, from first to last, and they narrow again. A cut that by itself narrows neither the ellipsoid nor a bound returns the region unchanged.
- **Answers.** An `extent` is what the ellipsoid's and the box's share, and `contains` is false outside either. Two regions are apart if their ellipsoids or their boxes are.
- **Empty.** A call returns none if the strip misses the extent, the regions are apart, or the tightening leaves nothing. Touching isn't missing. A box and its ellipsoid may share no point without that showing, and `map`, `shift` and `sum` return a region even then.
- **Rounding.** Bounds round outward. A step adds at most about 1e-15 of the numbers that a bound is worked out from, for each coordinate that it combines. The bounds that you give are kept exactly, and so are those from a cut along one coordinate by a direction of length 1. A step that doesn't move a coordinate adds nothing. A disturbance that leaves it alone only adds its margin there, about 1e-150, which costs a bound like that of README.md's bias one rounding in the whole run.

## The numerical margin
Every rounding error is bounded as it happens, and carried along as a small margin around the ellipsoid. `extent`, `contains` and the tests for emptiness include it, so they need no tolerance from you, however long the run.
- In a few dimensions, a step adds about 1e-14 of the size of the numbers in it. That's about 1e-11 in a hundred dimensions. Late in a run, a step whose rounding is far wider than usual can add more, by about the root of the number of steps. With bounds, each cut of the tightening counts as a step, here and below. Measurements shrink the margin along with the region.
- **What no step moves,** such as a flat region's constant or conserved total, widens by about the sum S of what the steps bring: that rounding, each disturbance's own extent in that direction, and up to u of its size for each trip through a line, where u is about 10^(1-d) for d digits. Expect up to a few times S. It isn't multiplied from step to step, and the margin from a first guess stays about as it was. Two tanks whose flow comes from a model of its own know their total to 1e-10 after 10,000 steps. README.md's traps name the two things that can widen it faster: a tilted disturbance, and feedback.
- One margin serves every direction, so if it's R wide in one, each can also gain about ∛(R S²). Beside a first guess's 7e-8, a constant of 5 is known to 1e-10 after 2,000 steps, and not to 1e-11. A wide margin in a coordinate that's far under a hundredth of the largest can also grow by the root of the number of steps, though only as far as the largest one's rounding.
- Where a sum, a cut or an overlap adds two wide margins, what lies along a flat region goes into its axes. That stretches them by the margin's share of their thickness, which is at most about a tenth.
- **The limit.** A step never leaves a margin over 1e-6 of the largest coordinate in its inputs or its result, plus 1e-130. Nor does reading a line. One that grows past that becomes part of the ellipsoid. The one exception is a cut or an overlap whose result is flat, and would be no smaller than the region once it was thickened like that. It stays flat, and keeps a margin that's over the limit, through any further cuts like it. The next map, shift or sum, or a trip through a line, then thickens it.
- A cut does nothing to the ellipsoid where it's thinner than its margin, though it still narrows any bounds. A first guess leaves a margin of about 1e-14 of its width.

## Flat regions
A region may be a disc in space, a segment or a point, and `rank` counts its axes. Singular maps and exact measurements flatten a region, and an axis that's no thicker than one step's rounding goes into the margin. A flat region stays flat until its margin reaches the limit above. From then on, sums and cuts thicken it quickly, unless a measurement holds it back. After a million steps, three tanks with a conserved total are still flat, and know that total to within about 1e-7. A region from a singular shape matrix starts with a margin of about 1e-7 of its size. From about thirty dimensions it isn't flat at all, but a few millionths thick.

## A line of text
**The layout.** A line is these fields, in this order, in square brackets. A semicolon and a space come between fields, and one space before each number. Numbers are decimal, with or without an exponent.

| Field | Its numbers |
|-|-|
| `center` | One for each coordinate |
| `rank` | How many axes follow, which is no more than there are coordinates |
| `axis`, for each axis | One for each coordinate. The axes are as `from_axes` takes them, so they needn't be perpendicular. A number that's only rounding, under about 2e-15 of its coordinate's half-width, is written as 0 |
| `margin` | The lower triangle of the margin's shape matrix, row by row, in 6 digits or 5 fewer than the rest, whichever is more, but never in more than the rest. These are squares of lengths |
| `roundings` | How many roundings in a row have led to the margin, at least 1. It only guides later steps. It's left out for 8 or fewer, and then counts as 8 |
| `plane`, for each plane that a flat region has been keeping to | Its normal, with one number for each coordinate. These only guide later steps too, and may all be left out |
| `low`, `high` | One for each coordinate. Both are left out if the region has no bounds |
| `excess` | How much further out each low is, and then each high, by at most 1e-130. It's left out if all are 0. One that's over 1e-140 has the digits to give it that closely, even if you asked for fewer |

**What's refused.** Writing fails with `:invalid_digits`, or with `:overflow` if the line couldn't be read back, as when rounding moves a number by over about 1e150. Reading ignores spaces and line breaks at either end. It fails with `:invalid_text` if a line is cut short, has anything extra or isn't in the layout. Bad numbers give `:not_finite`, `:overflow`, `:reversed_bounds`, or `:invalid_shape` for a margin that's no shape matrix.

**How close.** With d digits in n dimensions, let u be 10^(1-d) + 5e-16. A coordinate's size is the largest absolute value that it takes in the ellipsoid.
- Each number of the center moves by at most u/2 of itself, and each bound moves outward by at most u of itself. A number that's short enough already, such as 0.1, stays as it is. Bounds then narrow to the ellipsoid's extents, as after a map.
- A coordinate's half-width changes by at most u of its size, and its margin is at most n × (s × u × its size + twice its old margin). Here s is 1, unless some coordinate's old margin is k times u/2 of its size, with k over 1. Then s is √k, which is the price of not multiplying that margin. Reading also rounds as a step does, which in a few dimensions adds from 1e-15 of the size to at most 1e-11.
- **With 7 digits or fewer, that margin can pass its limit,** and become part of the ellipsoid. So can one that was near its limit already, or 8 digits in many dimensions. A half-width r then grows to at most about √(r² + 2mR + m²), where R is the root of the trace, and m is n times the widest such margin. Since m goes by the widest margin, one coordinate's rounding can widen all the others, even in a round region. A thin region is only right to about half of the digits across its thin side, and a flat one stops being flat. At 6 digits, a tilted segment 6 long comes back 0.01 thick.
- A bound that no step moves is rounded outward only once, since `excess` keeps what a disturbance's margin adds to it. The ellipsoid's margin takes each trip's rounding. A flat region also stays tilted by that, which adds to the margin at every later step. At 12 digits, a constant of 2 widens by less than 2e-11 a trip. At 17, three tanks that restart after each of a thousand steps still know their total to within 1e-9.

## Speed
A step takes time in proportion to the cube of the dimension. A map, a sum and a cut together take about 35 µs in 6 dimensions, and 30 ms in 100.

With bounds, a call that takes a measure costs up to one more cut for each coordinate, which makes it the fourth power. A cut takes about 15 µs in 6 dimensions, and 10 ms in 100. So those three steps take 100 to 250 µs in 6, and 0.2 to 3 s in 100, by how many of the extra cuts help. A map or a shift only works out each coordinate's extent, which adds about half of a map's time.

A line's length goes by the square of the dimension. At 17 digits it's about 750 characters in 6 dimensions, and 120,000 in 100, for a new region. A run fills in the margin, which makes it up to 70% longer. Reading one takes about 10 µs and 3 to 8 ms, and writing, which reads its own line, takes up to three times as long. Any text takes memory in proportion to its length, and time by at most that length to the power 1.5. The 3 MB of a region with 700 coordinates take 3 s.
