# ellipsoid
Arithmetic on ellipsoids, for a state that's only known to lie somewhere inside one. Map the region through linear steps, add bounded disturbances, and cut it with measurements. Each result is an ellipsoid of fixed size that holds every point that the true operation could give, rounding included. A region can also keep bounds on each coordinate.

Add it to a Stet program with `stet add DIR local/ellipsoid`, where DIR is this folder.

```stet
import local/ellipsoid { Ellipsoid }

fn main() {
  // A cart is within 10 m of the station, and no faster than 3 m/s.
  start = Ellipsoid.around_box([0.0, 0.0], [10.0, 3.0])

  // A second passes, with a gust of up to 0.1 m/s².
  gust = Ellipsoid.from_axes([0.0, 0.0], [[0.05, 0.1]])
  predicted = start.map([[1.0, 1.0], [0.0, 1.0]]).sum(gust, :volume)

  // A sensor puts it between 4 m and 5 m.
  region = predicted.cut([1.0, 0.0], 4.0, 5.0, :volume) else {
    Console.print("that reading is impossible")
    return
  }

  position = region.extent([1.0, 0.0])
  Console.print("{position.low.to_fixed(2)} to {position.high.to_fixed(2)}")  // 3.79 to 5.20
}
```
demo/main.stet goes on to track the cart for twelve seconds.

## Calls
| To | Call |
|-|-|
| Make a region | `point`, `ball`, `from_radii`, `around_box`, `from_axes`, `from_shape` |
| Apply a linear step, with any matrix | `map(matrix)`, `shift(offset)` |
| Add a disturbance | `sum(other, measure)` |
| Apply `low <= direction · x <= high` | `cut(direction, low, high, measure)`. The bounds may be equal or infinite, and the direction may be very short |
| Keep what's in two regions | `overlap(other, measure)` |
| Keep bounds on each coordinate | `with_bounds(bounds, measure)`, `has_bounds`, `without_bounds` |
| Get guaranteed bounds | `extent(direction)`, `bounds`, `contains(point)`, `separating_direction(other)` |
| Describe the ellipsoid, without its margin or bounds | `center`, `semi_axes`, `shape`, `dimension`, `rank`, `volume`, `trace`, `is_smaller` |
| See the rounding so far | `margin` |
| Write a line of text, and read it back | `to_text(digits)`, `from_text(line)` |

`cut`, `overlap` and `with_bounds` return none if they find that nothing is left. A call fails with a `Problem` if its input is bad, or if it overflows, as lengths over about 1e150 do.

## Choosing a measure
A sum is the smallest of the shapes (1 + p) Q₁ + (1 + 1/p) Q₂. A cut or an overlap is the smallest of the ellipsoids that blend the two sets' inequalities. The measure says what smallest means:
- `:volume` makes the same choice in any units, and narrows a vague first guess quickly. It may choose a long thin ellipsoid. A coordinate that nothing measures or damps gets longer at every step, until it overflows, unless it has bounds.
- `:trace`, the sum of the squared semi-axes, keeps every axis short. It suits coordinates of similar scale, since it won't lengthen a long axis to narrow a short one.

An ellipsoid has no corners, so a result usually sticks out of the strip that cut it, as it does above. With bounds, the cart's position there is 4 to 5.

## Bounds on each coordinate
An ellipsoid forgets what you know about single coordinates. `with_bounds` gives a region a low and a high for each, its box, and it then stands for the points in both the box and the ellipsoid.

```stet
import local/ellipsoid { Ellipsoid, Interval }

fn main() {
  // A cart is within 10 m of the station. Its sensor has a bias of up to 1 m, which never changes.
  bounds = [Interval { low: -10.0, high: 10.0 }, Interval { low: -1.0, high: 1.0 }]
  start = Ellipsoid.around_box([0.0, 0.0], [10.0, 1.0])
  var region = start.with_bounds(bounds, :volume) else panic("the box is in its ellipsoid")

  // The cart drifts, and the sensor reads its position plus the bias.
  drift = Ellipsoid.from_axes([0.0, 0.0], [[0.1, 0.0]])
  for _ in 0..10_000 {
    region = region.sum(drift, :volume).cut([1.0, 1.0], 4.0, 5.0, :volume) else {
      Console.print("that reading is impossible")
      return
    }
  }

  // The position is 3.00 to 6.00, and the bias -1.00 to 1.00. Without bounds, both pass 1e14.
  for side in region.bounds() {
    Console.print("{side.low.to_fixed(2)} to {side.high.to_fixed(2)}")
  }
}
```
- **Giving bounds.** They may be equal or infinite, and those that a region has already only narrow. A result has bounds if any input has, and a region without any counts as having its coordinates' extents. `without_bounds` returns the ellipsoid alone.
- **Steps.** The ellipsoid takes each step as it would alone. The new box is the smallest that holds the old one's image, the two boxes' sum, the part that's in the strip, or what the two share.
- **Each tightens the other.** Each bound then narrows to the ellipsoid's extent, so all are finite. In a call that takes a measure, the ellipsoid is next cut by each coordinate's bounds, once, from first to last, and they narrow again. A cut that by itself narrows neither the ellipsoid nor a bound returns the region unchanged.
- **Answers.** An `extent` is what the ellipsoid's and the box's share, and `contains` is false outside either. Two regions are apart if their ellipsoids or their boxes are.
- **Empty.** A call returns none if the strip misses the extent, the regions are apart, or the tightening leaves nothing. Touching isn't missing. A box and its ellipsoid may share no point without that showing, and `map`, `shift` and `sum` return a region even then.
- **Rounding.** Bounds round outward. A step adds at most about 1e-15 of the numbers that a bound is worked out from, for each coordinate that it combines. The bounds that you give are kept exactly, and so are those from a cut along one coordinate by a direction of length 1. A step that doesn't move a coordinate adds nothing. A disturbance that leaves it alone only adds its margin there, about 1e-150, which costs a bound like the bias's one rounding in the whole run.

## A region as text
`to_text` writes one line of ASCII, with 1 to 17 significant digits, and `from_text` reads it back. No true point is lost at any count: the line's margin covers the rounding, and its bounds round outward.

```stet
import local/ellipsoid { Ellipsoid, Interval }

fn main() {
  oval = Ellipsoid.from_radii([1.0 / 3.0, -2.0], [3.0, 0.25])
  bounds = [Interval { low: -2.5, high: 3.0 }, Interval { low: -3.0, high: 0.0 }]
  region = oval.with_bounds(bounds, :volume) else panic("the box meets the oval")

  line = region.to_text(4)
  Console.print(line)
  Console.print("{Ellipsoid.from_text(line).center()}")  // [0.3333, -2]
}
```
```text
[center 0.3333 -2; rank 2; axis 0 0.25; axis 3 0; margin 2.223e-9 0 6.974e-28; low -2.5 -2.251; high 3 -1.749]
```
**The layout.** A line is these fields, in this order, in square brackets. A semicolon and a space come between fields, and one space before each number. Numbers are decimal, with or without an exponent.

| Field | Its numbers |
|-|-|
| `center` | One for each coordinate |
| `rank` | How many axes follow, which is no more than there are coordinates |
| `axis`, for each axis | One for each coordinate. The axes are as `from_axes` takes them, so they needn't be perpendicular. A number that's only rounding, under about 2e-15 of its coordinate's half-width, is written as 0 |
| `margin` | The lower triangle of the margin's shape matrix, row by row, in 6 digits or 5 fewer than the rest, whichever is more, but never in more than the rest. These are squares of lengths |
| `roundings` | How many roundings in a row have led to the margin, at least 1. It only guides later steps. It's left out for 8 or fewer, and then counts as 8 |
| `plane`, for each plane that a flat region has been keeping to | Its normal, with one number for each coordinate. These only guide later steps too, and may all be left out |
| `low`, `high` | One for each coordinate. Both are left out if the region has no bounds |
| `excess` | How much further out each low is, and then each high, by at most 1e-130. It's left out if all are 0. One that's over 1e-140 has the digits to give it that closely, even if you asked for fewer |

**What's refused.** Writing fails with `:invalid_digits`, or with `:overflow` if the line couldn't be read back, as when rounding moves a number by over about 1e150. Reading ignores spaces and line breaks at either end. It fails with `:invalid_text` if a line is cut short, has anything extra or isn't in the layout. Bad numbers give `:not_finite`, `:overflow`, `:reversed_bounds`, or `:invalid_shape` for a margin that's no shape matrix. There's no checksum, so if your link can change a digit, add one.

**How close.** With d digits in n dimensions, let u be 10^(1-d) + 5e-16. A coordinate's size is the largest absolute value that it takes in the ellipsoid.
- Each number of the center moves by at most u/2 of itself, and each bound moves outward by at most u of itself. A number that's short enough already, such as 0.1, stays as it is. Bounds then narrow to the ellipsoid's extents, as after a map.
- A coordinate's half-width changes by at most u of its size, and its margin is at most n × (s × u × its size + twice its old margin). Here s is 1, unless some coordinate's old margin is k times u/2 of its size, with k over 1. Then s is √k, which is the price of not multiplying that margin. Reading also rounds as a step does, which in a few dimensions adds from 1e-15 of the size to at most 1e-11.
- **With 7 digits or fewer, that margin can pass its limit,** described below, and become part of the ellipsoid. So can one that was near its limit already, or 8 digits in many dimensions. A half-width r then grows to at most about √(r² + 2mR + m²), where R is the root of the trace, and m is n times the widest such margin. A round region hardly notices, but a thin one is only right to about half of the digits across its thin side, and a flat one stops being flat. At 6 digits, a tilted segment 6 long comes back 0.01 thick.
- A bound that no step moves is rounded outward only once, since `excess` keeps what a disturbance's margin adds to it. The ellipsoid's margin takes each trip's rounding. A flat region also stays tilted by that, which adds to the margin at every later step. So to go on with a long run, use 12 digits or more. At 12, a constant of 2 widens by less than 2e-11 a trip. At 17, three tanks that restart after each of a thousand steps still know their total to within 1e-9.

## The numerical margin
Every rounding error is bounded as it happens, and carried along as a small margin around the ellipsoid. `extent`, `contains` and the tests for emptiness include it, so they need no tolerance from you, however long the run.
- In a few dimensions, a step adds about 1e-14 of the size of the numbers in it. That's about 1e-11 in a hundred dimensions. Late in a run, a step whose rounding is far wider than usual can add more, by about the root of the number of steps. With bounds, each cut of the tightening counts as a step, here and below. Measurements shrink the margin along with the region.
- **What no step moves,** such as a flat region's constant or conserved total, widens by about the sum S of what the steps bring: that rounding, each disturbance's own extent in that direction, and up to u of its size for each trip through a line. Expect up to a few times S. It isn't multiplied from step to step, and the margin from a first guess stays about as it was. Two tanks whose flow comes from a model of its own know their total to 1e-10 after 10,000 steps.
- Two things can widen it faster. A disturbance that a line has tilted can tilt the region, and each step then brings that angle over the region's whole length. And if you overlap two estimates, or work a disturbance out from the region itself, it can still grow as the square of the number of steps, or be multiplied where the region is hardly thicker than its margin. That's rare, and takes exact or nearly exact readings, or a very vague first guess. Then cut one estimate by both sensors.
- One margin serves every direction, so if it's R wide in one, each can also gain about ∛(R S²). Beside a first guess's 7e-8, a constant of 5 is known to 1e-10 after 2,000 steps, and not to 1e-11. A wide margin in a coordinate that's far under a hundredth of the largest can also grow by the root of the number of steps, though only as far as the largest one's rounding.
- Where a sum, a cut or an overlap adds two wide margins, what lies along a flat region goes into its axes. That stretches them by the margin's share of their thickness, which is at most about a tenth.
- A step never leaves a margin over 1e-6 of the largest coordinate in its inputs or its result, plus 1e-130. Nor does reading a line. One that grows past that becomes part of the ellipsoid. The one exception is a cut or an overlap whose result is flat, and would be no smaller than the region once it was thickened like that. It stays flat, and keeps a margin that's over the limit, through any further cuts like it. The next map, shift or sum, or a trip through a line, then thickens it.
- A cut does nothing to the ellipsoid where it's thinner than its margin, though it still narrows any bounds. A first guess leaves a margin of about 1e-14 of its width, so keep it within about 1e12 times your sensors' precision. The limit above goes by the largest coordinate, so measure a large one, such as a timestamp, from an origin nearby.

## Flat regions
A region may be a disc in space, a segment or a point, and `rank` counts its axes. Singular maps and exact measurements flatten a region, and an axis that's no thicker than one step's rounding goes into the margin. A flat region stays flat until its margin reaches the limit above. From then on, sums and cuts thicken it quickly, unless a measurement holds it back. After a million steps, three tanks with a conserved total are still flat, and know that total to within about 1e-7. Make one with `from_axes` or `from_radii` if you can, since a singular shape matrix starts with a margin of about 1e-7 of its size. From about thirty dimensions it isn't flat at all, but a few millionths thick.

## Speed
A step takes time in proportion to the cube of the dimension. A map, a sum and a cut together take about 35 µs in 6 dimensions, and 30 ms in 100.

With bounds, a call that takes a measure costs up to one more cut for each coordinate, which makes it the fourth power. A cut takes about 15 µs in 6 dimensions, and 10 ms in 100. So those three steps take 100 to 250 µs in 6, and 0.2 to 3 s in 100, by how many of the extra cuts help. A map or a shift only works out each coordinate's extent, which adds about half of a map's time.

A line's length goes by the square of the dimension. At 17 digits it's about 750 characters in 6 dimensions, and 120,000 in 100, for a new region. A run fills in the margin, which makes it up to 70% longer. Reading one takes about 10 µs and 3 to 8 ms, and writing, which reads its own line, takes up to three times as long. Any text takes memory in proportion to its length, and time by at most that length to the power 1.5. The 3 MB of a region with 700 coordinates take 3 s.

## What's proved
**No true point is lost.** This holds in any dimension, with or without bounds, for any floats, and with no tolerance, for every call that returns a result. A region holds a point if it's in the ellipsoid or its margin, and within any bounds.
- Each way of making a region gives one that holds all the points that you described.
- If regions hold some points, the result of `map`, `shift` or `sum` holds their exact image or sum. The result of `cut`, `overlap` or `with_bounds` holds each point that's in both sets, and so isn't none if there is one. A run of any length follows, a step at a time.
- If a region holds a point, so does the one that `from_text` reads from its `to_text`, at any count of digits. For this, `to_text` checks on every call that its line reads back as the same numbers, and that its bounds and margin were rounded outward.
- If a region holds a point, every `extent` holds that point's exact dot product, `bounds` holds its coordinates, and `contains` is true of it. `separating_direction` finds nothing for regions that share a point.

Where that proof stops:
- **It assumes that floats round as IEEE 754 says.** Stet promises that, but its prover can't relate a float operation to its exact result. So the rule is stated once, as `floats_round_correctly` in exact/floats.stet, and is only tested.
- The points have rational coordinates. Regions are closed, so the rest follow, by an argument that the prover hasn't seen.
- It doesn't say that a result is tight, or that its margin is small. Nor does it, or any proof below, rule out an `:overflow` on ordinary numbers, or a panic anywhere but in parsing a line.
- It doesn't cover `center`, `semi_axes`, `shape`, `margin` and the sizes, which only describe a region. For a guaranteed bound, use `extent`.
- It says nothing about a shape matrix that's accepted though it's slightly indefinite, since that describes no ellipsoid. Tests show that its region reaches as far as the matrix says.

These are proved too:
- Bad arguments are refused: a wrong dimension, a NaN, a negative radius, a low that's above its high, or an infinity that isn't a strip's or a coordinate's bound. That `from_text` refuses a damaged line, or one with such numbers, is only tested.
- Good arguments can only fail with `:overflow`, or with `:invalid_shape` in `from_shape`. For `overlap`, `contains` and `separating_direction`, that's only tested.
- A cut is empty if the strip lies to one side of the region's `extent`. An overlap is empty if `separating_direction` finds a direction in which the two extents don't meet. Without bounds, they're empty only then. That it finds one for regions that are apart is only tested.
- A map, a shift, a sum, a cut or an overlap has bounds just if an input has. Bounds are finite, and a region with bounds never gives a low above its high, from `bounds` or from `extent`.
- `with_bounds`, `cut` and `overlap` never move a bound outward, and `with_bounds` keeps within those that it's given. That every step narrows the bounds to the ellipsoid's extents is only tested.
- The memory that a region needs is limited by its dimension, however long the run, and it never has more axes than coordinates. Each operation returns the right number of coordinates.
- A count of digits outside 1 to 17 is refused, and any other can only fail with `:overflow`.
- Reading a text always comes to an end, and taking the text apart never panics. That making a region from its numbers doesn't panic is only tested.
- `is_smaller` is consistent: two regions are never each smaller than the other, and if a is smaller than b, and b than c, then a is smaller than c. By `:trace` it compares traces, and by `:volume` it compares ranks and then volumes. That those sizes are worked out correctly is only tested.

These are proved because the code checks its own answer on every call:
- A cut leaves the ellipsoid unchanged, or gives one that `is_smaller`. Without bounds, an unchanged ellipsoid means that you get the very same region back. An overlap is no larger than either region. Those sizes leave out the margin, so a region that's not much wider than its margin can come out of a cut with wider extents.
- Bounds never make a step's ellipsoid larger: it's the one that the same ellipsoids give alone, or a smaller one.
- A line that was written can be read, and gives as many coordinates, and bounds just if the region had them.
- No region or extent holds a NaN or an infinity.

The claims are on the calls in ellipsoid.stet, bounds.stet and text.stet, and on the functions that they use. exact/ has the exact arithmetic that the claims speak of, and each proofs/ folder has the lemmas for the code beside it. None of that is compiled.

## What's only tested
- Results are the smallest of their families, by comparison with the textbook formulas. That's for any regions in the plane, and for ones with parallel axes in up to seven dimensions.
- Volumes and their order agree with exact determinants, in units up to 1e60 apart.
- Bounds are no wider than exact interval arithmetic gives, but for the rounding above. Each step and its tightening agree with a plain model, in up to four dimensions, and a cut that narrows nothing changes nothing. A script in test/ checks that a bias's bounds never grow after their first rounding, through a million steps.
- A flat region takes a reading or an overlap that would shrink it without its margin, where it's a hundred times as thick as that margin.
- Regions that are clearly apart are found to be, and `contains` is false of a point that's clearly outside.
- The margin is as small as this page says and keeps to its limit, and flat regions stay flat, with up to three conserved quantities. In random runs of up to five dimensions, what no step moves widens by no more than 30 times the figure above, with disturbances from earlier calls or a line, overlaps, vague first guesses and restarts. A strip or a disturbance that's thinner than the margin doesn't feed it. Two scripts in test/ check the margin, and that the true state is held, through a million steps each.
- A line's layout and digits, which texts are refused, that a bound is only rounded once, and how close a region comes back, in up to four dimensions. A damaged line is refused or gives a region that works. A script in test/ tries 400 coordinates, and texts of many megabytes.
- Which shape matrices are accepted, and that ordinary numbers don't overflow.
- Nothing panics. The sizes of internal matrices, and that a ratio of weights isn't negative, are checked at run time.

Tests also follow boundary points in exact arithmetic, through single steps and whole runs, which doesn't rest on the proof's assumption. Their regions are flat, thin, far from the origin and in mixed units.
