# ellipsoid
This package tracks a state that you only know to lie somewhere inside an ellipsoid, with no probabilities attached. You move that region through linear steps, add bounded disturbances, and cut it with measurements. Each result is an ellipsoid of fixed size that holds every point that the true operation could give, rounding included.

That no true point is lost is [proved](#whats-proved). That the results are tight is [only tested](#whats-only-tested). Before you rely on a long run, read the [traps](#traps).

## Tracking a state
Add the package to a Stet program with `stet add DIR local/ellipsoid`, where DIR is this folder. Start from a region that holds the state. At each step, `map` it by your model, `sum` it with the disturbance, and `cut` it with each reading.

```stet
import local/ellipsoid { Ellipsoid }

fn main() {
  // A cart is within 10 m of the station, and no faster than 3 m/s.
  var region = Ellipsoid.around_box([0.0, 0.0], [10.0, 3.0])

  // In each second, the position grows by the speed, and there's a gust of up to 0.1 m/s².
  motion: List<List<F64>> = [[1.0, 1.0], [0.0, 1.0]]
  gust = Ellipsoid.from_axes([0.0, 0.0], [[0.05, 0.1]])

  // A sensor reads the position once a second, to within half a meter.
  for reading in [4.5, 6.0, 7.4] {
    predicted = region.map(motion).sum(gust, :volume)
    region = predicted.cut([1.0, 0.0], reading - 0.5, reading + 0.5, :volume) else {
      Console.print("that reading is impossible")
      return
    }

    (position, speed) = (region.extent([1.0, 0.0]), region.extent([0.0, 1.0]))
    Console.print("position {position.low.to_fixed(2)} to {position.high.to_fixed(2)}")
    Console.print("   speed {speed.low.to_fixed(2)} to {speed.high.to_fixed(2)}")
  }
}
```
```text
position 3.79 to 5.20
   speed -5.24 to 5.99
position 5.28 to 6.70
   speed 0.23 to 2.73
position 6.70 to 8.11
   speed 0.61 to 2.26
```
The speed is never measured, but it narrows all the same. demo/main.stet tracks such a cart for twelve seconds, and catches a faulty reading.

The rest of this page uses these words:
- A **strip** is the set of states that a reading allows, and an **extent** is the range that a region allows along one direction.
- The **measure** is `:volume` or `:trace`. The true result of a step is rarely an ellipsoid, so the package picks the smallest from a known family that holds it, by [that measure](#choosing-a-measure).
- The **margin** is a thin layer around the ellipsoid that covers all the rounding so far, so you need no tolerance of your own. A step adds about 1e-14 of its numbers. If the margin passes its **limit**, a millionth of the largest coordinate, it becomes part of the ellipsoid.
- A **flat** region has fewer axes than coordinates, like a disc in space. An exact reading or a conserved total gives one.
- A region may also keep [**bounds**](#bounds-on-each-coordinate) on each coordinate, and can be saved as a [**line**](#a-region-as-text) of text.

## What's proved
**No true point is lost.** This holds in any dimension, with or without bounds, for any floats, and with no tolerance, for every call that returns a result. A region holds a point if it's in the ellipsoid or its margin, and within any bounds.
- Each way of making a region gives one that holds all the points that you described.
- If regions hold some points, the result of `map`, `shift` or `sum` holds their exact image or sum. The result of `cut`, `overlap` or `with_bounds` holds each point that's in both sets, and so isn't none if there is one. A run of any length follows, a step at a time.
- If a region holds a point, so does the one that `from_text` reads from its `to_text`, at any count of digits. For this, `to_text` checks on every call that its line reads back as the same numbers, and that its bounds and margin were rounded outward.
- If a region holds a point, every `extent` holds that point's exact dot product, `bounds` holds its coordinates, and `contains` is true of it. `separating_direction` finds nothing for regions that share a point.

That proof stops in five places:
- **It assumes that floats round as IEEE 754 says.** Stet promises that, but its prover can't relate a float operation to its exact result. So the rule is stated once, as `floats_round_correctly` in exact/floats.stet, and is only tested.
- The points have rational coordinates. Regions are closed, so the rest follow, by an argument that the prover hasn't seen.
- It doesn't say that a result is tight, or that its margin is small. Nor does it, or any proof below, rule out an `:overflow` on ordinary numbers, or a panic anywhere but in parsing a line.
- It doesn't cover `center`, `semi_axes`, `shape`, `margin` and the sizes, which only describe a region. For a guaranteed bound, use `extent`.
- It says nothing about a shape matrix that's accepted though it's slightly indefinite, since that describes no ellipsoid. Tests show that its region reaches as far as the matrix says.

These are proved too:
- Bad arguments are refused: a wrong dimension, a NaN, a negative radius, a low that's above its high, or an infinity that isn't a strip's or a coordinate's bound. That `from_text` refuses a damaged line, or one with such numbers, is only tested.
- Good arguments can only fail with `:overflow`, or with `:invalid_shape` in `from_shape`. For `overlap`, `contains` and `separating_direction`, that's only tested.
- A cut is empty if the strip lies to one side of the region's `extent`. An overlap is empty if `separating_direction` finds a direction in which the two extents don't meet. Without bounds, they're empty only then. That it finds one for regions that are apart is only tested.
- A map, a shift, a sum, a cut or an overlap has bounds just if an input has. Bounds are finite, and a region with bounds never gives a low above its high, from `bounds` or from `extent`.
- `with_bounds`, `cut` and `overlap` never move a bound outward, and `with_bounds` keeps within those that it's given. That every step narrows the bounds to the ellipsoid's extents is only tested.
- The memory that a region needs is limited by its dimension, however long the run, and it never has more axes than coordinates. Each operation returns the right number of coordinates.
- A count of digits outside 1 to 17 is refused, and any other can only fail with `:overflow`.
- Reading a text always comes to an end, and taking the text apart never panics. That making a region from its numbers doesn't panic is only tested.
- `is_smaller` is consistent: two regions are never each smaller than the other, and if a is smaller than b, and b than c, then a is smaller than c. By `:trace` it compares traces, and by `:volume` it compares ranks and then volumes. That those sizes are worked out correctly is only tested.

These are proved because the code checks its own answer on every call:
- A cut leaves the ellipsoid unchanged, or gives one that `is_smaller`. Without bounds, an unchanged ellipsoid means that you get the very same region back. An overlap is no larger than either region. Those sizes leave out the margin, so a region that's not much wider than its margin can come out of a cut with wider extents.
- Bounds never make a step's ellipsoid larger: it's the one that the same ellipsoids give alone, or a smaller one.
- A line that was written can be read, and gives as many coordinates, and bounds just if the region had them.
- No region or extent holds a NaN or an infinity.

## What's only tested
That results are tight, and that the margin stays small, is tested and not proved. [REFERENCE.md](REFERENCE.md) has the figures that these tests go by.
- Results are the smallest of their families, by comparison with the textbook formulas. That's for any regions in the plane, and for ones with parallel axes in up to seven dimensions.
- Volumes and their order agree with exact determinants, in units up to 1e60 apart.
- Bounds are no wider than exact interval arithmetic gives, but for their rounding. Each step and its tightening agree with a plain model, in up to four dimensions, and a cut that narrows nothing changes nothing. A script in slow/ checks that a bias's bounds never grow after their first rounding, through a million steps.
- A flat region takes a reading or an overlap that would shrink it without its margin, where it's a hundred times as thick as that margin.
- Regions that are clearly apart are found to be, and `contains` is false of a point that's clearly outside.
- The margin is as small as REFERENCE.md says and keeps to its limit, and flat regions stay flat, with up to three conserved quantities. In random runs of up to five dimensions, what no step moves widens by no more than 30 times its figure, with disturbances from earlier calls or a line, overlaps, vague first guesses and restarts. A strip or a disturbance that's thinner than the margin doesn't feed it. Two scripts in test/ check the margin, and that the true state is held, through a million steps each.
- Lines keep to their layout and digits, the right texts are refused, a bound is only rounded once, and a region comes back as closely as promised, in up to four dimensions. A damaged line is refused or gives a region that works. A script in test/ tries 400 coordinates, and texts of many megabytes.
- The right shape matrices are accepted, and ordinary numbers don't overflow.
- Nothing panics. The sizes of internal matrices, and that a ratio of weights isn't negative, are checked at run time.

Tests also follow boundary points in exact arithmetic, through single steps and whole runs, which doesn't rest on the proof's assumption. Their regions are flat, thin, far from the origin and in mixed units.

## Traps
Only the last of these can lose a true point. The others leave a region larger than you'd expect, and no call warns you of that before it overflows.

**An uncertain coordinate that nothing measures or damps keeps growing.** By `:volume` it gets longer at every step, until it overflows, and `:trace` only slows that down. Give the region bounds.

**A very vague first guess makes a region ignore readings.** It leaves a margin of about 1e-14 of its width, and a cut does nothing to an ellipsoid that's thinner than its margin. Keep the guess within about 1e12 times your sensors' precision, or give the region bounds, which always take a reading.

**A large coordinate lets the others' margins grow.** The margin's limit goes by the largest coordinate, so beside a timestamp, the margin from a vague guess may stay for good, and readings that are finer than it are ignored. Measure a large coordinate from an origin nearby.

**The margin's limit also bites near the origin.** If a region shrinks to about the point 0, so does the limit, and mere rounding becomes part of the ellipsoid. Take a delay line of 16 coordinates, whose first is disturbed by ± 0.1 and then read exactly. By `:trace`, it's known to 1e-13 if every reading is 0.125, and only to ± 0.2 if every reading is 0. Give the region bounds, or measure from an origin that the state doesn't rest at.

**A singular shape matrix starts with a wide margin,** about 1e-7 of its size, and a disturbance that's made from one brings that margin at every step. Two tanks with the slosh (0.1, -0.1) given that way stop being flat at step 142. Make flat regions and disturbances with `from_axes` or `from_radii`. The same tanks then know their total to 1e-10 after 10,000 steps.

**A line with few digits comes back wider.** With 7 or fewer, a thin region is only right to about half of the digits across its thin side, and a flat one stops being flat. One coordinate's rounding can widen the others even in a round region. At 6 digits, the disc of radius 0.001 at (1234567, 0.5) comes back with y at 0.5 ± 0.065. Use 12 digits or more for a region that a run goes on from.

**A disturbance that was read from a line can tilt a flat region.** Each step then brings that angle over the region's whole length. Make the disturbance from its original numbers with `from_axes`, or write it with 17 digits.

**Feeding a region back into itself can widen what no step moves.** If you overlap two estimates, or work a disturbance out from the region itself, a constant or a conserved total can widen as the square of the number of steps. It can even be multiplied, where the region is hardly thicker than its margin. That's rare, and takes exact or nearly exact readings, or a very vague first guess. Cut one estimate by both sensors, and put feedback into the matrix that you `map` by.

**Bounds can miss the ellipsoid without that showing.** The unit disc has no point with both coordinates from 0.75 to 2, but by `:volume`, `with_bounds` gives a region. An empty result always means that no state is left, but a region doesn't prove that one is. To check a particular state, ask `contains` of the region from before the call too.

**A line has no checksum,** so one with a changed digit reads as another region. If your link can change a digit, add a checksum.

## Calls
| To | Call |
|-|-|
| Make a region | `point`, `ball`, `from_radii`, `around_box`, `from_axes`, `from_shape` |
| Apply a linear step, with any matrix | `map(matrix)`, `shift(offset)` |
| Add a disturbance | `sum(other, measure)` |
| Apply `low <= direction · x <= high` | `cut(direction, low, high, measure)`. The bounds may be equal or infinite, and the direction may be very short |
| Keep what's in two regions | `overlap(other, measure)` |
| Keep bounds on each coordinate | `with_bounds(bounds, measure)`, `has_bounds`, `without_bounds` |
| Get guaranteed bounds | `extent(direction)`, `bounds`, `contains(point)`, `separating_direction(other)` |
| Describe the ellipsoid, without its margin or bounds | `center`, `semi_axes`, `shape`, `dimension`, `rank`, `volume`, `trace`, `is_smaller` |
| See the rounding so far | `margin` |
| Write a line of text, and read it back | `to_text(digits)`, `from_text(line)` |

`cut`, `overlap` and `with_bounds` return none if they find that nothing is left. A call fails with a `Problem` if its input is bad, or if it overflows, as lengths over about 1e150 do.

## Choosing a measure
- `:volume` makes the same choice in any units, and narrows a vague first guess quickly. It may choose a long thin ellipsoid.
- `:trace`, the sum of the squared semi-axes, keeps every axis short. It suits coordinates of similar scale, since it won't lengthen a long axis to narrow a short one.

An ellipsoid has no corners, so a result usually sticks out of the strip that cut it. The cart's first reading is 4 to 5, and its position is then 3.79 to 5.20. With bounds, that position is 4 to 5.

## Bounds on each coordinate
An ellipsoid forgets what you know about single coordinates. `with_bounds` gives a region a low and a high for each, its box, and it then stands for the points in both the box and the ellipsoid.

```stet
import local/ellipsoid { Ellipsoid, Interval }

fn main() {
  // A cart is within 10 m of the station. Its sensor has a bias of up to 1 m, which never changes.
  bounds = [Interval { low: -10.0, high: 10.0 }, Interval { low: -1.0, high: 1.0 }]
  start = Ellipsoid.around_box([0.0, 0.0], [10.0, 1.0])
  var region = start.with_bounds(bounds, :volume) else panic("the box is in its ellipsoid")

  // The cart drifts, and the sensor reads its position plus the bias.
  drift = Ellipsoid.from_axes([0.0, 0.0], [[0.1, 0.0]])
  for _ in 0..10_000 {
    region = region.sum(drift, :volume).cut([1.0, 1.0], 4.0, 5.0, :volume) else {
      Console.print("that reading is impossible")
      return
    }
  }

  // These are the position and the bias. Without bounds, both pass 1e14.
  for side in region.bounds() {
    Console.print("{side.low.to_fixed(2)} to {side.high.to_fixed(2)}")
  }
}
```
```text
3.00 to 6.00
-1.00 to 1.00
```

## A region as text
`to_text` writes one line of ASCII, with 1 to 17 significant digits, and `from_text` reads it back. No true point is lost at any count: the line's margin covers the rounding, and its bounds round outward.

```stet
import local/ellipsoid { Ellipsoid, Interval }

fn main() {
  oval = Ellipsoid.from_radii([1.0 / 3.0, -2.0], [3.0, 0.25])
  bounds = [Interval { low: -2.5, high: 3.0 }, Interval { low: -3.0, high: 0.0 }]
  region = oval.with_bounds(bounds, :volume) else panic("the box meets the oval")

  line = region.to_text(4)
  Console.print(line)
  Console.print("{Ellipsoid.from_text(line).center()}")
}
```
```text
[center 0.3333 -2; rank 2; axis 0 0.25; axis 3 0; margin 2.223e-9 0 6.974e-28; low -2.5 -2.251; high 3 -1.749]
[0.3333, -2]
```

[REFERENCE.md](REFERENCE.md) has the rest: each rule for bounds, how large the margin gets, a line's layout and how closely it reads back, and how long each call takes.

## Where things are
| Path | What's there |
|-|-|
| ellipsoid.stet, bounds.stet, text.stet | The public calls, each with its claims. The files beside them have their checks and private steps |
| terms.stet, laws.stet | What the claims mean by their words, and what's proved of several calls together |
| geometry/ | Regions, their margins and their steps. Every step ends in settling.stet |
| numeric/ | Arithmetic that bounds its own rounding |
| exact/, and each proofs/ | The exact arithmetic that the claims speak of, and the lemmas for the code beside them. None of that is compiled |
| tests/ | Tests of the public calls, by subject. What they share is in tests/support/ |
| test/ | Scripts for the longest runs, the largest lines and this page's examples |
| slow/ | A script that takes over a minute, which `stet test --scripts` leaves out |
