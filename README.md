# ellipsoid
Arithmetic on ellipsoids, for a state that's only known to lie somewhere inside one. Map the region through linear steps, add bounded disturbances, and cut it with measurements. Each result is an ellipsoid of fixed size that holds every point that the true operation could give, rounding included.

Add it to a Stet program with `stet add DIR local/ellipsoid`, where DIR is this folder.

```stet
import local/ellipsoid { Ellipsoid }

fn main() {
  // A cart is within 10 m of the station, and no faster than 3 m/s.
  start = Ellipsoid.around_box([0.0, 0.0], [10.0, 3.0])

  // A second passes, with a gust of up to 0.1 m/s².
  gust = Ellipsoid.from_axes([0.0, 0.0], [[0.05, 0.1]])
  predicted = start.map([[1.0, 1.0], [0.0, 1.0]]).sum(gust, :volume)

  // A sensor puts it between 4 m and 5 m.
  region = predicted.cut([1.0, 0.0], 4.0, 5.0, :volume) else {
    Console.print("that reading is impossible")
    return
  }

  position = region.extent([1.0, 0.0])
  Console.print("{position.low.to_fixed(2)} to {position.high.to_fixed(2)}")  // 3.79 to 5.20
}
```
demo/main.stet goes on to track the cart for twelve seconds.

## Calls
| To | Call |
|-|-|
| Make a region | `point`, `ball`, `from_radii`, `around_box`, `from_axes`, `from_shape` |
| Apply a linear step, with any matrix | `map(matrix)`, `shift(offset)` |
| Add a disturbance | `sum(other, measure)` |
| Apply `low <= direction · x <= high` | `cut(direction, low, high, measure)`. The bounds may be equal or infinite |
| Keep what's in two regions | `overlap(other, measure)` |
| Get guaranteed bounds | `extent(direction)`, `contains(point)`, `separating_direction(other)` |
| Describe the ellipsoid, without its margin | `center`, `semi_axes`, `shape`, `dimension`, `rank`, `volume`, `trace`, `is_smaller` |
| See the rounding so far | `margin` |

`cut` and `overlap` return none if nothing is left. A call fails with a `Problem` if its input is bad, or if it overflows, as lengths over about 1e150 do.

## Choosing a measure
A sum is the smallest of the shapes (1 + p) Q₁ + (1 + 1/p) Q₂. A cut or an overlap is the smallest of the ellipsoids that blend the two sets' inequalities. The measure says what smallest means:
- `:volume` makes the same choice in any units, and narrows a vague first guess quickly. It may choose a long thin ellipsoid. A coordinate that nothing measures or damps gets longer at every step, until it overflows.
- `:trace`, the sum of the squared semi-axes, keeps every axis short. It suits coordinates of similar scale, since it won't lengthen a long axis to narrow a short one.

An ellipsoid has no corners, so a result usually sticks out of the strip that cut it, as it does above.

## The numerical margin
Every rounding error is bounded as it happens, and carried along as a small margin around the ellipsoid. `extent`, `contains` and the tests for emptiness include it, so they need no tolerance from you, however long the run.
- In a few dimensions, a step adds about 1e-14 of the size of the numbers in it. That's about 1e-11 in a hundred dimensions. Late in a run one step can add more, by about the root of the number of steps. Measurements shrink the margin along with the region.
- A step never leaves a margin over 1e-6 of the largest coordinate in its inputs or its result, plus 1e-130. One that grows past that becomes part of the ellipsoid.
- A cut does nothing where the region is thinner than its margin. A first guess leaves a margin of about 1e-14 of its width, so keep it within about 1e12 times your sensors' precision. The limit above goes by the largest coordinate, so measure a large one, such as a timestamp, from an origin nearby.

## Flat regions
A region may be a disc in space, a segment or a point, and `rank` counts its axes. Singular maps and exact measurements flatten a region, and an axis that's no thicker than one step's rounding goes into the margin. A flat region stays flat until its margin reaches the limit above. From then on, sums and cuts thicken it quickly, unless a measurement holds it back. After a million steps, three tanks with a conserved total are still flat, and know that total to within about 1e-7. Make one with `from_axes` or `from_radii` if you can, since a singular shape matrix starts with a margin of about 1e-7 of its size. From about thirty dimensions it isn't flat at all, but a few millionths thick.

## Speed
A step takes time in proportion to the cube of the dimension. A map, a sum and a cut together take about 35 µs in 6 dimensions, and 30 ms in 100.

## What's proved
**No true point is lost.** This holds in any dimension, for any floats, and with no tolerance, for every call that returns a result.
- Each way of making a region gives one that holds all the points that you described.
- If regions hold some points, the result of `map`, `shift` or `sum` holds their exact image or sum. The result of `cut` or `overlap` holds each point that's in both sets, and so isn't none if there is one. A run of any length follows, a step at a time.
- If a region holds a point, every `extent` holds that point's exact dot product, and `contains` is true of it. `separating_direction` finds nothing for regions that share a point.

Where that proof stops:
- **It assumes that floats round as IEEE 754 says.** Stet promises that, but its prover can't relate a float operation to its exact result. So the rule is stated once, as `floats_round_correctly` in exact/floats.stet, and is only tested.
- The points have rational coordinates. Regions are closed, so the rest follow, by an argument that the prover hasn't seen.
- It doesn't say that a result is tight, that a call won't fail with `:overflow`, or that it won't panic.
- It doesn't cover `center`, `semi_axes`, `shape`, `margin` and the sizes, which only describe a region. For a guaranteed bound, use `extent`.
- It says nothing about a shape matrix that's accepted though it's slightly indefinite, since that describes no ellipsoid. Tests show that its region reaches as far as the matrix says.

These are proved too:
- A wrong dimension, a NaN, a negative radius, a reversed strip, and an infinity other than a strip's bound are refused. Good input can only fail with `:overflow`, apart from a shape that's found to be invalid. For `overlap`, `contains` and `separating_direction`, that last part is only tested.
- A cut is empty exactly when the strip lies to one side of the region's `extent`. An overlap is empty only if there's a direction in which the two extents don't meet.
- A region never has more axes, or keeps to more planes, than it has coordinates, so its size doesn't grow with a run. Each operation returns the right number of coordinates.
- `is_smaller` is a strict order. It compares traces, or else ranks and then the number that `volume` is worked out from. Working out the sizes is only tested.

These are proved because the code checks its own answer on every call:
- A cut returns the original unchanged, or a region that `is_smaller`. An overlap is no larger than either region. Those sizes leave out the margin, so a region that's not much wider than its margin can come out of a cut with wider extents.
- No region or extent holds a NaN or an infinity.

The claims are on the calls in ellipsoid.stet, and on the functions that they use. exact/ has the exact arithmetic that the claims speak of, and each proofs/ folder has the lemmas for the code beside it. None of that is compiled.

## What's only tested
- Results are the smallest of their families, by comparison with the textbook formulas. That's for any regions in the plane, and for ones with parallel axes in up to seven dimensions.
- Volumes and their order agree with exact determinants, in units up to 1e60 apart.
- Regions that are clearly apart are found to be, and `contains` is false of a point that's clearly outside.
- The margin is as small as this page says and keeps to its limit, and flat regions stay flat, with up to three conserved quantities. A strip or a disturbance that's thinner than the margin doesn't feed it. Two scripts in test/ check the margin, and that the true state is held, through a million steps each.
- Which shape matrices are accepted, and that ordinary numbers don't overflow.
- Nothing panics. The sizes of internal matrices, and that a ratio of weights isn't negative, are checked at run time.

Tests also follow boundary points in exact arithmetic, through single steps and whole runs, which doesn't rest on the proof's assumption. Their regions are flat, thin, far from the origin and in mixed units.
