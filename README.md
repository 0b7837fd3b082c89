# ellipsoid
Arithmetic on ellipsoids, for a state that's only known to lie somewhere inside one. Map the region through linear steps, add bounded disturbances, and cut it with measurements. Each result is an ellipsoid of fixed size that holds every point that the true operation could give, rounding included.

Add it to a Stet program with `stet add DIR local/ellipsoid`, where DIR is this folder.

```stet
import local/ellipsoid { Ellipsoid }

fn main() {
  // A cart is within 10 m of the station, and no faster than 3 m/s.
  start = Ellipsoid.around_box([0.0, 0.0], [10.0, 3.0])

  // A second passes, with a gust of up to 0.1 m/s².
  gust = Ellipsoid.from_axes([0.0, 0.0], [[0.05, 0.1]])
  predicted = start.map([[1.0, 1.0], [0.0, 1.0]]).sum(gust, :volume)

  // A sensor puts it between 4 m and 5 m.
  region = predicted.cut([1.0, 0.0], 4.0, 5.0, :volume) else {
    Console.print("that reading is impossible")
    return
  }

  position = region.extent([1.0, 0.0])
  Console.print("{position.low.to_fixed(2)} to {position.high.to_fixed(2)}")  // 3.79 to 5.20
}
```
demo/main.stet goes on to track the cart for twelve seconds.

## Calls
| To | Call |
|-|-|
| Make a region | `point`, `ball`, `from_radii`, `around_box`, `from_axes`, `from_shape` |
| Apply a linear step, with any matrix | `map(matrix)`, `shift(offset)` |
| Add a disturbance | `sum(other, measure)` |
| Apply `low <= direction · x <= high` | `cut(direction, low, high, measure)`. The bounds may be equal or infinite |
| Keep what's in two regions | `overlap(other, measure)` |
| Get guaranteed bounds | `extent(direction)`, `contains(point)`, `separating_direction(other)` |
| Describe the ellipsoid, without its margin | `center`, `semi_axes`, `shape`, `dimension`, `rank`, `volume`, `trace`, `is_smaller` |
| See the rounding so far | `margin` |

`cut` and `overlap` return none if nothing is left. A call fails with a `Problem` if its input is bad, or if it overflows, as lengths over about 1e150 do.

## Choosing a measure
A sum is the smallest of the shapes (1 + p) Q₁ + (1 + 1/p) Q₂. A cut or an overlap is the smallest of the ellipsoids that blend the two sets' inequalities. The measure says what smallest means:
- `:volume` doesn't depend on the coordinates' units, and narrows a vague first guess quickly. It may choose a long thin ellipsoid.
- `:trace`, the sum of the squared semi-axes, keeps every axis short. It suits coordinates of similar scale, since it won't lengthen a long axis to narrow a short one.

An ellipsoid has no corners, so a result usually sticks out of the strip that cut it, as it does above.

## The numerical margin
Every rounding error is bounded as it happens, and carried along as a small margin around the ellipsoid. `extent`, `contains` and the tests for emptiness include it, so they need no tolerance from you, however long the run.
- In a few dimensions, a step adds about 1e-14 of the size of the numbers in it. That's about 1e-11 in a hundred dimensions. Measurements shrink the margin along with the region.
- A step never leaves a margin over 1e-6 of the largest coordinate in its inputs or its result, plus 1e-130. One that grows past that becomes part of the ellipsoid.

## Flat regions
A region may be a disc in space, a segment or a point, and `rank` counts its axes. Singular maps and exact measurements flatten a region, and an axis that's no thicker than rounding goes into the margin. A flat region stays flat until its margin reaches the limit above, which took over a million steps for three tanks with a conserved total. Make one with `from_axes` or `from_radii` if you can, since a singular shape matrix starts with a margin of about 1e-7, and more in many dimensions.

## Speed
A step takes time in proportion to the cube of the dimension. A map, a sum and a cut together take about 35 µs in 6 dimensions, and 30 ms in 100.

## What's proved
These hold for every call that returns a result. The first three hold because the code checks its own answer on every call.
- A cut returns the original unchanged, or a region that `is_smaller`. An overlap is no larger than either region. Working out the sizes is only tested.
- A cut is empty exactly when the strip lies to one side of the region's `extent`. An overlap is empty only if there's a direction in which the two extents don't meet.
- No region holds a NaN or an infinity.
- A region never has more axes than coordinates, and each operation returns the right number of coordinates.

## What's only tested
- **No true point is lost, and `extent` holds them all.** Tests follow boundary points in exact arithmetic, with no tolerance, through single steps and whole runs. Their regions are flat, thin, far from the origin and in mixed units.
- Results are the smallest of their families, by comparison with the textbook formulas in the plane.
- Regions that are clearly apart are found to be, the margin keeps to its limit, and flat regions stay flat.
- Bad input is refused, and nothing panics. The sizes of internal matrices are checked at run time.
