// Looks for a direction in which two regions' extents don't meet. The caller checks each proposal.
import ../numeric/matrix { Matrix }
import ../numeric/rows
import ./meeting { Meeting }
import ./region { Region }
import ./weights { Weights }

// If the regions are further apart than rounding can explain, one of these directions shows it.
pub fn candidates(first: Region, second: Region) -> List<List<F64>> {
  require first.dimension() == second.dimension()

  identity = Matrix.identity(first.dimension())
  meeting = Meeting(first, identity, second)

  // The weights that come nearest to showing a miss give the direction of the widest gap.
  weights = Weights.minimizing((a, b) => -meeting.depth(a, b))
  multipliers = meeting.multipliers(weights)
  var widest = List.filled(first.dimension(), 0.0)
  for i, each in meeting.constraints {
    widest = rows.add(widest, rows.scaled(each.component.direction, multipliers[i]))
  }

  // The depth overflows if the regions are tiny beside their distance, and then this one works.
  between_centers = meeting.offset.map(x => x.value)

  (meeting.flat_directions + [widest, between_centers]).filter_map(
    direction => normalized(direction)
  )
}

// Scales a direction so that its largest coordinate is 1 or -1. Returns none if it points nowhere.
fn normalized(direction: [F64]) -> List<F64>? {
  largest = try direction.map(x => x.abs()).max()
  if largest == 0.0 or not largest.is_finite() { return none }
  direction.map(x => x / largest)
}
