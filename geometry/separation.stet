// Looks for a direction in which two regions' extents don't meet. The caller checks each proposal.
import ../numeric/matrix { Matrix }
import ../numeric/rows
import ./meeting { Meeting }
import ./region { Region }
import ./weights { Weights }

// An axis that's within this factor of the noise can leak that noise into the other components.
const barely_thick = 1e5

// If the regions are further apart than rounding can explain, one of these directions shows it.
pub fn candidates(first: Region, second: Region) -> List<List<F64>> {
  require first.dimension() == second.dimension()

  identity = Matrix.identity(first.dimension())
  meeting = Meeting(first, identity, second)
  var directions = meeting.flat.map(each => each.direction) + [toward_widest_gap(meeting)]

  // Taking such axes as flat may show a gap that they hide.
  if meeting.constraints.any(each => each.component.noise * barely_thick > 1.0) {
    directions.push(toward_widest_gap(Meeting(first, identity, second, noise_factor: barely_thick)))
  }

  // The depth overflows if the regions are tiny beside their distance, and then this one works.
  directions.push(meeting.offset.map(x => x.value))
  directions.filter_map(direction => normalized(direction))
}

// The weights that come nearest to showing a miss give the direction of the widest gap.
fn toward_widest_gap(meeting: Meeting) -> List<F64> {
  multipliers = meeting.multipliers(Weights.minimizing((a, b) => -meeting.depth(a, b)))
  var direction = List.filled(meeting.offset.size, 0.0)
  for i, each in meeting.constraints {
    direction = rows.add(direction, rows.scaled(each.component.direction, multipliers[i]))
  }

  direction
}

// Scales a direction so that its largest coordinate is 1 or -1. Returns none if it points nowhere.
fn normalized(direction: [F64]) -> List<F64>? {
  largest = try direction.map(x => x.abs()).max()
  if largest == 0.0 or not largest.is_finite() { return none }
  direction.map(x => x / largest)
}
