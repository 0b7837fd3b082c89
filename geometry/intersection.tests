import math { tau }
import random { Rng }

type Proposal = squeeze | direction | first | second | offset

fn disc_at(x: F64) -> Region {
  Region.enclosing([exact(x), exact(0.0)], Matrix.identity(2).scaled(5.0), Margin.zero(2))
}

fn spoil(edit rng: Rng, edit numbers: [F64]) {
  for edit x in numbers { x += 1e-8 * rng.normal() }
}

// The errors are small enough to stay in the margin, and far larger than any rounding.
test "a wrong proposal doesn't lose the tips of a lens" (seed: u64, wrong: Proposal) {
  var rng = random.new(seed)
  (left, view, right) = (disc_at(-3.0), Matrix.identity(2), disc_at(3.0))
  var meeting = Meeting(left, view, right)
  chosen = plan.choose(meeting, :trace) else panic("a lens is smaller than a disc")

  var squeeze = chosen.squeeze.values()
  for i, edit each in meeting.constraints {
    match wrong {
      :squeeze => spoil(edit rng, edit squeeze[i])
      :direction => spoil(edit rng, edit each.component.direction)
      :first => spoil(edit rng, edit each.component.first)
      :second => spoil(edit rng, edit each.component.second)
      :offset => each.offset += 0.1 * rng.normal()
    }
  }

  lens = follow(meeting, Plan { weights: chosen.weights, squeeze: Matrix.of_rows(squeeze, 2) })
  for step in 0..16 {
    angle = tau * F64(step) / 16.0
    expect lens.along([exact(angle.cos()), exact(angle.sin())]).upper() >= 4.0 * angle.sin().abs()
  }
}
