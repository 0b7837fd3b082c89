// A region with hundreds of coordinates goes through a line, and texts of many megabytes are
// refused.
import ellipsoid { Ellipsoid }
import random

const size = 400

fn is_refused(text: Str) -> Bool {
  _ = Ellipsoid.from_text(text) catch _ { return true }
  false
}

fn main() {
  var rng = random.new(1)
  center = List.filled_by(size, _ => rng.normal())
  axes = List.filled_by(size - 1, _ => List.filled_by(size, _ => rng.normal()))
  region = Ellipsoid.from_axes(center, axes)

  // Giving bounds to so large a region would take minutes, so they're added to its line.
  bounds = "; low{" -10".repeat(size)}; high{" 10".repeat(size)}]"
  for digits in [3, 12, 17] {
    line = region.to_text(digits).replace("]", bounds)
    back = Ellipsoid.from_text(Ellipsoid.from_text(line).to_text(digits))
    if back.rank() != if digits == 3 { size } else { size - 1 } {
      panic("{digits} digits changed the rank")
    }

    if not back.bounds().all(side => side.low == -10.0 and side.high == 10.0) {
      panic("{digits} digits changed the bounds")
    }

    reach = region.extent(axes[0]).high
    if back.without_bounds().extent(axes[0]).high < reach * (1.0 - 1e-9) {
      panic("{digits} digits shrank the region")
    }

    if not is_refused(line[..line.size - 1]) { panic("a line that was cut short was read") }
  }

  (many, zeros) = (5_000_000, " 0".repeat(5_000_000))
  for text in [
    "[center{zeros}; rank 0; margin{zeros}]",
    "[center{zeros}; rank {many}{"; axis".repeat(many)}; margin]",
    "[center {"9".repeat(many)}; rank 0; margin 0]",
    "[".repeat(many) + "]".repeat(many),
    " ".repeat(many),
  ] {
    if not is_refused(text) { panic("{text.first_bytes(20)}… was read") }
  }
}
