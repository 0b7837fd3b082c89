// The lengths at which underflow starts to matter. A margin is kept as a square, and every bound on
// an error allows 1e-300 for underflow, so even a coordinate that's exactly 0 has a margin of about
// 1e-150. Each length here has to stay far above that, and the second far above the first.

// Anything shorter has a square that underflow would blur. So no axis is shorter, and no rounding
// counts as less.
pub const least_length = 1e-140

// No true width is this small. A margin may always be this wide, since a narrower one would be too
// short to stay in the axes. A bound keeps as much apart, so that it can take such a margin without
// moving. REFERENCE.md promises this figure for both.
pub const negligible_length = 1e-130
