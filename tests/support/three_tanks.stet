// Three tanks that share their water, so their total of 30 is conserved. A script uses them too.
import ellipsoid { Ellipsoid }

// The share of each tank's water that each has after a step. Every column adds up to 1.
pub const flow: List<List<F64>> = [[0.75, 0.125, 0.0], [0.25, 0.75, 0.25], [0.0, 0.125, 0.75]]

// The most that can slosh through each of the two pipes in a step.
pub const pipes: List<List<F64>> = [[0.125, -0.125, 0.0], [0.0, 0.125, -0.125]]

pub const levels: List<F64> = [10.0, 10.0, 10.0]
pub const guess_axes: List<List<F64>> = [[5.0, -5.0, 0.0], [0.0, 5.0, -5.0]]

pub fn first_guess() -> Ellipsoid { Ellipsoid.from_axes(levels, guess_axes) }

pub fn sloshing(pipe_count: Int = 2) -> Ellipsoid {
  Ellipsoid.from_axes([0.0; 3], pipes[..pipe_count])
}
