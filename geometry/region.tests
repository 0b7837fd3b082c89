// Real rounding is too small to show whether each error is counted, since the bounds on the others
// have room to spare. So these tests make one error at a time large.
import random { Rng }

fn draw_matrix(edit rng: Rng, height: Size, width: Size, scale: F64 = 1.0) -> Matrix {
  Matrix.of_rows(
    List.filled_by(height, _ => List.filled_by(width, _ => scale * rng.normal())),
    width,
  )
}

fn origin(size: Size) -> List<Approx> { List.filled(size, exact(0.0)) }

// Whether the region reaches as far as these axes do, in many directions.
fn Region.covers(self, edit rng: Rng, axes: Matrix) -> Bool {
  draw_matrix(edit rng, 20, axes.height).values().all(direction => {
    reach = rows.length(axes.transposed().values().map(axis => dot(axis, direction)))
    @along(direction.map(exact)).upper() >= reach
  })
}

fn dot(xs: [F64], ys: [F64]) -> F64 { List.filled_by(xs.size, i => xs[i] * ys[i]).sum() }

test "a basis that stretches loses no point" (seed: u64) {
  var rng = random.new(seed)
  (factor, basis) = (draw_matrix(edit rng, 3, 2), draw_matrix(edit rng, 2, 4, 3.0))
  generators = factor.times(basis).rounded()
  region = Region.factored(origin(3), generators, Margin.zero(3), factor, basis)
  expect region.covers(edit rng, generators)
}

test "a factor that's nothing like the generators loses no point" (seed: u64) {
  var rng = random.new(seed)
  generators = draw_matrix(edit rng, 3, 4)
  (factor, basis) = (draw_matrix(edit rng, 3, 2, 0.1), draw_matrix(edit rng, 2, 4))
  region = Region.factored(origin(3), generators, Margin.zero(3), factor, basis)
  expect region.covers(edit rng, generators)
}

test "axes that are anywhere within their errors lose no point" (seed: u64) {
  var rng = random.new(seed)
  (values, errors) = (draw_matrix(edit rng, 3, 2), draw_matrix(edit rng, 3, 2))
  uncertain = Matrix.filled_by(3, 2, (i, j) => values.at(i, j).widened(errors.at(i, j).magnitude()))
  expect Region.rounded(origin(3), uncertain, Margin.zero(3)).covers(edit rng, values.plus(errors))
  expect Region.enclosing(origin(3), uncertain, Margin.zero(3))
    .covers(edit rng, values.plus(errors))
}

test "a center that's anywhere within its errors loses no point" {
  center = [Approx { value: 1.0, error: 3.0 }, Approx { value: 0.0, error: 4.0 }]
  region = Region.enclosing(center, Matrix.identity(2), Margin.zero(2))
  expect region.along([exact(0.6), exact(-0.8)]).upper() >= 0.6 * 4.0 + 0.8 * 4.0 + 1.0
}

test "a margin that becomes part of the ellipsoid is added to it in full" (seed: u64) {
  var rng = random.new(seed)
  axes = draw_matrix(edit rng, 3, rng.below(4))
  radii = List.filled_by(3, _ => (0.5 + rng.float()) * [1e-4, 1e-2, 1.0][rng.below(3)])
  region = Region.enclosing(origin(3), axes, Margin.around_box(radii)).settled(:shape)
  expect region.rank() == 3 and region.margin.radii().all(radius => radius < 1e-12)

  for direction in draw_matrix(edit rng, 20, 3).values() {
    to_rim = rows.length(axes.transposed().values().map(axis => dot(axis, direction)))
    to_corner = dot(direction.map(x => x.abs()), radii)
    expect region.along(direction.map(exact)).upper() >= to_rim + to_corner
  }
}

test "a flat result keeps the planes of whichever input had some" {
  axes = Matrix.of_rows([[0.3], [0.7]], 1)
  plain = Region.enclosing(origin(2), axes, Margin.zero(2))
  earlier = Region { ..plain, normals: [[7.0, -3.0]] }
  expect plain.settled(:sum(earlier, plain)).normals == earlier.normals
  expect plain.settled(:sum(plain, earlier)).normals == earlier.normals
}
