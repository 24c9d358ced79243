import random
import ../nearest/layout { block_size }
import ../plain/seeding as plain
import ../samples { any_magnitude, any_points, clumped_points }

fn sorted_starts(points: Points, count: Size, seed: Int) -> List<F64> {
  var rng = random.new(seed)
  centers = picked_centers(points, Layout.new(points.vectors, points.weights), count, edit rng)
  List.filled_by(count, group => points.unscaled(centers.at(group))[0]).sorted_by(x => x)
}

test "every distinct point is used before one is repeated" (seed: Int) {
  points = Points.weighted([[1.0], [1.0], [1.0], [2.0], [7.0]], [9.0, 9.0, 9.0, 1.0, 0.0])
  expect sorted_starts(points, 3, seed) == [1.0, 2.0, 7.0]

  var starts = sorted_starts(points, 5, seed)
  expect starts.size == 5
  starts.dedup()
  expect starts == [1.0, 2.0, 7.0]
}

test "a weightless point is chosen last, however far away it is" (seed: Int) {
  points = Points.weighted([[1e9], [1.0], [2.0]], [0.0, 1.0, 1.0])
  expect sorted_starts(points, 2, seed) == [1.0, 2.0]
}

test "each of several distant clumps gets a center" {
  points = Points.new(List.filled_by(60, i => [F64(i % 6 * 1000 + i / 6)]))
  starts = sorted_starts(points, 6, each(0..20))
  expect starts.map(x => (x / 1000.0).floor()) == [0.0, 1.0, 2.0, 3.0, 4.0, 5.0]
}

test "estimates choose the plain centers, with the same random numbers" (seed: Int) {
  var rng = random.new(seed)
  points = any_points(edit rng, rng.between(1, [20, 700][rng.below(2)]))
  count = rng.between(1, min(points.size(), 15))
  var twin = copy rng
  centers = picked_centers(points, Layout.new(points.vectors, points.weights), count, edit rng)
  expect centers == plain.picked_centers(points, count, edit twin)
  expect rng.next() == twin.next()
}

test "an ordinary choice isn't too close to call" {
  var rng = random.new(1)
  points = clumped_points(600, 3)
  layout = Layout.new(points.vectors, points.weights)
  gaps = Gaps.new(points, layout, 0)
  expect gaps.draw(points, layout, edit rng) is not none
  expect gaps.clear_best(points, layout, [1, 2, 3, 2])
    == exact_best(points, gaps.all(layout), [1, 2, 3])
}

// The light points' gains may underflow in single precision. If the heavy ones have no center, the
// exact sums may round those gains away instead.
test "a clear best among light points, beside a block of heavy ones, is the exact best" (
  seed: Int,
) {
  var rng = random.new(seed)
  anywhere = (any_magnitude(edit rng, -20.0, 0.0), any_magnitude(edit rng, -48.0, -10.0))
  (span, weight) = [(0.9, 1e-44), (1e-17, 1e-22), anywhere][rng.below(3)]
  light = List<List<F64>>.filled_by(8, _ => [span * rng.float()])
  points = Points.weighted(
    light + List<List<F64>>.filled(block_size, [-1.0]),
    light.map(_ => weight * rng.float()) + List.filled(block_size, 1.0),
  )

  layout = Layout.new(points.vectors, points.weights)
  var gaps = Gaps.new(points, layout, 0)
  if rng.chance(0.8) { gaps.add_center(points, layout, light.size) }
  for other in 2..light.size {
    best = gaps.clear_best(points, layout, [1, other]) else continue
    expect best == exact_best(points, gaps.all(layout), [1, other])
  }
}
