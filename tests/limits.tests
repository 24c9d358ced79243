// Size limits.

import clusters { Options, Points, divide }
import random
import /bench/town { Blemish }
import /core/samples { grid_vectors }
import ./helpers { can_save, divided, on_a_line, own_centers, weightless_alone }

test "a count is refused if the limits rule it out" {
  points = Points.new(on_a_line([1.0, 2.0, 3.0, 4.0, 5.0]))
  expect divided(points, each(Int.min_value(), 0, 6, Int.max_value())) fails :impossible_count

  options = each(
    Options { min_size: 3 },
    Options { min_size: Int.max_value() },
    Options { max_size: 2 },
    Options { max_size: -1 },
  )

  expect divided(points, 2, options) fails :impossible_count
}

test "size limits move the points that cost least to move" {
  points = Points.new(on_a_line([0.0, 1.0, 2.0, 3.0, 10.0]))
  expect own_centers(divided(points, 2)) == [1.5, 1.5, 1.5, 1.5, 10.0]

  options = each(Options { min_size: 2 }, Options { max_size: 3 })
  expect own_centers(divided(points, 2, options)) == [1.0, 1.0, 1.0, 6.5, 6.5]
}

test "size limits move the weightless points that have least far to go" {
  points = Points.weighted(on_a_line([0.0, 1.0, 3.0, 8.0]), [1.0, 0.0, 0.0, 1.0])
  expect own_centers(divided(points, 2, Options { max_size: 2 })) == [0.0, 0.0, 8.0, 8.0]
}

test "a weightless point takes up a seat, but doesn't pull on its center" {
  points = Points.weighted(on_a_line([0.0, 1.0, 2.0, 10.0]), [1.0, 1.0, 0.0, 1.0])
  expect own_centers(divided(points, 2, Options { max_size: 2 })) == [0.5, 0.5, 10.0, 10.0]
}

test "weightless points get their best seats even if the rounds run out" (seed: Int) {
  var rng = random.new(seed)
  vectors = grid_vectors(edit rng, 40, 2, 1000)
  weights = List.filled_by(40, point => F64(Int(point >= 8)))
  options = Options { min_size: 9, max_size: 11, attempts: 1, max_rounds: 1 }
  grouping = divided(Points.weighted(vectors, weights), 4, options)
  expect not can_save(grouping, vectors, weightless_alone(weights), options)
}

test "size limits split up equal points" {
  points = Points.new(on_a_line([0.0, 0.0, 0.0, 10.0]))
  centers = own_centers(divided(points, 2, Options { max_size: 2 }))
  expect centers[..3].sorted() == [0.0, 0.0, 5.0] and centers[3] == 5.0
}

test "size limits pair an outlier with the closest point" {
  points = Points.new(on_a_line([0.0, 1.0, 10.0, 11.0, 20.0, 9999.0]))
  expect own_centers(divided(points, 3, Options { min_size: 2, max_size: 2 }))
    == [0.5, 0.5, 10.5, 10.5, 5009.5, 5009.5]
}

test "two very light points aren't each left in the other's group" {
  vectors = on_a_line([0.0, 0.0, 2.0, 7.0, 7.0, 17.0, 22.0, 27.0])
  points = Points.weighted(vectors, [1.0, 1.0, 1.0, 1e-20, 1.0, 1e-20, 1.0, 1.0])
  centers = own_centers(divided(points, 4, Options { max_size: 2 }))
  expect (centers[3], centers[5]) == (22.0, 27.0)
}

test "the cost of joining an outlier doesn't hide a better way to pair the other points" {
  xs: List<F64> = [999999999999.0, 3.0, 3.0, 5.0, 0.0, 6.0, 6.0, 6.0]
  ys: List<F64> = [6.0, 3.0, 4.0, 6.0, 2.0, 8.0, 7.0, 0.0]
  vectors: List<List<F64>> = List.filled_by(8, point => [xs[point], ys[point]])
  options = Options { min_size: 2, max_size: 2 }
  grouping = divided(Points.new(vectors), 4, options)
  expect not can_save(grouping, vectors, vectors.map(_ => some(1.0)), options)
}

test "no moves within the limits improve settled groups, however light or far the points" (
  seed: Int,
) {
  var rng = random.new(seed)
  (size, count) = (rng.between(8, 30), rng.between(2, 7))
  far = [0.0, 1e6, 1e12, 1e40][rng.below(4)]
  vectors: List<List<F64>> = List.filled_by(size, _ => {
    [rng.float() + if rng.chance(0.2) { far } else { 0.0 }, rng.float()]
  })

  scales = [1.0, [1.0, 1e-10, 1e-20][rng.below(3)], [1.0, 1e-60, 0.0][rng.below(3)]]
  weights = List.filled_by(size, point => scales[point % 3])
  options = Options {
    min_size: rng.between(1, size / count),
    max_size: [size.ceil_div(count), size.ceil_div(count) + 1, Int.max_value()][rng.below(3)],
    attempts: 1,
  }

  grouping = divide(Points.weighted(vectors, weights), count, edit rng, options)
  expect grouping.has_settled
  expect not can_save(grouping, vectors, weights.map(weight => some(weight)), options)
  expect not can_save(grouping, vectors, weightless_alone(weights), options)
}

test "the town gets settled groups that no moves improve, with any everyday blemish" {
  set_time_limit(120s)
  blemish = each(Blemish.clean, :one_zero, :many_zeros, :repeats, :outlier, :whole)
  (vectors, weights) = (town.spots(10_000, blemish), town.weights(10_000, blemish))
  options = Options { min_size: 180, max_size: 220 }
  grouping = divided(Points.weighted(vectors, weights), 50, options)
  expect grouping.has_settled and grouping.count() == 50
  expect grouping.sizes.all(size => 180 <= size <= 220)
  expect not can_save(grouping, vectors, weights.map(weight => some(weight)), options)
  expect not can_save(grouping, vectors, weightless_alone(weights), options)
}
