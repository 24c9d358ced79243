import random
import ../samples { customers, grid_vectors, small_weights }

test "a spread divides by the total weight, and weightless points don't enter it" {
  expect spreads_of(Points.new(customers())) == [20.0, 13_000.0]

  far = each(1000.0, 1e200)
  points = Points.weighted([[0.0, 7.0], [10.0, 7.0], [far, 9.0]], [4.0, 1.0, 0.0])
  expect spreads_of(points) == [4.0, 0.0]
}

test "an axis that doesn't vary has no spread, however its mean would round" (seed: Int) {
  var rng = random.new(seed)
  size = rng.between(1, 30)
  weights = List.filled_by(size, _ => 0.1 + rng.float())
  expect spreads_of(Points.weighted(List.filled(size, [rng.normal()]), weights)) == [0.0]
}

test "spreads match their definition, in any unit and however far from 0" (seed: Int) {
  var rng = random.new(seed)
  size = rng.between(1, 30)
  (xs, weights) =
    (grid_vectors(edit rng, size, 1, 20).map(row => row[0]), small_weights(edit rng, size))
  mean = List.filled_by(size, at => weights[at] * xs[at]).sum() / weights.sum()
  variance = List.filled_by(size, at => weights[at] * (xs[at] - mean).powi(2)).sum() / weights.sum()

  (origin, exponent) = ([0.0, 1e15][rng.below(2)], rng.between(-1000, 950))
  points = Points.weighted(xs.map(x => [(x + origin).ldexp(exponent)]), weights)
  expect spreads_of(points)[0].ldexp(-exponent).is_near(variance.sqrt(), 1e-12)
}

test "a spread that is too small for an F64 is refused, but no other" {
  expect spreads_of(Points.new([[-F64.max_value()], [F64.max_value()]])) == [F64.max_value()]
  expect spreads_of(Points.new([[0.0], [each(5e-324, 1e-310)]])) fails :too_extreme

  pair: List<List<F64>> = [[0.0], [1.0]]
  expect (spreads_of(Points.weighted(pair, [1.0, 1e-306]))[0] / 1e-153).is_near(1.0, 1e-12)
}
