// Standardizing and importances.

import clusters { Grouping, Options, Points, Problem, compare, divide }
import random
import /core/samples {
  any_importances, customers, grid_vectors, plain_silhouette, plain_spreads, plain_squared_distance,
  scaled_by_hand, small_weights,
}
import ./helpers {
  by_age, by_income, can_save, compared, divided, in_two, members_of, own_centers, plain_mean,
  problem_of, weightless_alone,
}

test "income drowns the customers' ages, unless it has no importance" {
  plain = in_two(customers(), Options {})
  expect plain.grouping.centers.sorted() == by_income
  expect plain.average_silhouette.is_near(0.709037, 1e-6)
  expect in_two(customers(), Options { importances: [1.0, 1.0] }) == plain

  ages = in_two(customers(), Options { importances: [1.0, 0.0] })
  expect ages.grouping.centers.sorted() == by_age and ages.silhouettes == List.filled(8, 1.0)
}

test "standardized, the customers divide by age, unless income matters twice as much" {
  even = in_two(customers(), Options { standardize: true })
  expect even.grouping.centers.sorted() == by_age
  expect even.average_silhouette.is_near(0.387247, 1e-6)

  rescaled = in_two(customers(1024.0), Options { standardize: true })
  expect rescaled.grouping.memberships == even.grouping.memberships
  expect rescaled.silhouettes == even.silhouettes

  uneven = in_two(customers(), Options { standardize: true, importances: [1.0, 2.0] })
  expect uneven.grouping.centers.sorted() == by_income
  expect uneven.average_silhouette.is_near(0.472926, 1e-6)
}

test "bad importances are refused, and draw no number" {
  var rng = random.new(1), twin = random.new(1)
  bad = each(-1.0, F64.nan(), F64.infinity())
  cases: List<(List<F64>, Problem)> = [
    ([0.0, 0.0], :no_importance),
    ([1.0, bad], :bad_importance(1)),
    ([], :wrong_importance_count),
    ([1.0], :wrong_importance_count),
    ([1.0, 1.0, 1.0], :wrong_importance_count),
  ]

  for (importances, problem) in cases {
    (points, options) = (Points.new(customers()), Options { importances })
    expect problem_of(() => { _ = divide(points, 2, edit rng, options) }) == problem
    expect problem_of(() => { _ = compare(points, 2, 3, edit rng, options) }) == problem
  }

  expect rng.next() == twin.next()
}

test "an axis with no spread counts for nothing, even for a weightless point" {
  points = Points.weighted([[0.0, 7.0], [10.0, 7.0], [1000.0, each(9.0, 1e200)]], [4.0, 1.0, 0.0])
  trial = compared(points, 2, 2, Options { standardize: true }).recommended
  expect own_centers(trial.grouping) == [0.0, 10.0, 10.0]
  expect trial.grouping.centers.sorted() == [[0.0, 7.0], [10.0, 7.0]]
  expect trial.silhouettes[2].is_near(0.01, 1e-12)
}

test "points are still divided if no axis counts" {
  points = Points.new([[5.0, 1.0], [5.0, 2.0], [5.0, 6.0]])
  trial = compared(points, 3, 3, Options { standardize: true, importances: [1.0, 0.0] }).recommended
  expect trial.grouping.centers.sorted() == [[5.0, 1.0], [5.0, 2.0], [5.0, 6.0]]
  expect trial.silhouettes == [0.0, 0.0, 0.0]
}

test "measured groups keep every rule, and their centers are in the caller's units" (seed: Int) {
  var rng = random.new(seed)
  (size, dimensions) = (rng.between(4, 30), rng.between(1, 4))
  vectors = List.filled_by(size, _ => List.filled_by(dimensions, axis => {
    rng.normal() * F64(10).powi(axis)
  }))

  // Two points have weight, so that no spread is 0.
  weights = small_weights(edit rng, size - 1) + [2.0]
  (standardize, importances) = (rng.chance(0.5), any_importances(edit rng, dimensions))
  max_size = rng.between(size.ceil_div(4), size)
  options = Options { max_size, attempts: 1, standardize, importances }
  spreads = if standardize { plain_spreads(vectors, weights) } else { List.filled(dimensions, 1.0) }
  scaled = scaled_by_hand(vectors, spreads, importances)

  points = Points.weighted(vectors, weights)
  for trial in compared(points, 1, 4, options).tried {
    grouping = trial.grouping
    expect grouping == divided(points, trial.count(), options) and grouping.has_settled
    for group, center in grouping.centers {
      mean = plain_mean(vectors, weights, members_of(grouping, group))
      expect plain_squared_distance(center, mean) < 1e-20
    }

    for point, score in trial.silhouettes {
      expect score.is_near(plain_silhouette(scaled, weights, grouping.memberships, point), 1e-9)
    }

    by_hand = Grouping {
      ..grouping,
      centers: scaled_by_hand(grouping.centers, spreads, importances),
    }

    expect not can_save(by_hand, scaled, weights.map(weight => some(weight)), options)
    expect not can_save(by_hand, scaled, weightless_alone(weights), options)
  }
}

test "when standardizing, a power of two on any axis changes no membership or silhouette" (
  seed: Int,
) {
  var rng = random.new(seed)
  (size, dimensions) = (rng.between(4, 40), rng.between(1, 4))
  (side, unit) = ([2, 5, 1000][rng.below(3)], [1.0, 2.0, 0.1][rng.below(3)])
  vectors = grid_vectors(edit rng, size, dimensions, side).map(row => row.map(x => unit * x + 0.3))
  exponents = List.filled_by(dimensions, _ => rng.between(-900, 380))
  rescaled =
    vectors.map(row => List.filled_by(dimensions, axis => row[axis].ldexp(exponents[axis])))

  (weights, importances) = (small_weights(edit rng, size), any_importances(edit rng, dimensions))
  max_size = rng.between(size.ceil_div(4), size)
  options = Options { max_size, attempts: 2, standardize: true, importances }
  after = compared(Points.weighted(rescaled, weights), 2, 4, options).tried
  for at, trial in compared(Points.weighted(vectors, weights), 2, 4, options).tried {
    expect after[at].grouping.memberships == trial.grouping.memberships
    expect after[at].silhouettes == trial.silhouettes
  }
}

test "a summary has the spread of an axis that counts for nothing" {
  points = Points.new([[20.0, 33_000.0], [20.0, 67_000.0], [60.0, 33_000.0], [60.0, 67_000.0]])
  grouping = divided(points, 2, Options { standardize: true, importances: [1.0, 0.0] })
  expect grouping.centers.sorted() == by_age and grouping.summary.spreads == [20.0, 17_000.0]
}

test "points with no coordinates have an empty list of importances" {
  trial = compared(Points.new([[], [], []]), 2, 2, Options { importances: [] }).recommended
  expect trial.grouping.memberships == [0, 0, 1] and trial.grouping.centers == [[], []]
  expect trial.silhouettes == [0.0, 0.0, 0.0]
}

test "standardizing magnifies rounding noise on an axis that's all but constant" {
  points = Points.new([[0.0, 0.3], [1.0, 0.1 + 0.2], [10.0, 0.3], [11.0, 0.1 + 0.2]])
  expect own_centers(divided(points, 2, Options { standardize: true })) == [5.0, 6.0, 5.0, 6.0]

  options = Options { standardize: true, importances: [1.0, 0.0] }
  expect own_centers(divided(points, 2, options)) == [0.5, 0.5, 10.5, 10.5]
}
