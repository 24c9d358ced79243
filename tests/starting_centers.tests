// Dividing from the caller's own centers.

import clusters { Options, Points, Problem, compare, divide }
import random
import /bench/town
import /core/samples { any_importances, any_limits, customers, grid_vectors, small_weights }
import ./helpers {
  any_records, by_age, by_income, compared, divided, from_line, on_a_line, problem_of, started,
  two_pairs,
}

test "groups are numbered as their starting centers are" {
  expect from_line(two_pairs(), [11.0, 0.0]) == ([1, 1, 0, 0], [10.5, 0.5])
  expect from_line(two_pairs(), [0.0, 11.0]) == ([0, 0, 1, 1], [0.5, 10.5])
}

test "the rounds go on from starting centers, until they settle or run out" {
  points = Points.new(on_a_line([0.0, 2.0, 5.0, 7.0, 20.0]))
  expect from_line(points, [0.0, 3.0]) == ([0, 0, 0, 0, 1], [3.5, 20.0])

  early = started(points, [[0.0], [3.0]], Options { max_rounds: 1 })
  expect early.memberships == [0, 0, 1, 1, 1] and not early.has_settled
}

test "starting centers get one attempt, whatever the random numbers" (seed: Int) {
  var rng = random.new(seed), twin = random.new(seed)
  points = Points.new([[0.0, 0.0], [0.0, 1.0], [10.0, 0.0], [10.0, 1.0]])
  centers: List<List<F64>> = [[5.0, 0.0], [5.0, 1.0]]
  grouping = divide(points, 2, edit rng, Options { attempts: 50, starting_centers: centers })
  expect grouping.memberships == [0, 1, 0, 1] and grouping.centers == centers

  _ = twin.next()
  expect rng.next() == twin.next()
}

test "a point that's equally near two starting centers goes to the lower group" {
  points = Points.weighted(on_a_line([0.0, 5.0, 10.0]), [1.0, 3.0, 1.0])
  expect from_line(points, [10.0, 0.0]) == ([1, 0, 0], [6.25, 0.0])
  expect from_line(points, [0.0, 10.0]) == ([0, 0, 1], [3.75, 10.0])
}

test "measuring doesn't split the tie of a point that's halfway between starting centers" (
  seed: Int,
) {
  var rng = random.new(seed)
  middle = grid_vectors(edit rng, 1, 3, 1000)[0]
  step = middle.map(_ => F64(rng.between(1, 99)))
  ends = [-1.0, 1.0].map(sign => List.filled_by(3, axis => middle[axis] + sign * step[axis]))
  options = Options { standardize: rng.chance(0.5), importances: any_importances(edit rng, 3) }
  points = Points.weighted(ends + [middle], [1.0, 2.0, 3.0])
  expect started(points, ends, options).memberships == [0, 1, 0]
  expect started(points, ends.reversed(), options).memberships == [1, 0, 0]

  // The limits come into it too, since a third center is nearest to no point.
  far = ends[1].map(x => x + 1e4)
  crowd = Points.weighted(ends + [middle, ends[1].map(x => x + 1e3)], [1.0, 2.0, 3.0, 1.0])
  expect started(crowd, ends + [far], options).memberships == [0, 1, 0, 2]
  expect started(crowd, ends.reversed() + [far], options).memberships == [1, 0, 0, 2]
}

test "starting centers are measured as the points are, and don't change the spreads" {
  points = Points.new(customers())
  centers: List<List<F64>> = [[55.0, 48_000.0], [25.0, 52_000.0]]
  expect started(points, centers).centers == by_income
  expect started(points, centers, Options { importances: [1.0, 0.0] }).centers == by_age.reversed()

  kept = started(points, centers, Options { standardize: true }).summary
  expect kept.centers == by_age.reversed() and kept.spreads == [20.0, 13_000.0]
}

test "a starting center that's nearest to too few points takes those that cost least to move" {
  expect from_line(two_pairs(), [5.0, -100.0]) == ([1, 1, 0, 0], [10.5, 0.5])
  expect from_line(two_pairs(), [5.0, 5.0]) == ([0, 0, 1, 1], [0.5, 10.5])

  options = each(Options { min_size: 2 }, Options { max_size: 3 })
  points = Points.new(on_a_line([0.0, 1.0, 2.0, 3.0, 10.0]))
  expect started(points, [[10.0], [0.0]], options).memberships == [1, 1, 1, 0, 0]
}

test "a starting center that no point wants takes the closest weightless one" {
  points = Points.weighted(on_a_line([0.0, -3.0, 3.0, 2.0]), [1.0, 0.0, 0.0, 0.0])
  expect from_line(points, [0.0, 50.0]) == ([0, 0, 1, 1], [0.0, 2.5])
  expect from_line(points, [0.0, -50.0]) == ([0, 1, 0, 0], [0.0, -3.0])
}

test "dividing again from a settled grouping's own centers gives the same grouping" (seed: Int) {
  var rng = random.new(seed)
  (size, count, dimensions) = (rng.between(8, 80), rng.between(1, 8), rng.between(1, 4))
  vectors = any_records(edit rng, size, dimensions)

  // Two points have weight, so that no spread is 0.
  points = Points.weighted(vectors, small_weights(edit rng, size - 1) + [2.0])
  limits = any_limits(edit rng, size, count)
  var options = Options {
    min_size: limits.min_size,
    max_size: limits.max_size,
    attempts: 2,
    standardize: rng.chance(0.5),
  }

  if rng.chance(0.5) { options.importances = any_importances(edit rng, dimensions) }
  grouping = divide(points, count, edit rng, options)
  expect grouping.has_settled and started(points, grouping.summary.centers, options) == grouping
}

test "the town keeps its groups when it's divided again, and nearly all when it has grown" {
  set_time_limit(120s)
  before = divided(town.places(10_000, :clean), 50)
  expect started(town.places(10_000, :clean), before.summary.centers) == before

  after = started(town.places(10_500, :clean), before.summary.centers).memberships
  expect List.filled_by(10_000, at => after[at] == before.memberships[at]).count(is_kept => is_kept)
    >= 9500
}

test "malformed starting centers are refused, and draw no number" {
  var rng = random.new(1), twin = random.new(1)
  bad = each(F64.infinity(), -F64.infinity(), F64.nan())
  cases: List<(List<List<F64>>, Problem)> = [
    ([[0.0], [5.0], [11.0]], :wrong_center_count),
    ([[0.0]], :wrong_center_count),
    ([], :wrong_center_count),
    ([[0.0], [1.0, 2.0]], :wrong_center_length(1)),
    ([[], [1.0]], :wrong_center_length(0)),
    ([[0.0], [bad]], :bad_center(1)),
  ]

  for (starting_centers, problem) in cases {
    options = Options { starting_centers }
    expect problem_of(() => { _ = divide(two_pairs(), 2, edit rng, options) }) == problem
    expect compare(two_pairs(), 2, 2, edit rng, options) fails :centers_in_comparison
  }

  expect rng.next() == twin.next()
}

test "comparing refuses starting centers, even for one count" {
  options = Options { starting_centers: on_a_line([0.0, 11.0]) }
  expect compared(two_pairs(), 2, 2, options) fails :centers_in_comparison
}

test "of several faults, dividing names the count and then the centers, and comparing the centers" {
  options = Options { starting_centers: [[0.0, 1.0]] }
  expect divided(two_pairs(), 5, options) fails :impossible_count
  expect divided(two_pairs(), 2, Options {
    ..options,
    importances: [-1.0],
  }) fails :wrong_center_count

  expect compared(two_pairs(), 3, 2, Options { starting_centers: [] }) fails :centers_in_comparison
}
