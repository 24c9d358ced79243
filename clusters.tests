import random
import ./bench/town { Blemish }
import ./core/samples {
  any_importances, any_limits, any_magnitude, customers, grid_vectors, plain_silhouette,
  plain_squared_distance, small_weights,
}
import ./tests/helpers {
  any_records, by_age, by_income, can_save, compared, divided, from_line, members_of, on_a_line,
  own_centers, plain_mean, problem_of, started, two_pairs, weightless_alone,
}

test "clumps become groups, around their weighted means" {
  vectors = on_a_line([0.0, 50.0, 4.0, 52.0, 100.0])
  grouping = divided(Points.weighted(vectors, [1.0, 2.0, 3.0, 2.0, 0.5]), 3)
  expect own_centers(grouping) == [3.0, 51.0, 3.0, 51.0, 100.0]
  expect grouping.has_settled
}

test "size limits move the points that cost least to move" {
  points = Points.new(on_a_line([0.0, 1.0, 2.0, 3.0, 10.0]))
  expect own_centers(divided(points, 2)) == [1.5, 1.5, 1.5, 1.5, 10.0]

  options = each(Options { min_size: 2 }, Options { max_size: 3 })
  expect own_centers(divided(points, 2, options)) == [1.0, 1.0, 1.0, 6.5, 6.5]
}

test "size limits move the weightless points that have least far to go" {
  points = Points.weighted(on_a_line([0.0, 1.0, 3.0, 8.0]), [1.0, 0.0, 0.0, 1.0])
  expect own_centers(divided(points, 2, Options { max_size: 2 })) == [0.0, 0.0, 8.0, 8.0]
}

test "a weightless point takes up a seat, but doesn't pull on its center" {
  points = Points.weighted(on_a_line([0.0, 1.0, 2.0, 10.0]), [1.0, 1.0, 0.0, 1.0])
  expect own_centers(divided(points, 2, Options { max_size: 2 })) == [0.5, 0.5, 10.0, 10.0]
}

test "weightless points get their best seats even if the rounds run out" (seed: Int) {
  var rng = random.new(seed)
  vectors = grid_vectors(edit rng, 40, 2, 1000)
  weights = List.filled_by(40, point => F64(Int(point >= 8)))
  options = Options { min_size: 9, max_size: 11, attempts: 1, max_rounds: 1 }
  grouping = divided(Points.weighted(vectors, weights), 4, options)
  expect not can_save(grouping, vectors, weightless_alone(weights), options)
}

test "size limits split up equal points" {
  points = Points.new(on_a_line([0.0, 0.0, 0.0, 10.0]))
  centers = own_centers(divided(points, 2, Options { max_size: 2 }))
  expect centers[..3].sorted() == [0.0, 0.0, 5.0] and centers[3] == 5.0
}

test "size limits pair an outlier with the closest point" {
  points = Points.new(on_a_line([0.0, 1.0, 10.0, 11.0, 20.0, 9999.0]))
  expect own_centers(divided(points, 3, Options { min_size: 2, max_size: 2 }))
    == [0.5, 0.5, 10.5, 10.5, 5009.5, 5009.5]
}

test "two very light points aren't each left in the other's group" {
  vectors = on_a_line([0.0, 0.0, 2.0, 7.0, 7.0, 17.0, 22.0, 27.0])
  points = Points.weighted(vectors, [1.0, 1.0, 1.0, 1e-20, 1.0, 1e-20, 1.0, 1.0])
  centers = own_centers(divided(points, 4, Options { max_size: 2 }))
  expect (centers[3], centers[5]) == (22.0, 27.0)
}

test "the cost of joining an outlier doesn't hide a better way to pair the other points" {
  xs: List<F64> = [999999999999.0, 3.0, 3.0, 5.0, 0.0, 6.0, 6.0, 6.0]
  ys: List<F64> = [6.0, 3.0, 4.0, 6.0, 2.0, 8.0, 7.0, 0.0]
  vectors: List<List<F64>> = List.filled_by(8, point => [xs[point], ys[point]])
  options = Options { min_size: 2, max_size: 2 }
  grouping = divided(Points.new(vectors), 4, options)
  expect not can_save(grouping, vectors, vectors.map(_ => some(1.0)), options)
}

test "equal points are split up rather than leave a group empty" {
  grouping = divided(Points.new(on_a_line([0.1, 0.1, 0.1, 0.1])), 4, Options { min_size: 0 })
  expect grouping.sizes == [1, 1, 1, 1] and own_centers(grouping) == [0.1, 0.1, 0.1, 0.1]
  expect grouping.has_settled
}

test "a count is refused if the limits rule it out" {
  points = Points.new(on_a_line([1.0, 2.0, 3.0, 4.0, 5.0]))
  expect divided(points, each(Int.min_value(), 0, 6, Int.max_value())) fails :impossible_count

  options = each(
    Options { min_size: 3 },
    Options { min_size: Int.max_value() },
    Options { max_size: 2 },
    Options { max_size: -1 },
  )

  expect divided(points, 2, options) fails :impossible_count
}

test "running out of rounds is reported" {
  points = Points.new(List.filled_by(300, i => [F64(i)]))
  expect not divided(points, 7, Options { attempts: 1, max_rounds: 1 }).has_settled
  expect divided(points, 7, Options { attempts: 1 }).has_settled
}

test "more attempts never give looser groups, and sometimes give tighter ones" {
  var rng = random.new(5)
  vectors = grid_vectors(edit rng, 60, 2, 100)
  costs = List.filled_by(6, extra => {
    grouping = divided(Points.new(vectors), 8, Options { attempts: 1 + extra })
    List
      .filled_by(60, point => {
        plain_squared_distance(vectors[point], grouping.centers[grouping.memberships[point]])
      })
      .sum()
  })

  expect costs.reversed().is_sorted() and costs[5] < costs[0]
}

// Checks that groups keep their limits, that centers are means, and that no point could move
// closer.
fn check_random_request(seed: Int) {
  var rng = random.new(seed)
  size = rng.between(1, 30)
  count = rng.between(1, min(size, 6))
  vectors = grid_vectors(edit rng, size, rng.below(4), rng.between(1, 20))
  weights = small_weights(edit rng, size)
  min_size = if rng.chance(0.5) { 1 } else { rng.between(1, size / count) }
  max_size = if rng.chance(0.5) { size } else { size.ceil_div(count) + rng.below(3) }
  options = Options { min_size, max_size, attempts: 2 }
  grouping = divide(Points.weighted(vectors, weights), count, edit rng, options)
  expect grouping.has_settled and grouping.count() == count and grouping.sizes.sum() == size

  for group, center in grouping.centers {
    members = members_of(grouping, group)
    expect members.size == grouping.sizes[group] and min_size <= members.size <= max_size
    expect plain_squared_distance(center, plain_mean(vectors, weights, members)) < 1e-20
  }

  for point, own in grouping.memberships {
    gap = plain_squared_distance(vectors[point], grouping.centers[own])
    for other, center in grouping.centers {
      may_move = grouping.sizes[own] > min_size and grouping.sizes[other] < max_size
      if may_move {
        expect gap <= plain_squared_distance(vectors[point], center) + 1e-9
      }
    }
  }
}

test "random requests give groups that keep every rule" (seed: Int) { check_random_request(seed) }

test "a weightless point isn't left in a far group while a closer one has room" {
  check_random_request(Int.min_value())
}

fn Comparison.counts(self) -> List<Size> { @tried.map(trial => trial.count()) }

test "the recommended count is the number of clumps" {
  clumps = each(2..=5)
  points = Points.new(List.filled_by(30, i => [F64(i % clumps * 100), F64(i / clumps)]))
  comparison = compared(points, 1, 7)
  expect comparison.counts() == [1, 2, 3, 4, 5, 6, 7]
  expect comparison.recommended.count() == clumps
}

test "a tie goes to fewer groups" {
  comparison = compared(Points.new(on_a_line([5.0, 5.0, 5.0, 5.0])), 2, 4)
  expect comparison.tried.map(trial => trial.average_silhouette) == [0.0, 0.0, 0.0]
  expect comparison.recommended.count() == 2
}

test "a tie goes to fewer groups, though its sums round differently" {
  // Three groups and four both average exactly 7/12.
  points = Points.new(on_a_line([1.0, 1.0, 1.0, 3.0, 4.0, 5.0, 6.0, 8.0]))
  expect compared(points, 2, 5).recommended.count() == 3
}

test "counts that tie get the same average, in any unit and with any weights" (seed: Int) {
  var rng = random.new(seed)
  (size, unit) = (rng.between(5, 30), any_magnitude(edit rng, -20.0, 20.0))

  // The corners are all equally far apart, so they score 0 however they're split. Any distant twins
  // score 1.
  corners = List.filled_by(size, corner => {
    List.filled_by(size, axis => if axis == corner { unit } else { 0.0 })
  })

  vectors = corners + List.filled(2 * rng.below(3), List.filled(size, 100.0 * unit))
  weights = vectors.map(_ => F64(rng.between(1, 9)))
  comparison = compared(Points.weighted(vectors, weights), 3, 5)
  best = comparison.recommended
  expect best.count() == 3
  expect best.average_silhouette.is_near(weights[size..].sum() / weights.sum(), 1e-12)
  expect comparison.tried.all(trial => trial.average_silhouette == best.average_silhouette)
}

test "only the counts that the limits allow are tried" {
  points = Points.new(List.filled_by(12, i => [F64(i)]))
  options = Options { min_size: 2, max_size: 5 }
  expect compared(points, Int.min_value(), Int.max_value(), options).counts() == [3, 4, 5, 6]
  expect compared(points, 1, 2, options) fails :impossible_count
  expect compared(points, 13, 20) fails :impossible_count
  expect compared(points, 4, 3) fails :empty_range
}

test "one point makes one group" {
  best = compared(Points.new([[1.0, 2.0]]), 1, 3).recommended
  expect best.grouping.centers == [[1.0, 2.0]] and best.silhouettes == [0.0]
}

test "each trial has the groups that divide gives, and their silhouettes" (seed: Int) {
  var rng = random.new(seed)
  size = rng.between(4, 20)
  vectors = grid_vectors(edit rng, size, 2, rng.between(1, 20))
  weights = small_weights(edit rng, size)
  points = Points.weighted(vectors, weights)
  options = Options { max_size: rng.between(size.ceil_div(4), size), attempts: 1 }
  comparison = compared(points, rng.between(1, 3), 4, options)

  for trial in comparison.tried {
    expect trial.grouping == divided(points, trial.count(), options)
    expect trial.silhouettes.size == size

    var sum = 0.0
    for point, score in trial.silhouettes {
      plain = plain_silhouette(vectors, weights, trial.grouping.memberships, point)
      expect score.is_near(plain, 1e-12)
      sum += weights[point] * plain
    }

    expect trial.average_silhouette.is_near(sum / weights.sum(), 1e-12)
    expect trial.average_silhouette <= comparison.recommended.average_silhouette
  }
}

test "a call that succeeds draws one number, and one that fails draws none" {
  points = Points.new(on_a_line([1.0, 2.0, 4.0]))
  var rng = random.new(1), twin = random.new(1)
  expect divide(points, 4, edit rng) fails :impossible_count
  expect compare(points, 4, 5, edit rng) fails :impossible_count
  _ = divide(points, 2, edit rng)
  _ = compare(points, 1, 3, edit rng)
  for _ in 0..2 { _ = twin.next() }
  expect rng.next() == twin.next()
}

test "no moves within the limits improve settled groups, however light or far the points" (
  seed: Int,
) {
  var rng = random.new(seed)
  (size, count) = (rng.between(8, 30), rng.between(2, 7))
  far = [0.0, 1e6, 1e12, 1e40][rng.below(4)]
  vectors: List<List<F64>> = List.filled_by(size, _ => {
    [rng.float() + if rng.chance(0.2) { far } else { 0.0 }, rng.float()]
  })

  scales = [1.0, [1.0, 1e-10, 1e-20][rng.below(3)], [1.0, 1e-60, 0.0][rng.below(3)]]
  weights = List.filled_by(size, point => scales[point % 3])
  options = Options {
    min_size: rng.between(1, size / count),
    max_size: [size.ceil_div(count), size.ceil_div(count) + 1, Int.max_value()][rng.below(3)],
    attempts: 1,
  }

  grouping = divide(Points.weighted(vectors, weights), count, edit rng, options)
  expect grouping.has_settled
  expect not can_save(grouping, vectors, weights.map(weight => some(weight)), options)
  expect not can_save(grouping, vectors, weightless_alone(weights), options)
}

test "the town gets settled groups that no moves improve, whatever its blemish" {
  set_time_limit(120s)
  blemish = each(Blemish.all)
  (vectors, weights) = (town.spots(10_000, blemish), town.weights(10_000, blemish))
  options = Options { min_size: 180, max_size: 220 }
  grouping = divided(Points.weighted(vectors, weights), 50, options)
  expect grouping.has_settled and grouping.count() == 50
  expect grouping.sizes.all(size => 180 <= size <= 220)
  expect not can_save(grouping, vectors, weights.map(weight => some(weight)), options)
  expect not can_save(grouping, vectors, weightless_alone(weights), options)
}

test "groups are numbered as their starting centers are" {
  expect from_line(two_pairs(), [11.0, 0.0]) == ([1, 1, 0, 0], [10.5, 0.5])
  expect from_line(two_pairs(), [0.0, 11.0]) == ([0, 0, 1, 1], [0.5, 10.5])
}

test "the rounds go on from starting centers, until they settle or run out" {
  points = Points.new(on_a_line([0.0, 2.0, 5.0, 7.0, 20.0]))
  expect from_line(points, [0.0, 3.0]) == ([0, 0, 0, 0, 1], [3.5, 20.0])

  early = started(points, [[0.0], [3.0]], Options { max_rounds: 1 })
  expect early.memberships == [0, 0, 1, 1, 1] and not early.has_settled
}

test "starting centers get one attempt, whatever the random numbers" (seed: Int) {
  var rng = random.new(seed), twin = random.new(seed)
  points = Points.new([[0.0, 0.0], [0.0, 1.0], [10.0, 0.0], [10.0, 1.0]])
  centers: List<List<F64>> = [[5.0, 0.0], [5.0, 1.0]]
  grouping = divide(points, 2, edit rng, Options { attempts: 50, starting_centers: centers })
  expect grouping.memberships == [0, 1, 0, 1] and grouping.centers == centers

  _ = twin.next()
  expect rng.next() == twin.next()
}

test "a point that's equally near two starting centers goes to the lower group" {
  points = Points.weighted(on_a_line([0.0, 5.0, 10.0]), [1.0, 3.0, 1.0])
  expect from_line(points, [10.0, 0.0]) == ([1, 0, 0], [6.25, 0.0])
  expect from_line(points, [0.0, 10.0]) == ([0, 0, 1], [3.75, 10.0])
}

test "measuring doesn't split the tie of a point that's halfway between starting centers" (
  seed: Int,
) {
  var rng = random.new(seed)
  middle = grid_vectors(edit rng, 1, 3, 1000)[0]
  step = middle.map(_ => F64(rng.between(1, 99)))
  ends = [-1.0, 1.0].map(sign => List.filled_by(3, axis => middle[axis] + sign * step[axis]))
  options = Options { standardize: rng.chance(0.5), importances: any_importances(edit rng, 3) }
  points = Points.weighted(ends + [middle], [1.0, 2.0, 3.0])
  expect started(points, ends, options).memberships == [0, 1, 0]
  expect started(points, ends.reversed(), options).memberships == [1, 0, 0]

  // The limits come into it too, since a third center is nearest to no point.
  far = ends[1].map(x => x + 1e4)
  crowd = Points.weighted(ends + [middle, ends[1].map(x => x + 1e3)], [1.0, 2.0, 3.0, 1.0])
  expect started(crowd, ends + [far], options).memberships == [0, 1, 0, 2]
  expect started(crowd, ends.reversed() + [far], options).memberships == [1, 0, 0, 2]
}

test "starting centers are measured as the points are, and don't change the spreads" {
  points = Points.new(customers())
  centers: List<List<F64>> = [[55.0, 48_000.0], [25.0, 52_000.0]]
  expect started(points, centers).centers == by_income
  expect started(points, centers, Options { importances: [1.0, 0.0] }).centers == by_age.reversed()

  kept = started(points, centers, Options { standardize: true }).summary
  expect kept.centers == by_age.reversed() and kept.spreads == [20.0, 13_000.0]
}

test "a starting center that's nearest to too few points takes those that cost least to move" {
  expect from_line(two_pairs(), [5.0, -100.0]) == ([1, 1, 0, 0], [10.5, 0.5])
  expect from_line(two_pairs(), [5.0, 5.0]) == ([0, 0, 1, 1], [0.5, 10.5])

  options = each(Options { min_size: 2 }, Options { max_size: 3 })
  points = Points.new(on_a_line([0.0, 1.0, 2.0, 3.0, 10.0]))
  expect started(points, [[10.0], [0.0]], options).memberships == [1, 1, 1, 0, 0]
}

test "a starting center that no point wants takes the closest weightless one" {
  points = Points.weighted(on_a_line([0.0, -3.0, 3.0, 2.0]), [1.0, 0.0, 0.0, 0.0])
  expect from_line(points, [0.0, 50.0]) == ([0, 0, 1, 1], [0.0, 2.5])
  expect from_line(points, [0.0, -50.0]) == ([0, 1, 0, 0], [0.0, -3.0])
}

test "malformed starting centers are refused, and draw no number" {
  var rng = random.new(1), twin = random.new(1)
  bad = each(F64.infinity(), -F64.infinity(), F64.nan())
  cases: List<(List<List<F64>>, Problem)> = [
    ([[0.0], [5.0], [11.0]], :wrong_center_count),
    ([[0.0]], :wrong_center_count),
    ([], :wrong_center_count),
    ([[0.0], [1.0, 2.0]], :wrong_center_length(1)),
    ([[], [1.0]], :wrong_center_length(0)),
    ([[0.0], [bad]], :bad_center(1)),
  ]

  for (starting_centers, problem) in cases {
    options = Options { starting_centers }
    expect problem_of(() => { _ = divide(two_pairs(), 2, edit rng, options) }) == problem
    expect compare(two_pairs(), 2, 2, edit rng, options) fails :centers_in_comparison
  }

  expect rng.next() == twin.next()
}

test "comparing refuses starting centers, even for one count" {
  options = Options { starting_centers: on_a_line([0.0, 11.0]) }
  expect compared(two_pairs(), 2, 2, options) fails :centers_in_comparison
}

test "dividing again from a settled grouping's own centers gives the same grouping" (seed: Int) {
  var rng = random.new(seed)
  (size, count, dimensions) = (rng.between(8, 80), rng.between(1, 8), rng.between(1, 4))
  vectors = any_records(edit rng, size, dimensions)

  // Two points have weight, so that no spread is 0.
  points = Points.weighted(vectors, small_weights(edit rng, size - 1) + [2.0])
  limits = any_limits(edit rng, size, count)
  var options = Options {
    min_size: limits.min_size,
    max_size: limits.max_size,
    attempts: 2,
    standardize: rng.chance(0.5),
  }

  if rng.chance(0.5) { options.importances = any_importances(edit rng, dimensions) }
  grouping = divide(points, count, edit rng, options)
  expect grouping.has_settled and started(points, grouping.summary.centers, options) == grouping
}

test "the town keeps its groups when it's divided again, and nearly all when it has grown" {
  set_time_limit(120s)
  before = divided(town.places(10_000, :clean), 50)
  expect started(town.places(10_000, :clean), before.summary.centers) == before

  after = started(town.places(10_500, :clean), before.summary.centers).memberships
  expect List.filled_by(10_000, at => after[at] == before.memberships[at]).count(is_kept => is_kept)
    >= 9500
}
