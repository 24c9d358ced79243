import json { Json }
import random
import ./bench/town { Blemish }
import ./core/samples {
  any_importances, any_limits, any_magnitude, customers, grid_vectors, plain_silhouette,
  plain_spreads, plain_squared_distance, scaled_by_hand, small_weights,
}
import ./tests/helpers {
  any_records, by_age, by_income, can_save, compared, divided, from_line, in_two, members_of,
  on_a_line, own_centers, plain_mean, problem_of, rebuilt, started, two_pairs, weightless_alone,
}

test "clumps become groups, around their weighted means" {
  vectors = on_a_line([0.0, 50.0, 4.0, 52.0, 100.0])
  grouping = divided(Points.weighted(vectors, [1.0, 2.0, 3.0, 2.0, 0.5]), 3)
  expect own_centers(grouping) == [3.0, 51.0, 3.0, 51.0, 100.0]
  expect grouping.has_settled
}

test "size limits move the points that cost least to move" {
  points = Points.new(on_a_line([0.0, 1.0, 2.0, 3.0, 10.0]))
  expect own_centers(divided(points, 2)) == [1.5, 1.5, 1.5, 1.5, 10.0]

  options = each(Options { min_size: 2 }, Options { max_size: 3 })
  expect own_centers(divided(points, 2, options)) == [1.0, 1.0, 1.0, 6.5, 6.5]
}

test "size limits move the weightless points that have least far to go" {
  points = Points.weighted(on_a_line([0.0, 1.0, 3.0, 8.0]), [1.0, 0.0, 0.0, 1.0])
  expect own_centers(divided(points, 2, Options { max_size: 2 })) == [0.0, 0.0, 8.0, 8.0]
}

test "a weightless point takes up a seat, but doesn't pull on its center" {
  points = Points.weighted(on_a_line([0.0, 1.0, 2.0, 10.0]), [1.0, 1.0, 0.0, 1.0])
  expect own_centers(divided(points, 2, Options { max_size: 2 })) == [0.5, 0.5, 10.0, 10.0]
}

test "weightless points get their best seats even if the rounds run out" (seed: Int) {
  var rng = random.new(seed)
  vectors = grid_vectors(edit rng, 40, 2, 1000)
  weights = List.filled_by(40, point => F64(Int(point >= 8)))
  options = Options { min_size: 9, max_size: 11, attempts: 1, max_rounds: 1 }
  grouping = divided(Points.weighted(vectors, weights), 4, options)
  expect not can_save(grouping, vectors, weightless_alone(weights), options)
}

test "size limits split up equal points" {
  points = Points.new(on_a_line([0.0, 0.0, 0.0, 10.0]))
  centers = own_centers(divided(points, 2, Options { max_size: 2 }))
  expect centers[..3].sorted() == [0.0, 0.0, 5.0] and centers[3] == 5.0
}

test "size limits pair an outlier with the closest point" {
  points = Points.new(on_a_line([0.0, 1.0, 10.0, 11.0, 20.0, 9999.0]))
  expect own_centers(divided(points, 3, Options { min_size: 2, max_size: 2 }))
    == [0.5, 0.5, 10.5, 10.5, 5009.5, 5009.5]
}

test "two very light points aren't each left in the other's group" {
  vectors = on_a_line([0.0, 0.0, 2.0, 7.0, 7.0, 17.0, 22.0, 27.0])
  points = Points.weighted(vectors, [1.0, 1.0, 1.0, 1e-20, 1.0, 1e-20, 1.0, 1.0])
  centers = own_centers(divided(points, 4, Options { max_size: 2 }))
  expect (centers[3], centers[5]) == (22.0, 27.0)
}

test "the cost of joining an outlier doesn't hide a better way to pair the other points" {
  xs: List<F64> = [999999999999.0, 3.0, 3.0, 5.0, 0.0, 6.0, 6.0, 6.0]
  ys: List<F64> = [6.0, 3.0, 4.0, 6.0, 2.0, 8.0, 7.0, 0.0]
  vectors: List<List<F64>> = List.filled_by(8, point => [xs[point], ys[point]])
  options = Options { min_size: 2, max_size: 2 }
  grouping = divided(Points.new(vectors), 4, options)
  expect not can_save(grouping, vectors, vectors.map(_ => some(1.0)), options)
}

test "equal points are split up rather than leave a group empty" {
  grouping = divided(Points.new(on_a_line([0.1, 0.1, 0.1, 0.1])), 4, Options { min_size: 0 })
  expect grouping.sizes == [1, 1, 1, 1] and own_centers(grouping) == [0.1, 0.1, 0.1, 0.1]
  expect grouping.has_settled
}

test "a count is refused if the limits rule it out" {
  points = Points.new(on_a_line([1.0, 2.0, 3.0, 4.0, 5.0]))
  expect divided(points, each(Int.min_value(), 0, 6, Int.max_value())) fails :impossible_count

  options = each(
    Options { min_size: 3 },
    Options { min_size: Int.max_value() },
    Options { max_size: 2 },
    Options { max_size: -1 },
  )

  expect divided(points, 2, options) fails :impossible_count
}

test "running out of rounds is reported" {
  points = Points.new(List.filled_by(300, i => [F64(i)]))
  expect not divided(points, 7, Options { attempts: 1, max_rounds: 1 }).has_settled
  expect divided(points, 7, Options { attempts: 1 }).has_settled
}

test "more attempts never give looser groups, and sometimes give tighter ones" {
  var rng = random.new(5)
  vectors = grid_vectors(edit rng, 60, 2, 100)
  costs = List.filled_by(6, extra => {
    grouping = divided(Points.new(vectors), 8, Options { attempts: 1 + extra })
    List
      .filled_by(60, point => {
        plain_squared_distance(vectors[point], grouping.centers[grouping.memberships[point]])
      })
      .sum()
  })

  expect costs.reversed().is_sorted() and costs[5] < costs[0]
}

// Checks that groups keep their limits, that centers are means, and that no point could move
// closer.
fn check_random_request(seed: Int) {
  var rng = random.new(seed)
  size = rng.between(1, 30)
  count = rng.between(1, min(size, 6))
  vectors = grid_vectors(edit rng, size, rng.below(4), rng.between(1, 20))
  weights = small_weights(edit rng, size)
  min_size = if rng.chance(0.5) { 1 } else { rng.between(1, size / count) }
  max_size = if rng.chance(0.5) { size } else { size.ceil_div(count) + rng.below(3) }
  options = Options { min_size, max_size, attempts: 2 }
  grouping = divide(Points.weighted(vectors, weights), count, edit rng, options)
  expect grouping.has_settled and grouping.count() == count and grouping.sizes.sum() == size

  for group, center in grouping.centers {
    members = members_of(grouping, group)
    expect members.size == grouping.sizes[group] and min_size <= members.size <= max_size
    expect plain_squared_distance(center, plain_mean(vectors, weights, members)) < 1e-20
  }

  for point, own in grouping.memberships {
    gap = plain_squared_distance(vectors[point], grouping.centers[own])
    for other, center in grouping.centers {
      may_move = grouping.sizes[own] > min_size and grouping.sizes[other] < max_size
      if may_move {
        expect gap <= plain_squared_distance(vectors[point], center) + 1e-9
      }
    }
  }
}

test "random requests give groups that keep every rule" (seed: Int) { check_random_request(seed) }

test "a weightless point isn't left in a far group while a closer one has room" {
  check_random_request(Int.min_value())
}

fn Comparison.counts(self) -> List<Size> { @tried.map(trial => trial.count()) }

test "the recommended count is the number of clumps" {
  clumps = each(2..=5)
  points = Points.new(List.filled_by(30, i => [F64(i % clumps * 100), F64(i / clumps)]))
  comparison = compared(points, 1, 7)
  expect comparison.counts() == [1, 2, 3, 4, 5, 6, 7]
  expect comparison.recommended.count() == clumps
}

test "a tie goes to fewer groups" {
  comparison = compared(Points.new(on_a_line([5.0, 5.0, 5.0, 5.0])), 2, 4)
  expect comparison.tried.map(trial => trial.average_silhouette) == [0.0, 0.0, 0.0]
  expect comparison.recommended.count() == 2
}

test "a tie goes to fewer groups, though its sums round differently" {
  // Three groups and four both average exactly 7/12.
  points = Points.new(on_a_line([1.0, 1.0, 1.0, 3.0, 4.0, 5.0, 6.0, 8.0]))
  expect compared(points, 2, 5).recommended.count() == 3
}

test "counts that tie get the same average, in any unit and with any weights" (seed: Int) {
  var rng = random.new(seed)
  (size, unit) = (rng.between(5, 30), any_magnitude(edit rng, -20.0, 20.0))

  // The corners are all equally far apart, so they score 0 however they're split. Any distant twins
  // score 1.
  corners = List.filled_by(size, corner => {
    List.filled_by(size, axis => if axis == corner { unit } else { 0.0 })
  })

  vectors = corners + List.filled(2 * rng.below(3), List.filled(size, 100.0 * unit))
  weights = vectors.map(_ => F64(rng.between(1, 9)))
  comparison = compared(Points.weighted(vectors, weights), 3, 5)
  best = comparison.recommended
  expect best.count() == 3
  expect best.average_silhouette.is_near(weights[size..].sum() / weights.sum(), 1e-12)
  expect comparison.tried.all(trial => trial.average_silhouette == best.average_silhouette)
}

test "only the counts that the limits allow are tried" {
  points = Points.new(List.filled_by(12, i => [F64(i)]))
  options = Options { min_size: 2, max_size: 5 }
  expect compared(points, Int.min_value(), Int.max_value(), options).counts() == [3, 4, 5, 6]
  expect compared(points, 1, 2, options) fails :impossible_count
  expect compared(points, 13, 20) fails :impossible_count
  expect compared(points, 4, 3) fails :empty_range
}

test "one point makes one group" {
  best = compared(Points.new([[1.0, 2.0]]), 1, 3).recommended
  expect best.grouping.centers == [[1.0, 2.0]] and best.silhouettes == [0.0]
}

test "each trial has the groups that divide gives, and their silhouettes" (seed: Int) {
  var rng = random.new(seed)
  size = rng.between(4, 20)
  vectors = grid_vectors(edit rng, size, 2, rng.between(1, 20))
  weights = small_weights(edit rng, size)
  points = Points.weighted(vectors, weights)
  options = Options { max_size: rng.between(size.ceil_div(4), size), attempts: 1 }
  comparison = compared(points, rng.between(1, 3), 4, options)

  for trial in comparison.tried {
    expect trial.grouping == divided(points, trial.count(), options)
    expect trial.silhouettes.size == size

    var sum = 0.0
    for point, score in trial.silhouettes {
      plain = plain_silhouette(vectors, weights, trial.grouping.memberships, point)
      expect score.is_near(plain, 1e-12)
      sum += weights[point] * plain
    }

    expect trial.average_silhouette.is_near(sum / weights.sum(), 1e-12)
    expect trial.average_silhouette <= comparison.recommended.average_silhouette
  }
}

test "a call that succeeds draws one number, and one that fails draws none" {
  points = Points.new(on_a_line([1.0, 2.0, 4.0]))
  var rng = random.new(1), twin = random.new(1)
  expect divide(points, 4, edit rng) fails :impossible_count
  expect compare(points, 4, 5, edit rng) fails :impossible_count
  _ = divide(points, 2, edit rng)
  _ = compare(points, 1, 3, edit rng)
  for _ in 0..2 { _ = twin.next() }
  expect rng.next() == twin.next()
}

test "no moves within the limits improve settled groups, however light or far the points" (
  seed: Int,
) {
  var rng = random.new(seed)
  (size, count) = (rng.between(8, 30), rng.between(2, 7))
  far = [0.0, 1e6, 1e12, 1e40][rng.below(4)]
  vectors: List<List<F64>> = List.filled_by(size, _ => {
    [rng.float() + if rng.chance(0.2) { far } else { 0.0 }, rng.float()]
  })

  scales = [1.0, [1.0, 1e-10, 1e-20][rng.below(3)], [1.0, 1e-60, 0.0][rng.below(3)]]
  weights = List.filled_by(size, point => scales[point % 3])
  options = Options {
    min_size: rng.between(1, size / count),
    max_size: [size.ceil_div(count), size.ceil_div(count) + 1, Int.max_value()][rng.below(3)],
    attempts: 1,
  }

  grouping = divide(Points.weighted(vectors, weights), count, edit rng, options)
  expect grouping.has_settled
  expect not can_save(grouping, vectors, weights.map(weight => some(weight)), options)
  expect not can_save(grouping, vectors, weightless_alone(weights), options)
}

test "the town gets settled groups that no moves improve, whatever its blemish" {
  set_time_limit(120s)
  blemish = each(Blemish.all)
  (vectors, weights) = (town.spots(10_000, blemish), town.weights(10_000, blemish))
  options = Options { min_size: 180, max_size: 220 }
  grouping = divided(Points.weighted(vectors, weights), 50, options)
  expect grouping.has_settled and grouping.count() == 50
  expect grouping.sizes.all(size => 180 <= size <= 220)
  expect not can_save(grouping, vectors, weights.map(weight => some(weight)), options)
  expect not can_save(grouping, vectors, weightless_alone(weights), options)
}

test "income drowns the customers' ages, unless it has no importance" {
  plain = in_two(customers(), Options {})
  expect plain.grouping.centers.sorted() == by_income
  expect plain.average_silhouette.is_near(0.709037, 1e-6)
  expect in_two(customers(), Options { importances: [1.0, 1.0] }) == plain

  ages = in_two(customers(), Options { importances: [1.0, 0.0] })
  expect ages.grouping.centers.sorted() == by_age and ages.silhouettes == List.filled(8, 1.0)
}

test "bad importances are refused, and draw no number" {
  var rng = random.new(1), twin = random.new(1)
  bad = each(-1.0, F64.nan(), F64.infinity())
  cases: List<(List<F64>, Problem)> = [
    ([0.0, 0.0], :no_importance),
    ([1.0, bad], :bad_importance(1)),
    ([], :wrong_importance_count),
    ([1.0], :wrong_importance_count),
    ([1.0, 1.0, 1.0], :wrong_importance_count),
  ]

  for (importances, problem) in cases {
    (points, options) = (Points.new(customers()), Options { importances })
    expect problem_of(() => { _ = divide(points, 2, edit rng, options) }) == problem
    expect problem_of(() => { _ = compare(points, 2, 3, edit rng, options) }) == problem
  }

  expect rng.next() == twin.next()
}

test "measured groups keep every rule, and their centers are in the caller's units" (seed: Int) {
  var rng = random.new(seed)
  (size, dimensions) = (rng.between(4, 30), rng.between(1, 4))
  vectors = List.filled_by(size, _ => List.filled_by(dimensions, axis => {
    rng.normal() * F64(10).powi(axis)
  }))

  // Two points have weight, so that no spread is 0.
  weights = small_weights(edit rng, size - 1) + [2.0]
  (standardize, importances) = (rng.chance(0.5), any_importances(edit rng, dimensions))
  max_size = rng.between(size.ceil_div(4), size)
  options = Options { max_size, attempts: 1, standardize, importances }
  spreads = if standardize { plain_spreads(vectors, weights) } else { List.filled(dimensions, 1.0) }
  scaled = scaled_by_hand(vectors, spreads, importances)

  points = Points.weighted(vectors, weights)
  for trial in compared(points, 1, 4, options).tried {
    grouping = trial.grouping
    expect grouping == divided(points, trial.count(), options) and grouping.has_settled
    for group, center in grouping.centers {
      mean = plain_mean(vectors, weights, members_of(grouping, group))
      expect plain_squared_distance(center, mean) < 1e-20
    }

    for point, score in trial.silhouettes {
      expect score.is_near(plain_silhouette(scaled, weights, grouping.memberships, point), 1e-9)
    }

    by_hand = Grouping {
      ..grouping,
      centers: scaled_by_hand(grouping.centers, spreads, importances),
    }

    expect not can_save(by_hand, scaled, weights.map(weight => some(weight)), options)
    expect not can_save(by_hand, scaled, weightless_alone(weights), options)
  }
}

test "standardized, the customers divide by age, unless income matters twice as much" {
  even = in_two(customers(), Options { standardize: true })
  expect even.grouping.centers.sorted() == by_age
  expect even.average_silhouette.is_near(0.387247, 1e-6)

  rescaled = in_two(customers(1024.0), Options { standardize: true })
  expect rescaled.grouping.memberships == even.grouping.memberships
  expect rescaled.silhouettes == even.silhouettes

  uneven = in_two(customers(), Options { standardize: true, importances: [1.0, 2.0] })
  expect uneven.grouping.centers.sorted() == by_income
  expect uneven.average_silhouette.is_near(0.472926, 1e-6)
}

test "an axis with no spread counts for nothing, even for a weightless point" {
  points = Points.weighted([[0.0, 7.0], [10.0, 7.0], [1000.0, each(9.0, 1e200)]], [4.0, 1.0, 0.0])
  trial = compared(points, 2, 2, Options { standardize: true }).recommended
  expect own_centers(trial.grouping) == [0.0, 10.0, 10.0]
  expect trial.grouping.centers.sorted() == [[0.0, 7.0], [10.0, 7.0]]
  expect trial.silhouettes[2].is_near(0.01, 1e-12)
}

test "points are still divided if no axis counts" {
  points = Points.new([[5.0, 1.0], [5.0, 2.0], [5.0, 6.0]])
  trial = compared(points, 3, 3, Options { standardize: true, importances: [1.0, 0.0] }).recommended
  expect trial.grouping.centers.sorted() == [[5.0, 1.0], [5.0, 2.0], [5.0, 6.0]]
  expect trial.silhouettes == [0.0, 0.0, 0.0]
}

test "when standardizing, a power of two on any axis changes no membership or silhouette" (
  seed: Int,
) {
  var rng = random.new(seed)
  (size, dimensions) = (rng.between(4, 40), rng.between(1, 4))
  (side, unit) = ([2, 5, 1000][rng.below(3)], [1.0, 2.0, 0.1][rng.below(3)])
  vectors = grid_vectors(edit rng, size, dimensions, side).map(row => row.map(x => unit * x + 0.3))
  exponents = List.filled_by(dimensions, _ => rng.between(-900, 380))
  rescaled =
    vectors.map(row => List.filled_by(dimensions, axis => row[axis].ldexp(exponents[axis])))

  (weights, importances) = (small_weights(edit rng, size), any_importances(edit rng, dimensions))
  max_size = rng.between(size.ceil_div(4), size)
  options = Options { max_size, attempts: 2, standardize: true, importances }
  after = compared(Points.weighted(rescaled, weights), 2, 4, options).tried
  for at, trial in compared(Points.weighted(vectors, weights), 2, 4, options).tried {
    expect after[at].grouping.memberships == trial.grouping.memberships
    expect after[at].silhouettes == trial.silhouettes
  }
}

test "a grouping's summary can be rebuilt from its numbers" {
  options = Options { max_size: 6, standardize: true, importances: [1.0, 2.0] }
  grouping = in_two(customers(), options).grouping
  kept = grouping.summary
  expect kept == Summary.new(grouping.centers, [4, 4], [20.0, 13_000.0], [1.0, 2.0], 6)
  expect rebuilt(kept, 6) == kept and rebuilt(kept, 4).max_size == 4

  plain = in_two(customers(), Options {}).grouping
  expect plain.summary
    == Summary.new(plain.centers, [4, 4], [1.0, 1.0], [1.0, 1.0], Int.max_value())
}

test "newcomers join the standardized customers, together, one at a time or in a later run" {
  grouping = in_two(customers(), Options { standardize: true }).grouping
  (young, old) = (grouping.memberships[0], grouping.memberships[7])
  batch: List<List<F64>> = [[30.0, 50_000.0], [75.0, 63_000.0]]
  placed = place(grouping.summary, batch)
  expect placed.memberships == [young, old] and placed.distances == [0.5, 1.25]
  expect placed.summary.sizes == [5, 5]
  expect place(rebuilt(grouping.summary, Int.max_value()), batch) == placed

  first = place(grouping.summary, batch[..1])
  second = place(first.summary, batch[1..])
  expect first.memberships + second.memberships == placed.memberships
  expect first.distances + second.distances == placed.distances and second.summary == placed.summary

  expect place(grouping.summary, customers()).memberships == grouping.memberships
}

test "an axis with no spread counts for nothing for a newcomer" {
  points = Points.weighted([[0.0, 7.0], [10.0, 7.0], [1000.0, 9.0]], [4.0, 1.0, 0.0])
  grouping = divided(points, 2, Options { standardize: true })
  expect grouping.summary.spreads == [4.0, 0.0]

  placed = place(grouping.summary, [[4.0, each(500.0, -F64.max_value())]])
  expect grouping.centers[placed.memberships[0]] == [0.0, 7.0] and placed.distances == [1.0]
}

test "placing a settled grouping's own points, in any batches, gives each its group back" (
  seed: Int,
) {
  var rng = random.new(seed)
  (size, dimensions) = (rng.between(6, 60), rng.between(1, 4))
  (vectors, weights) = (any_records(edit rng, size, dimensions), small_weights(edit rng, size))
  options = Options {
    attempts: 1,
    standardize: rng.chance(0.7),
    importances: any_importances(edit rng, dimensions),
  }

  grouping = divided(Points.weighted(vectors, weights), rng.between(1, 6), options)
  expect grouping.has_settled

  var kept = copy grouping.summary, done = 0
  centers = scaled_by_hand(kept.centers, kept.spreads, kept.importances)
  scaled = scaled_by_hand(vectors, kept.spreads, kept.importances)
  while done < size {
    end = rng.between(done, size)
    placed = place(kept, vectors[done..end], weights[done..end])
    for at, group in placed.memberships {
      own = grouping.memberships[done + at]
      distance = plain_squared_distance(scaled[done + at], centers[own]).sqrt()
      expect placed.distances[at].is_near(distance, 1e-7 * distance + 1e-7)

      // Only a grouping in which no axis counts has another center that's as close.
      expect group == own or centers[group] == centers[own]
    }

    (kept, done) = (placed.summary, end)
  }

  expect kept.sizes.sum() == 2 * size
}

// Whether any moves among just the newcomers would be cheaper, by the summary's measure.
fn could_improve(placed: Placement, batch: [List<F64>], weights: [F64]) -> Bool {
  kept = placed.summary
  grouping = Grouping {
    memberships: placed.memberships,
    centers: scaled_by_hand(kept.centers, kept.spreads, kept.importances),
    sizes: kept.sizes,
    has_settled: true,
    summary: kept,
  }

  scaled = scaled_by_hand(batch, kept.spreads, kept.importances)
  options = Options { max_size: kept.max_size }
  can_save(grouping, scaled, weights.map(weight => some(weight)), options)
    or can_save(grouping, scaled, weightless_alone(weights), options)
}

test "no moves among newcomers are cheaper, however light they are" (seed: Int) {
  var rng = random.new(seed)
  (count, dimensions) = (rng.between(2, 6), rng.between(1, 3))
  records = any_records(edit rng, 60, dimensions)
  options = Options {
    max_size: 20.ceil_div(count) + 5,
    attempts: 1,
    standardize: true,
    importances: any_importances(edit rng, dimensions),
  }

  kept = divided(Points.new(records[..20]), count, options).summary

  batch = records[20..count * options.max_size - rng.below(3)]
  scales = [1.0, [1.0, 1e-20][rng.below(2)], [1.0, 1e-60, 0.0][rng.below(3)]]
  weights = batch.map(_ => scales[rng.below(3)] * (1.0 + rng.float()))
  placed = place(kept, batch, weights)
  expect placed.summary.sizes.all(size => size <= options.max_size)
  expect not could_improve(placed, batch, weights)
}

test "a thousand newcomers fill the town's free seats, and one more is too many" {
  set_time_limit(120s)
  (spots, weights) = (town.spots(11_001, :clean), town.weights(11_001, :clean))
  points = Points.weighted(spots[..10_000], weights[..10_000])
  grouping = divided(points, 50, Options { min_size: 180, max_size: 220 })

  placed = place(grouping.summary, spots[10_000..11_000], weights[10_000..11_000])
  expect placed.summary.sizes == List.filled(50, 220) and placed.summary.centers == grouping.centers
  expect not could_improve(placed, spots[10_000..11_000], weights[10_000..11_000])
  expect place(grouping.summary, spots[10_000..], weights[10_000..]) fails :too_few_seats(1000)
}

data Saved { options: Options, grouping: Grouping }
Saved is Json

test "a grouping can still be saved, but a spoiled summary can't be read" {
  options = Options { max_size: 6, standardize: true }
  saved = Saved { options, grouping: in_two(customers(), options).grouping }

  text = json.encode(saved)
  expect json.try_decode<Saved>(text) == saved
  expect json.try_decode<Saved>(text.replace("13000", "-1")) is none
}

test "groups are numbered as their starting centers are" {
  expect from_line(two_pairs(), [11.0, 0.0]) == ([1, 1, 0, 0], [10.5, 0.5])
  expect from_line(two_pairs(), [0.0, 11.0]) == ([0, 0, 1, 1], [0.5, 10.5])
}

test "the rounds go on from starting centers, until they settle or run out" {
  points = Points.new(on_a_line([0.0, 2.0, 5.0, 7.0, 20.0]))
  expect from_line(points, [0.0, 3.0]) == ([0, 0, 0, 0, 1], [3.5, 20.0])

  early = started(points, [[0.0], [3.0]], Options { max_rounds: 1 })
  expect early.memberships == [0, 0, 1, 1, 1] and not early.has_settled
}

test "starting centers get one attempt, whatever the random numbers" (seed: Int) {
  var rng = random.new(seed), twin = random.new(seed)
  points = Points.new([[0.0, 0.0], [0.0, 1.0], [10.0, 0.0], [10.0, 1.0]])
  centers: List<List<F64>> = [[5.0, 0.0], [5.0, 1.0]]
  grouping = divide(points, 2, edit rng, Options { attempts: 50, starting_centers: centers })
  expect grouping.memberships == [0, 1, 0, 1] and grouping.centers == centers

  _ = twin.next()
  expect rng.next() == twin.next()
}

test "a point that's equally near two starting centers goes to the lower group" {
  points = Points.weighted(on_a_line([0.0, 5.0, 10.0]), [1.0, 3.0, 1.0])
  expect from_line(points, [10.0, 0.0]) == ([1, 0, 0], [6.25, 0.0])
  expect from_line(points, [0.0, 10.0]) == ([0, 0, 1], [3.75, 10.0])
}

test "measuring doesn't split the tie of a point that's halfway between starting centers" (
  seed: Int,
) {
  var rng = random.new(seed)
  middle = grid_vectors(edit rng, 1, 3, 1000)[0]
  step = middle.map(_ => F64(rng.between(1, 99)))
  ends = [-1.0, 1.0].map(sign => List.filled_by(3, axis => middle[axis] + sign * step[axis]))
  options = Options { standardize: rng.chance(0.5), importances: any_importances(edit rng, 3) }
  points = Points.weighted(ends + [middle], [1.0, 2.0, 3.0])
  expect started(points, ends, options).memberships == [0, 1, 0]
  expect started(points, ends.reversed(), options).memberships == [1, 0, 0]

  // The limits come into it too, since a third center is nearest to no point.
  far = ends[1].map(x => x + 1e4)
  crowd = Points.weighted(ends + [middle, ends[1].map(x => x + 1e3)], [1.0, 2.0, 3.0, 1.0])
  expect started(crowd, ends + [far], options).memberships == [0, 1, 0, 2]
  expect started(crowd, ends.reversed() + [far], options).memberships == [1, 0, 0, 2]
}

test "starting centers are measured as the points are, and don't change the spreads" {
  points = Points.new(customers())
  centers: List<List<F64>> = [[55.0, 48_000.0], [25.0, 52_000.0]]
  expect started(points, centers).centers == by_income
  expect started(points, centers, Options { importances: [1.0, 0.0] }).centers == by_age.reversed()

  kept = started(points, centers, Options { standardize: true }).summary
  expect kept.centers == by_age.reversed() and kept.spreads == [20.0, 13_000.0]
}

test "a starting center that's nearest to too few points takes those that cost least to move" {
  expect from_line(two_pairs(), [5.0, -100.0]) == ([1, 1, 0, 0], [10.5, 0.5])
  expect from_line(two_pairs(), [5.0, 5.0]) == ([0, 0, 1, 1], [0.5, 10.5])

  options = each(Options { min_size: 2 }, Options { max_size: 3 })
  points = Points.new(on_a_line([0.0, 1.0, 2.0, 3.0, 10.0]))
  expect started(points, [[10.0], [0.0]], options).memberships == [1, 1, 1, 0, 0]
}

test "a starting center that no point wants takes the closest weightless one" {
  points = Points.weighted(on_a_line([0.0, -3.0, 3.0, 2.0]), [1.0, 0.0, 0.0, 0.0])
  expect from_line(points, [0.0, 50.0]) == ([0, 0, 1, 1], [0.0, 2.5])
  expect from_line(points, [0.0, -50.0]) == ([0, 1, 0, 0], [0.0, -3.0])
}

test "malformed starting centers are refused, and draw no number" {
  var rng = random.new(1), twin = random.new(1)
  bad = each(F64.infinity(), -F64.infinity(), F64.nan())
  cases: List<(List<List<F64>>, Problem)> = [
    ([[0.0], [5.0], [11.0]], :wrong_center_count),
    ([[0.0]], :wrong_center_count),
    ([], :wrong_center_count),
    ([[0.0], [1.0, 2.0]], :wrong_center_length(1)),
    ([[], [1.0]], :wrong_center_length(0)),
    ([[0.0], [bad]], :bad_center(1)),
  ]

  for (starting_centers, problem) in cases {
    options = Options { starting_centers }
    expect problem_of(() => { _ = divide(two_pairs(), 2, edit rng, options) }) == problem
    expect compare(two_pairs(), 2, 2, edit rng, options) fails :centers_in_comparison
  }

  expect rng.next() == twin.next()
}

test "comparing refuses starting centers, even for one count" {
  options = Options { starting_centers: on_a_line([0.0, 11.0]) }
  expect compared(two_pairs(), 2, 2, options) fails :centers_in_comparison
}

test "dividing again from a settled grouping's own centers gives the same grouping" (seed: Int) {
  var rng = random.new(seed)
  (size, count, dimensions) = (rng.between(8, 80), rng.between(1, 8), rng.between(1, 4))
  vectors = any_records(edit rng, size, dimensions)

  // Two points have weight, so that no spread is 0.
  points = Points.weighted(vectors, small_weights(edit rng, size - 1) + [2.0])
  limits = any_limits(edit rng, size, count)
  var options = Options {
    min_size: limits.min_size,
    max_size: limits.max_size,
    attempts: 2,
    standardize: rng.chance(0.5),
  }

  if rng.chance(0.5) { options.importances = any_importances(edit rng, dimensions) }
  grouping = divide(points, count, edit rng, options)
  expect grouping.has_settled and started(points, grouping.summary.centers, options) == grouping
}

test "the town keeps its groups when it's divided again, and nearly all when it has grown" {
  set_time_limit(120s)
  before = divided(town.places(10_000, :clean), 50)
  expect started(town.places(10_000, :clean), before.summary.centers) == before

  after = started(town.places(10_500, :clean), before.summary.centers).memberships
  expect List.filled_by(10_000, at => after[at] == before.memberships[at]).count(is_kept => is_kept)
    >= 9500
}

test "options can be saved with starting centers, and those saved without can still be read" {
  var saved = Saved { options: Options {}, grouping: in_two(customers(), Options {}).grouping }
  earlier = json.encode(saved).replace(`,"starting_centers":null`, "")
  expect not earlier.contains("starting_centers") and json.try_decode<Saved>(earlier) == saved

  saved.options.starting_centers = saved.grouping.centers
  expect json.try_decode<Saved>(json.encode(saved)) == saved
}
