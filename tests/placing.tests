// Placing newcomers in a summary. The tests in core/placing/ have more cases by hand.

import clusters { Grouping, Options, Placement, Points, Summary, place }
import random
import /bench/town
import /core/samples {
  any_importances, customers, plain_squared_distance, scaled_by_hand, small_weights,
}
import ./helpers { any_records, can_save, divided, in_two, problem_of, rebuilt, weightless_alone }

// Whether any moves among just the newcomers would be cheaper, by the summary's measure.
fn could_improve(placed: Placement, batch: [List<F64>], weights: [F64]) -> Bool {
  kept = placed.summary
  grouping = Grouping {
    memberships: placed.memberships,
    centers: scaled_by_hand(kept.centers, kept.spreads, kept.importances),
    sizes: kept.sizes,
    has_settled: true,
    summary: kept,
  }

  scaled = scaled_by_hand(batch, kept.spreads, kept.importances)
  options = Options { max_size: kept.max_size }
  can_save(grouping, scaled, weights.map(weight => some(weight)), options)
    or can_save(grouping, scaled, weightless_alone(weights), options)
}

test "a grouping's summary can be rebuilt from its numbers" {
  options = Options { max_size: 6, standardize: true, importances: [1.0, 2.0] }
  grouping = in_two(customers(), options).grouping
  kept = grouping.summary
  expect kept == Summary.new(grouping.centers, [4, 4], [20.0, 13_000.0], [1.0, 2.0], 6)
  expect rebuilt(kept, 6) == kept and rebuilt(kept, 4).max_size == 4

  plain = in_two(customers(), Options {}).grouping
  expect plain.summary
    == Summary.new(plain.centers, [4, 4], [1.0, 1.0], [1.0, 1.0], Int.max_value())
}

test "newcomers join the standardized customers, together, one at a time or in a later run" {
  grouping = in_two(customers(), Options { standardize: true }).grouping
  (young, old) = (grouping.memberships[0], grouping.memberships[7])
  batch: List<List<F64>> = [[30.0, 50_000.0], [75.0, 63_000.0]]
  placed = place(grouping.summary, batch)
  expect placed.memberships == [young, old] and placed.distances == [0.5, 1.25]
  expect placed.summary.sizes == [5, 5]
  expect place(rebuilt(grouping.summary, Int.max_value()), batch) == placed

  first = place(grouping.summary, batch[..1])
  second = place(first.summary, batch[1..])
  expect first.memberships + second.memberships == placed.memberships
  expect first.distances + second.distances == placed.distances and second.summary == placed.summary

  expect place(grouping.summary, customers()).memberships == grouping.memberships
}

test "an axis with no spread counts for nothing for a newcomer" {
  points = Points.weighted([[0.0, 7.0], [10.0, 7.0], [1000.0, 9.0]], [4.0, 1.0, 0.0])
  grouping = divided(points, 2, Options { standardize: true })
  expect grouping.summary.spreads == [4.0, 0.0]

  placed = place(grouping.summary, [[4.0, each(500.0, -F64.max_value())]])
  expect grouping.centers[placed.memberships[0]] == [0.0, 7.0] and placed.distances == [1.0]
}

test "placing a settled grouping's own points, in any batches, gives each its group back" (
  seed: Int,
) {
  var rng = random.new(seed)
  (size, dimensions) = (rng.between(6, 60), rng.between(1, 4))
  (vectors, weights) = (any_records(edit rng, size, dimensions), small_weights(edit rng, size))
  options = Options {
    attempts: 1,
    standardize: rng.chance(0.7),
    importances: any_importances(edit rng, dimensions),
  }

  grouping = divided(Points.weighted(vectors, weights), rng.between(1, 6), options)
  expect grouping.has_settled

  var kept = copy grouping.summary, done = 0
  centers = scaled_by_hand(kept.centers, kept.spreads, kept.importances)
  scaled = scaled_by_hand(vectors, kept.spreads, kept.importances)
  while done < size {
    end = rng.between(done, size)
    placed = place(kept, vectors[done..end], weights[done..end])
    for at, group in placed.memberships {
      own = grouping.memberships[done + at]
      distance = plain_squared_distance(scaled[done + at], centers[own]).sqrt()
      expect placed.distances[at].is_near(distance, 1e-7 * distance + 1e-7)

      // Only a grouping in which no axis counts has another center that's as close.
      expect group == own or centers[group] == centers[own]
    }

    (kept, done) = (placed.summary, end)
  }

  expect kept.sizes.sum() == 2 * size
}

test "no moves among newcomers are cheaper, however light they are" (seed: Int) {
  var rng = random.new(seed)
  (count, dimensions) = (rng.between(2, 6), rng.between(1, 3))
  records = any_records(edit rng, 60, dimensions)
  options = Options {
    max_size: 20.ceil_div(count) + 5,
    attempts: 1,
    standardize: true,
    importances: any_importances(edit rng, dimensions),
  }

  kept = divided(Points.new(records[..20]), count, options).summary

  batch = records[20..count * options.max_size - rng.below(3)]
  scales = [1.0, [1.0, 1e-20][rng.below(2)], [1.0, 1e-60, 0.0][rng.below(3)]]
  weights = batch.map(_ => scales[rng.below(3)] * (1.0 + rng.float()))
  placed = place(kept, batch, weights)
  expect placed.summary.sizes.all(size => size <= options.max_size)
  expect not could_improve(placed, batch, weights)
}

test "a thousand newcomers fill the town's free seats, and one more is too many" {
  set_time_limit(120s)
  (spots, weights) = (town.spots(11_001, :clean), town.weights(11_001, :clean))
  points = Points.weighted(spots[..10_000], weights[..10_000])
  grouping = divided(points, 50, Options { min_size: 180, max_size: 220 })

  placed = place(grouping.summary, spots[10_000..11_000], weights[10_000..11_000])
  expect placed.summary.sizes == List.filled(50, 220) and placed.summary.centers == grouping.centers
  expect not could_improve(placed, spots[10_000..11_000], weights[10_000..11_000])
  expect place(grouping.summary, spots[10_000..], weights[10_000..]) fails :too_few_seats(1000)
}

test "a batch that doesn't fit is refused with the free seats, unless it's malformed too" {
  summary = Summary.new([[0.0], [10.0]], [2, 1], [1.0], [1.0], 2)
  problem = problem_of(() => { _ = place(summary, [[1.0], [2.0]]) }) else panic("it's refused")
  expect problem == :too_few_seats(1) and "{problem}" == "the batch doesn't fit, with 1 seat free"
  expect place(summary, [[1.0], [2.0, 3.0]]) fails :wrong_axis_count(1)
}
