// Comparing counts by silhouette.

import clusters { Comparison, Options, Points }
import random
import /core/samples { any_magnitude, grid_vectors, plain_silhouette, small_weights }
import ./helpers { compared, divided, on_a_line }

fn Comparison.counts(self) -> List<Size> { @tried.map(trial => trial.count()) }

test "the recommended count is the number of clumps" {
  clumps = each(2..=5)
  points = Points.new(List.filled_by(30, i => [F64(i % clumps * 100), F64(i / clumps)]))
  comparison = compared(points, 1, 7)
  expect comparison.counts() == [1, 2, 3, 4, 5, 6, 7]
  expect comparison.recommended.count() == clumps
}

test "a tie goes to fewer groups" {
  comparison = compared(Points.new(on_a_line([5.0, 5.0, 5.0, 5.0])), 2, 4)
  expect comparison.tried.map(trial => trial.average_silhouette) == [0.0, 0.0, 0.0]
  expect comparison.recommended.count() == 2
}

test "a tie goes to fewer groups, though its sums round differently" {
  // Three groups and four both average exactly 7/12.
  points = Points.new(on_a_line([1.0, 1.0, 1.0, 3.0, 4.0, 5.0, 6.0, 8.0]))
  expect compared(points, 2, 5).recommended.count() == 3
}

test "counts that tie get the same average, in any unit and with any weights" (seed: Int) {
  var rng = random.new(seed)
  (size, unit) = (rng.between(5, 30), any_magnitude(edit rng, -20.0, 20.0))

  // The corners are all equally far apart, so they score 0 however they're split. Any distant twins
  // score 1.
  corners = List.filled_by(size, corner => {
    List.filled_by(size, axis => if axis == corner { unit } else { 0.0 })
  })

  vectors = corners + List.filled(2 * rng.below(3), List.filled(size, 100.0 * unit))
  weights = vectors.map(_ => F64(rng.between(1, 9)))
  comparison = compared(Points.weighted(vectors, weights), 3, 5)
  best = comparison.recommended
  expect best.count() == 3
  expect best.average_silhouette.is_near(weights[size..].sum() / weights.sum(), 1e-12)
  expect comparison.tried.all(trial => trial.average_silhouette == best.average_silhouette)
}

test "only the counts that the limits allow are tried" {
  points = Points.new(List.filled_by(12, i => [F64(i)]))
  options = Options { min_size: 2, max_size: 5 }
  expect compared(points, Int.min_value(), Int.max_value(), options).counts() == [3, 4, 5, 6]
  expect compared(points, 1, 2, options) fails :impossible_count
  expect compared(points, 13, 20) fails :impossible_count
  expect compared(points, 4, 3) fails :empty_range
}

test "one point makes one group" {
  best = compared(Points.new([[1.0, 2.0]]), 1, 3).recommended
  expect best.grouping.centers == [[1.0, 2.0]] and best.silhouettes == [0.0]
}

test "each trial has the groups that divide gives, and their silhouettes" (seed: Int) {
  var rng = random.new(seed)
  size = rng.between(4, 20)
  vectors = grid_vectors(edit rng, size, 2, rng.between(1, 20))
  weights = small_weights(edit rng, size)
  points = Points.weighted(vectors, weights)
  options = Options { max_size: rng.between(size.ceil_div(4), size), attempts: 1 }
  comparison = compared(points, rng.between(1, 3), 4, options)

  for trial in comparison.tried {
    expect trial.grouping == divided(points, trial.count(), options)
    expect trial.silhouettes.size == size

    var sum = 0.0
    for point, score in trial.silhouettes {
      plain = plain_silhouette(vectors, weights, trial.grouping.memberships, point)
      expect score.is_near(plain, 1e-12)
      sum += weights[point] * plain
    }

    expect trial.average_silhouette.is_near(sum / weights.sum(), 1e-12)
    expect trial.average_silhouette <= comparison.recommended.average_silhouette
  }
}

fn are_near(scores: [F64], expected: [F64]) -> Bool {
  scores.size == expected.size
    and List
      .filled_by(scores.size, at => scores[at].is_near(expected[at], 1e-12))
      .all(is_near => is_near)
}

test "a point of weight 3 doesn't score as three copies of it do" {
  others: List<F64> = [7.0 / 9.0, 15.0 / 19.0, 19.0 / 23.0]
  points = Points.weighted(on_a_line([0.0, 2.0, 10.0, 12.0]), [3.0, 1.0, 1.0, 1.0])
  weighted = compared(points, 2, 2).recommended
  expect are_near(weighted.silhouettes.map(score => score), [9.0 / 11.0] + others)

  copied = compared(Points.new(on_a_line([0.0, 0.0, 0.0, 2.0, 10.0, 12.0])), 2, 2).recommended
  expect are_near(copied.silhouettes.map(score => score), List.filled(3, 31.0 / 33.0) + others)
  for trial in [weighted, copied] { expect trial.grouping.centers.sorted() == [[0.5], [11.0]] }
}
