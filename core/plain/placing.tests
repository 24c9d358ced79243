// Places newcomers as a round of dividing would, beside earlier members that can't move.
//
// This scales by hand and squares each distance, so it rounds differently from the package. The two
// are compared on whole numbers, where nothing is rounded.

import clusters { Summary }
import random { Rng }
import ./balance { balance }
import ./kmeans { gaps_to, nearest_centers }
import /core/limits { Limits }
import /core/partition { Partition }
import /core/points { Points }
import /core/samples { grid_vectors, plain_squared_distance, scaled_by_hand }
import /core/vectors { Vectors }

fn plain_place(summary: Summary, batch: [List<F64>], weights: [F64]) -> List<Int> {
  var vectors = copy batch, earlier = List<Int>()
  for group, size in summary.sizes {
    vectors.extend(List.filled(size, summary.centers[group]))
    earlier.extend(List.filled(size, group))
  }

  scaled = scaled_by_hand(vectors, summary.spreads, summary.importances)
  points = Points.weighted(scaled, weights + earlier.map(_ => 1.0))
  var centers = Vectors.new(summary.spreads.size)
  for group in 0..summary.sizes.size {
    centers.push(points.vectors.at(batch.size + summary.sizes[..group].sum()))
  }

  nearest = nearest_centers(points, centers)[..batch.size] + earlier
  limits = Limits { min_size: 1, max_size: summary.max_size }
  var partition = Partition.new(nearest, centers.size)
  if limits.allow_sizes(partition.sizes) { return nearest[..batch.size] }

  (gaps, fixed) = (gaps_to(points, centers), List<F64?>.filled(earlier.size, none))
  balance(gaps, limits, weights.map(weight => some(weight)) + fixed, edit partition)
  for point, weight in weights {
    if weight == 0.0 { partition.move(point, nearest[point]) }
  }

  weightless = weights.map(weight => if weight == 0.0 { some(1.0) } else { none })
  balance(gaps, limits, weightless + fixed, edit partition)
  partition.memberships[..batch.size]
}

// It has just enough free seats, or a few more, and they're shared unevenly.
fn any_summary(edit rng: Rng, dimensions: Size, side: Int, seats: Size) -> Summary {
  count = rng.between(1, 7)
  var free = List.filled(count, 0)
  for _ in 0..seats + [0, 0, 1, 9][rng.below(4)] { free[rng.below(rng.between(1, count))] += 1 }
  rng.shuffle(edit free)

  max_size = (free.max() else panic("there's a group")) + 1
  Summary.new(
    grid_vectors(edit rng, count, dimensions, side),
    free.map(each => max_size - each),
    List.filled_by(dimensions, _ => [1.0, 1.0, 4.0, 0.0][rng.below(4)]),
    List.filled_by(dimensions, axis => [1.0, 3.0, F64(Int(axis == 0))][rng.below(3)]),
    max_size,
  )
}

fn check_any_batch(seed: Int, most: Size) {
  var rng = random.new(seed)
  (size, dimensions) = (rng.between(0, most), rng.below(4))
  sides = [1, 3, 10, 1000]
  summary = any_summary(edit rng, dimensions, sides[rng.between(1, 3)], size)
  batch = grid_vectors(edit rng, size, dimensions, sides[rng.below(4)])
  (lightest, heaviest) = [(1, 1), (0, 0), (0, 1), (0, 3), (1, 1000)][rng.below(5)]
  weights = batch.map(_ => F64(rng.between(lightest, heaviest)))

  placed = clusters.place(summary, batch, weights)
  expect placed.memberships == plain_place(summary, batch, weights)
  for group, grown in placed.summary.sizes {
    expect grown == summary.sizes[group] + placed.memberships.count(each => each == group)
    expect grown <= summary.max_size
  }

  centers = scaled_by_hand(summary.centers, summary.spreads, summary.importances)
  for at, vector in scaled_by_hand(batch, summary.spreads, summary.importances) {
    squared = plain_squared_distance(vector, centers[placed.memberships[at]])
    expect placed.distances[at].is_near(squared.sqrt(), 1e-9)
  }
}

test "any batch gets the plain answer" (seed: Int) { check_any_batch(seed, 80) }

test "a batch that's large enough to be sampled and shared among cores gets the plain answer" {
  check_any_batch(each(0..12), 700)
}

test "an importance of 3 doesn't split a tie that's exact in whole numbers" {
  check_any_batch(-1033382087365636992, 80)
}
