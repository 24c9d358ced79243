// Dividing, which the other calls build on. tests/ has a file for each other subject.

import random
import ./core/samples { grid_vectors, plain_squared_distance, small_weights }
import ./tests/helpers { divided, members_of, on_a_line, own_centers, plain_mean }

test "clumps become groups, around their weighted means" {
  vectors = on_a_line([0.0, 50.0, 4.0, 52.0, 100.0])
  grouping = divided(Points.weighted(vectors, [1.0, 2.0, 3.0, 2.0, 0.5]), 3)
  expect own_centers(grouping) == [3.0, 51.0, 3.0, 51.0, 100.0]
  expect grouping.has_settled
}

test "equal points are split up rather than leave a group empty" {
  grouping = divided(Points.new(on_a_line([0.1, 0.1, 0.1, 0.1])), 4, Options { min_size: 0 })
  expect grouping.sizes == [1, 1, 1, 1] and own_centers(grouping) == [0.1, 0.1, 0.1, 0.1]
  expect grouping.has_settled
}

test "running out of rounds is reported" {
  points = Points.new(List.filled_by(300, i => [F64(i)]))
  expect not divided(points, 7, Options { attempts: 1, max_rounds: 1 }).has_settled
  expect divided(points, 7, Options { attempts: 1 }).has_settled
}

test "more attempts never give looser groups, and sometimes give tighter ones" {
  var rng = random.new(5)
  vectors = grid_vectors(edit rng, 60, 2, 100)
  costs = List.filled_by(6, extra => {
    grouping = divided(Points.new(vectors), 8, Options { attempts: 1 + extra })
    List
      .filled_by(60, point => {
        plain_squared_distance(vectors[point], grouping.centers[grouping.memberships[point]])
      })
      .sum()
  })

  expect costs.reversed().is_sorted() and costs[5] < costs[0]
}

// Checks that groups keep their limits, that centers are means, and that no point could move
// closer.
fn check_random_request(seed: Int) {
  var rng = random.new(seed)
  size = rng.between(1, 30)
  count = rng.between(1, min(size, 6))
  vectors = grid_vectors(edit rng, size, rng.below(4), rng.between(1, 20))
  weights = small_weights(edit rng, size)
  min_size = if rng.chance(0.5) { 1 } else { rng.between(1, size / count) }
  max_size = if rng.chance(0.5) { size } else { size.ceil_div(count) + rng.below(3) }
  options = Options { min_size, max_size, attempts: 2 }
  grouping = divide(Points.weighted(vectors, weights), count, edit rng, options)
  expect grouping.has_settled and grouping.count() == count and grouping.sizes.sum() == size

  for group, center in grouping.centers {
    members = members_of(grouping, group)
    expect members.size == grouping.sizes[group] and min_size <= members.size <= max_size
    expect plain_squared_distance(center, plain_mean(vectors, weights, members)) < 1e-20
  }

  for point, own in grouping.memberships {
    gap = plain_squared_distance(vectors[point], grouping.centers[own])
    for other, center in grouping.centers {
      may_move = grouping.sizes[own] > min_size and grouping.sizes[other] < max_size
      if may_move {
        expect gap <= plain_squared_distance(vectors[point], center) + 1e-9
      }
    }
  }
}

test "random requests give groups that keep every rule" (seed: Int) { check_random_request(seed) }

test "a weightless point isn't left in a far group while a closer one has room" {
  check_random_request(Int.min_value())
}

test "a call that succeeds draws one number, and one that fails draws none" {
  points = Points.new(on_a_line([1.0, 2.0, 4.0]))
  var rng = random.new(1), twin = random.new(1)
  expect divide(points, 4, edit rng) fails :impossible_count
  expect compare(points, 4, 5, edit rng) fails :impossible_count
  _ = divide(points, 2, edit rng)
  _ = compare(points, 1, 3, edit rng)
  for _ in 0..2 { _ = twin.next() }
  expect rng.next() == twin.next()
}
