import random
import ./samples { grid_vectors, plain_silhouette, small_weights }

fn scores_of(xs: [F64], weights: [F64], groups: [Int], count: Size) -> List<Silhouette> {
  silhouettes(Points.weighted(xs.map(x => [x]), weights), [Partition.new(groups, count)])[0]
}

test "silhouettes worked out by hand" {
  // The first point is 2 from its neighbor, and (6 + 3 * 10) / 4 = 9 from the other group.
  scores = scores_of([0.0, 2.0, 6.0, 10.0], [1.0, 1.0, 1.0, 3.0], [0, 0, 1, 1], 2)
  expect scores == [7.0 / 9.0, 5.0 / 7.0, 1.0 / 5.0, 5.0 / 9.0]
}

test "a point in the wrong group scores below 0, and one that's alone scores 0" {
  expect scores_of([0.0, 8.0, 10.0], [1.0, 1.0, 1.0], [0, 0, 1], 2) == [0.2, -0.75, 0.0]
}

test "one group, or one place, gives scores of 0" {
  expect scores_of([0.0, 8.0], [1.0, 1.0], [0, 0], 1) == [0.0, 0.0]
  expect scores_of([3.0, 3.0, 3.0], [1.0, 1.0, 1.0], [0, 0, 1], 2) == [0.0, 0.0, 0.0]
}

test "a very heavy point still sees the rest of its group" {
  expect scores_of([0.0, 1.0, 4.0], [1e30, 1.0, 1.0], [0, 0, 1], 2)[0].is_near(0.75, 1e-12)
}

test "the average is weighted" {
  expect average(Points.weighted([[0.0], [0.0], [0.0]], [3.0, 1.0, 0.0]), [1.0, -1.0, 0.3]) == 0.5
}

test "partitions scored together each match the definition" (seed: Int) {
  var rng = random.new(seed)
  size = rng.between(1, 2 * lanes + 3)
  vectors = grid_vectors(edit rng, size, rng.below(4), rng.between(1, 20))
  weights = small_weights(edit rng, size)
  partitions = List.filled_by(2, _ => {
    count = rng.between(1, min(size, 6))
    var groups = List.filled_by(size, point => if point < count { point } else { rng.below(count) })
    rng.shuffle(edit groups)
    Partition.new(groups, count)
  })

  for index, scores in silhouettes(Points.weighted(vectors, weights), partitions) {
    expect scores.size == size
    for point, score in scores {
      expect score.is_near(
        plain_silhouette(vectors, weights, partitions[index].memberships, point),
        1e-12,
      )
    }
  }
}
