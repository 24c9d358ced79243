import random
import ../plain/kmeans { nearest_centers }
import ../plain/silhouette as plain
import ../rounding { Fuzzy, exactly, fuzzy_squared_distance, last_where }
import ../samples {
  Site, any_magnitude, any_points, centers_among, clumped_points, grid_vectors, plain_silhouette,
  small_weights,
}

fn silhouettes_of(points: Points, partitions: [Partition]) -> List<List<Silhouette>> {
  silhouettes(points, partitions.map(partition => Fit.around_means(points, partition)))
}

fn scores_of(xs: [F64], weights: [F64], groups: [Int], count: Size) -> List<Silhouette> {
  silhouettes_of(Points.weighted(xs.map(x => [x]), weights), [Partition.new(groups, count)])[0]
}

test "silhouettes worked out by hand" {
  // The first point is 2 from its neighbor, and (6 + 3 * 10) / 4 = 9 from the other group.
  scores = scores_of([0.0, 2.0, 6.0, 10.0], [1.0, 1.0, 1.0, 3.0], [0, 0, 1, 1], 2)
  expect scores == [7.0 / 9.0, 5.0 / 7.0, 1.0 / 5.0, 5.0 / 9.0]
}

test "a point in the wrong group scores below 0, and one that's alone scores 0" {
  expect scores_of([0.0, 8.0, 10.0], [1.0, 1.0, 1.0], [0, 0, 1], 2) == [0.2, -0.75, 0.0]
}

test "one group, or one place, gives scores of 0" {
  expect scores_of([0.0, 8.0], [1.0, 1.0], [0, 0], 1) == [0.0, 0.0]
  expect scores_of([3.0, 3.0, 3.0], [1.0, 1.0, 1.0], [0, 0, 1], 2) == [0.0, 0.0, 0.0]
}

test "a very heavy point still sees the rest of its group" {
  expect scores_of([0.0, 1.0, 4.0], [1e30, 1.0, 1.0], [0, 0, 1], 2)[0].is_near(0.75, 1e-12)
}

test "the average is weighted" {
  expect average(Points.weighted([[0.0], [0.0], [0.0]], [3.0, 1.0, 0.0]), [1.0, -1.0, 0.3]) == 0.5
}

test "partitions scored together each match the definition" (seed: Int) {
  var rng = random.new(seed)
  size = rng.between(1, 35)
  vectors = grid_vectors(edit rng, size, rng.below(4), rng.between(1, 20))
  weights = small_weights(edit rng, size)
  partitions = List.filled_by(2, _ => {
    count = rng.between(1, min(size, 6))
    var groups = List.filled_by(size, point => if point < count { point } else { rng.below(count) })
    rng.shuffle(edit groups)
    Partition.new(groups, count)
  })

  for index, scores in silhouettes_of(Points.weighted(vectors, weights), partitions) {
    expect scores.size == size
    for point, score in scores {
      expect score.is_near(
        plain_silhouette(vectors, weights, partitions[index].memberships, point),
        1e-12,
      )
    }
  }
}

// Groups around some of the points, of which most are far enough apart to be skipped.
fn compact_groups(edit rng: random.Rng, points: Points, count: Size) -> Partition {
  var groups = nearest_centers(points, centers_among(edit rng, points, count))
  for group in 0..count { groups[group] = group }
  Partition.new(groups, count)
}

test "skipping far groups changes no bit of any score" (seed: Int) {
  var rng = random.new(seed)
  points = any_points(edit rng, rng.between(1, 3 * pack_size + 1))
  partitions = List.filled_by(2, _ => {
    compact_groups(edit rng, points, rng.between(1, min(points.size(), 70)))
  })

  expect silhouettes_of(points, partitions) == plain.silhouettes(points, partitions)
}

// In a full pack, a group that one point wrongly skipped would often be measured for another.
test "a point that's scored by itself skips no group that matters" (seed: Int) {
  var rng = random.new(seed)
  points = any_points(edit rng, rng.between(1, 40))
  partition = compact_groups(edit rng, points, rng.between(1, min(points.size(), 6)))
  fit = Fit.around_means(points, partition)
  (survey, roster) = (Survey.new(points, fit), Roster.new(partition))
  expected = plain.silhouettes(points, [partition])[0]
  for point, rest in survey.rest_weights(points, partition) {
    var columns: List<List<F64>> = [[rest]]
    score_pack(points, [fit], [survey], [roster], [point], edit columns)
    expect columns[0][0] == expected[point]
  }
}

test "most points need few groups beside their own" {
  var rng = random.new(1), needed = 0
  points = clumped_points(200, 3)
  partition = compact_groups(edit rng, points, 10)
  survey = Survey.new(points, Fit.around_means(points, partition))
  for point in 0..200 {
    needs = survey.needs(coordinates_of(points.vectors, [point]), [point], partition)
    needed += needs.count(mask => mask != 0)
  }

  expect needed < 3 * 200
}

// A point's mean distance to a group, with the roundings that its score takes.
fn fuzzy_mean_distance(points: Points, partition: Partition, group: Int) -> Fuzzy {
  var sum = exactly(0.0), total = exactly(0.0)
  for point, weight in points.weights {
    if partition.memberships[point] != group { continue }
    squared = fuzzy_squared_distance(points.vectors.at(0), points.vectors.at(point))
    distance = Fuzzy {
      value: squared.value.sqrt(),
      error: squared.value.sqrt() - squared.low().sqrt(),
    }

    sum = sum.plus(distance.double().scaled(weight).double()).double()
    total = total.plus(exactly(weight)).double()
  }

  sum.over(total).double()
}

// Point 0 is in group 0, with one that's far off. Groups 1 and 2 each sit in one place, where their
// bounds are exact, and the second is `ratio` times as far away.
fn two_neighbors(vector: [F64], size: Size, ratio: F64) -> (Points, Partition) {
  across = List.filled_by(vector.size, axis => if axis == 0 {
    -ratio * vector.sum(x => x * x).sqrt()
  } else {
    0.0
  })

  ends: List<List<F64>> = [vector.map(_ => 0.0), vector.map(_ => 1e110)]
  points = Points.new(ends + List.filled(size, copy vector) + List.filled(size, across))
  (points, Partition.new(List.filled(2, 0) + List.filled(size, 1) + List.filled(size, 2), 3))
}

test "a group that's only just skipped is further away however the sums round" (seed: Int) {
  var rng = random.new(seed)

  // In the smaller unit, an outline's squares underflow.
  unit = [any_magnitude(edit rng, 70.0, 110.0), 1e-50][rng.below(2)]
  site = Site { ..Site.any(edit rng), origin: 0.0, unit }
  (vector, size) = (site.vector(edit rng, 1.0), [1, 5, 40][rng.below(3)])
  ratio = last_where(2.0, 0.5, each => {
    (points, partition) = two_neighbors(vector, size, each)
    survey = Survey.new(points, Fit.around_means(points, partition))
    survey.needs(coordinates_of(points.vectors, [0]), [0], partition)[2] == 0
  })

  (points, partition) = two_neighbors(vector, size, ratio)
  expect fuzzy_mean_distance(points, partition, 1).high()
    < fuzzy_mean_distance(points, partition, 2).low()
}
