import random
import ../points { Points }
import ../samples {
  any_limits, centers_among, every_assignment, grid_vectors, small_weights, solved_from_scratch,
}
import ../vectors { Vectors, squared_distance }
import ./costs { Distances }
import ./solver { cheapest }

// The costs are small whole numbers times a power of two, so plain sums of them are exact.
test "of all the cheapest assignments, it's the one that suits the first points best" (seed: Int) {
  var rng = random.new(seed)
  count = rng.between(2, 4)
  size = rng.between(count, 10 - count)
  weights = if rng.chance(0.5) { small_weights(edit rng, size) } else { List.filled(size, 1.0) }
  points =
    Points.weighted(grid_vectors(edit rng, size, rng.between(1, 3), rng.between(2, 3)), weights)
  (centers, limits) = (centers_among(edit rng, points, count), any_limits(edit rng, size, count))

  best = every_assignment(size, count, limits).map(groups => rank(points, centers, groups)).min()
  chosen = solved_from_scratch(points, centers, limits)
  expect rank(points, centers, chosen.memberships) == best

  // The prices that it starts from make no difference.
  unit = squared_distance(points.vectors.at(0), points.vectors.at(1))
  prices = List.filled_by(count, _ => unit * [0.0, 0.5, rng.normal()][rng.below(3)])
  choices = Choices.all(chosen.memberships, count)
  again = cheapest(Distances { points, centers }, limits.rooms(count), choices, :prices(prices))
  expect rank(points, centers, again.memberships) == best
}

// The total cost, and then the distance and the group of each point that has weight.
fn rank(points: Points, centers: Vectors, groups: [Int]) -> List<F64> {
  var rank: List<F64> = [0.0]
  for point, weight in points.weights {
    if weight == 0.0 { continue }
    gap = squared_distance(points.vectors.at(point), centers.at(groups[point]))
    rank[0] += weight * gap
    rank.extend([gap, F64(groups[point])])
  }

  rank
}
