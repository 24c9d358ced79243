import random
import ../plain/seeding { picked_centers }
import ../samples { any_limits, lopsided_points, solved_from_scratch }
import ../vectors { squared_distance }

test "at its prices, no point would rather leave its seat in the cheapest assignment" (seed: Int) {
  var rng = random.new(seed)
  points = lopsided_points(edit rng, rng.between(8, 400))
  count = rng.between(2, 8)
  (centers, limits) =
    (picked_centers(points, count, edit rng), any_limits(edit rng, points.size(), count))
  prices = appraise(points, Layout.new(points.vectors, points.weights), centers, limits)

  cheapest = solved_from_scratch(points, centers, limits)
  for point, own in cheapest.memberships {
    costs = List.filled_by(count, group => {
      points.weights[point] * squared_distance(points.vectors.at(point), centers.at(group))
    })

    rounding = 1e-12 * (costs[own] + prices.sum(price => price.abs()))
    for other, cost in costs {
      expect costs[own] - prices[own] <= cost - prices[other] + rounding
    }
  }
}

test "an outlier that's alone in its group gives it no price" {
  var vectors = List<List<F64>>.filled_by(200, at => [F64(at)])
  vectors[each(0, 77, 199)] = [1e12]
  points = Points.new(vectors)
  centers =
    Vectors.of([[0.0], [1.0], [1e12]].map(x => x.map(y => y / points.unscaled([1.0])[0])), 1)
  layout = Layout.new(points.vectors, points.weights)
  expect appraise(points, layout, centers, Limits { min_size: 1, max_size: 110 })[2] == 0.0
}
