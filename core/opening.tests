import random
import ./samples { any_importances, any_limits, any_magnitude, grid_vectors, small_weights }
import ./vectors { squared_distance }

// Whole coordinates tie often. Far from 0, stretching rounds them by far more than it does a cost.
test "the market never changes a first assignment, though stretching splits its ties" (seed: Int) {
  var rng = random.new(seed)
  (size, count, dimensions) = (rng.between(20, 200), rng.between(2, 6), rng.between(2, 3))
  (side, origin) = ([4, 12][rng.below(2)], [0.0, 1e4, 1e9][rng.below(3)])
  vectors =
    grid_vectors(edit rng, count + size, dimensions, side).map(row => row.map(x => x + origin))
  measure = Measure {
    spreads: List.filled_by(dimensions, _ => 0.5 + rng.float()),
    importances: any_importances(edit rng, dimensions),
  }

  points = Points.weighted(vectors[count..], small_weights(edit rng, size))
  gauge = Gauge.new(measure.axes(), vectors[..count], vectors[count..])
  nearest = gauge.nearest()
  limits = any_limits(edit rng, size, count)
  costs = Excesses { gauge, weights: points.weights, nearest }
  quick = by_market(points, costs, limits)?.memberships else return
  unpriced = Start.prices(List.filled(count, 0.0))
  slow = cheapest(costs, limits.rooms(count), Choices.all(nearest, count), unpriced)
  for point, group in slow.memberships {
    expect quick[point] == group or points.weights[point] == 0.0
  }
}

// A center that's off by e changes a squared distance d² by about 2 e d.
test "the measuring error covers how an excess differs from the stretched distances" (seed: Int) {
  var rng = random.new(seed)
  (dimensions, origin) = ([2, 2, 3, 60][rng.below(4)], [0.0, 1e3, 1e9][rng.below(3)])
  vectors = List.filled_by(52, _ => {
    reach = any_magnitude(edit rng, 0.0, 2.0)
    List.filled_by(dimensions, _ => origin + reach * rng.normal())
  })

  spreads = List.filled_by(dimensions, _ => 0.5 + rng.float())
  axes = Measure { spreads, importances: spreads.map(_ => 0.5 + rng.float()) }.axes()
  gauge = Gauge.new(axes, vectors[..2], vectors[2..])
  (moved, centers) = (stretched(axes, gauge.points()), stretched(axes, gauge.centers()))
  error = measuring_error(Points.new(vectors[2..]).with_vectors_as_given(moved), centers)
  for point in 0..moved.size {
    a = squared_distance(moved.at(point), centers.at(0))
    b = squared_distance(moved.at(point), centers.at(1))
    expect (gauge.excess(point, 0, 1) - (a - b)).abs() <= 2.0 * error * (a.sqrt() + b.sqrt())
  }
}
