import random
import ../limits { Limits }
import ../points { Points }
import ../samples { any_limits, any_points, centers_among }
import ../vectors { Vectors, squared_distance }
import ./costs { Distances }
import ./solver { CloseCalls, cheapest, decide }

test "from any homes within the limits, it finds what balancing from scratch does" (seed: Int) {
  var rng = random.new(seed)
  points = any_points(edit rng, rng.between(2, [8, 40][rng.below(2)]))
  count = rng.between(2, min(points.size(), 5))
  costs = Distances { points, centers: centers_among(edit rng, points, count) }
  limits = any_limits(edit rng, points.size(), count)

  var homes = List.filled_by(points.size(), point => point % count)
  rng.shuffle(edit homes)
  scratch = Choices.all(homes, count)
  unit = squared_distance(points.vectors.at(0), points.vectors.at(1))
  prices = List.filled_by(count, _ => unit * [0.0, rng.normal()][rng.below(2)])

  // Weightless points are as cheap in one seat as in another.
  expected =
    cheapest(costs, limits.rooms(count), scratch, :prices(prices.map(_ => 0.0))).memberships
  calls = CloseCalls { movers: scratch.movers, homes, destinations: scratch.destinations, prices }
  for point, group in decide(costs, limits, Partition.new(homes, count).sizes, calls) {
    expect group == expected[point] or points.weights[point] == 0.0
  }
}

test "it shares a crowd by the rule for ties, and mends a wrong pair, without giving up" {
  points = Points.new(List.filled(200, [0.0]) + [[1.0], [9.0]])
  costs = Distances {
    points,
    centers: Vectors.filled_by(3, 1, (group, _) => points.vectors.at([0, 0, 201][group])[0]),
  }

  homes = List.filled_by(200, point => point % 2) + [2, 1]
  rooms = List.filled(3, Limits { min_size: 1, max_size: 101 }.room())
  expect polished(costs, rooms, Choices.all(homes, 3), [0.0; 3])?.memberships
    == List.filled(101, 0) + List.filled(100, 1) + [2]
}
