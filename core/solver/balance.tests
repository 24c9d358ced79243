import graph
import random
import ../limits { Limits }
import ../points { Points }
import ../samples { centers_among, centers_at, grid_vectors, plain_squared_distance, small_weights }
import ../vectors { Vectors }
import ./costs { Distances }

// The cost of each point in each group, in the caller's units, where it's a whole number.
fn cost_table(points: Points, weights: [F64], centers: Vectors) -> List<List<Int>> {
  List.filled_by(points.size(), point => List.filled_by(centers.size, group => {
    vector = points.unscaled(points.vectors.at(point))
    cost = weights[point] * plain_squared_distance(vector, points.unscaled(centers.at(group)))
    cost.to_int() else panic("the cost is small")
  }))
}

// Solves the same problem with the graph library, as an assignment of points to seats. Each group
// has max_size seats. Dummies fill the spare ones, but can't afford a group's first min_size.
fn least_cost(costs: [List<Int>], count: Size, limits: Limits) -> Int {
  seats = count * limits.max_size
  table = List.filled_by(seats * seats, cell => {
    (row, seat) = (cell / seats, cell % seats)
    if row < costs.size {
      u32(costs[row][seat / limits.max_size])
    } else if seat % limits.max_size < limits.min_size {
      u32(1_000_000_000)
    } else {
      u32(0)
    }
  })

  var total = 0
  for row, seat in graph.min_cost_assignment(seats, seats, table) {
    total += table[row * seats + Int(seat else panic("the table is square"))]
  }

  total
}

fn at_nearest(points: Points, centers: Vectors) -> Partition {
  nearest = List.filled_by(points.size(), point => {
    distances = List.filled_by(centers.size, group => {
      plain_squared_distance(points.vectors.at(point), centers.at(group))
    })

    distances.find_min_by(distance => distance) else panic("there's a center")
  })

  Partition.new(nearest, centers.size)
}

fn balance_all(points: Points, centers: Vectors, rooms: [Room], edit partition: Partition) {
  choices = Choices.all(partition.memberships, centers.size)
  balance(Distances { points, centers }, rooms, choices, rooms.map(_ => 0.0), edit partition)
}

test "no partition within the limits costs less" (seed: Int) {
  var rng = random.new(seed)
  size = rng.between(1, 24)
  count = rng.between(1, min(size, 6))
  min_size = rng.between(1, size / count)
  limits = Limits { min_size, max_size: size.ceil_div(count) + rng.below(4) }
  weights = small_weights(edit rng, size)
  points = Points.weighted(grid_vectors(edit rng, size, 2, rng.between(1, 30)), weights)
  centers = centers_among(edit rng, points, count)

  var partition = at_nearest(points, centers)
  balance_all(points, centers, List.filled(count, limits.room()), edit partition)
  expect partition.sizes.all(each => min_size <= each <= limits.max_size)

  costs = cost_table(points, weights, centers)
  chosen = List.filled_by(size, point => costs[point][partition.memberships[point]])
  expect chosen.sum() == least_cost(costs, count, limits)
}

test "a full group passes a point along a chain, rather than straight to the far group" {
  points = Points.new([[0.0], [1.0], [2.0], [10.0], [12.0], [20.0]])
  centers = centers_at(points, [0, 3, 5])

  var partition = at_nearest(points, centers)
  balance_all(points, centers, List.filled(3, Room { min_size: 1, max_size: 2 }), edit partition)
  expect partition.memberships == [0, 0, 1, 1, 2, 2]
}

test "a huge price doesn't hide a small saving" (seed: Int) {
  var rng = random.new(seed)
  vectors = List.filled_by(8, _ => List.filled(1, rng.float()))
  points = Points.weighted(vectors, List.filled_by(8, point => if point < 4 { 1.0 } else { 1e-30 }))
  centers = centers_among(edit rng, points, 4)
  var partition = at_nearest(points, centers)
  balance_all(points, centers, List.filled(4, Room { min_size: 2, max_size: 2 }), edit partition)

  // On a line, two points of equal weight gain by a trade if their centers are the other way round.
  for a in 4..8 {
    for b in 4..8 {
      if vectors[a][0] >= vectors[b][0] { continue }
      expect centers.at(partition.memberships[a])[0] <= centers.at(partition.memberships[b])[0]
    }
  }
}

test "only the movers move, and only to their destinations" {
  points = Points.new([[0.0], [1.0], [2.0], [10.0], [12.0], [20.0]])
  centers = centers_at(points, [0, 3, 5])

  var partition = at_nearest(points, centers)
  choices = Choices {
    homes: partition.memberships,
    movers: [0, 1, 4],
    destinations: [[0, 2], [1, 2], [2]],
  }

  balance(
    Distances { points, centers },
    List.filled(3, Room { min_size: 1, max_size: 2 }),
    choices,
    [0.0; 3],
    edit partition,
  )
  expect partition.memberships == [0, 2, 0, 1, 1, 2]
}

test "each group keeps its own limits, which may leave it empty" {
  points = Points.new([[0.0], [1.0], [2.0], [10.0], [12.0], [20.0]])
  centers = centers_at(points, [0, 3, 5])

  var partition = at_nearest(points, centers)
  rooms = [2, 0, 5].map(max_size => Room { min_size: 0, max_size })
  balance_all(points, centers, rooms, edit partition)
  expect partition.memberships == [0, 0, 2, 2, 2, 2]
}
