import ../means { group_means }
import ../points { Points }
import ../samples { centers_at }
import ../vectors { squared_distance }
import ./costs { Distances }

test "a point whose costs underflow still gets the closest group that has room" {
  vectors = [0.0, 8.0, 9.0, 20.0, 21.0, 22.0, 1e200].map(x => List.filled(1, x))
  points = Points.weighted(vectors, [1.0, 1e-300, 1.0, 1.0, 1.0, 1.0, 1.0])
  centers = centers_at(points, [0, 2, 3, 4, 6])
  expect points.weights[1] * squared_distance(points.vectors.at(1), centers.at(0)) == 0.0

  rooms = List.filled(5, Room { min_size: 1, max_size: 2 })
  choices = Choices.all([0, 0, 1, 2, 3, 3, 4], 5)
  expect cheapest(
    Distances { points, centers },
    rooms,
    choices,
    :prices(rooms.map(_ => 0.0)),
  ).memberships == [0, 1, 1, 2, 3, 3, 4]
}

test "a weightless point moves to a closer group that has room, even beside a vast outlier" {
  points = Points.weighted([[0.0], [1.0], [9.0], [1e200]], [1.0, 0.0, 1.0, 1.0])
  partition = Partition.new([0, 1, 1, 2], 3)
  costs = Distances { points, centers: group_means(points, partition) }
  rooms = Limits { min_size: 1, max_size: 2 }.rooms(3)
  choices = Choices.weightless(points, partition)
  expect cheapest(costs, rooms, choices, :prices([0.0, 0.0, 0.0])).memberships == [0, 0, 1, 2]
}
