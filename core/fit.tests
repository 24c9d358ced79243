import ./limits { Room }
import ./samples { centers_at }

test "a point whose costs underflow still gets the closest group that has room" {
  vectors = [0.0, 8.0, 9.0, 20.0, 21.0, 22.0, 1e200].map(x => List.filled(1, x))
  points = Points.weighted(vectors, [1.0, 1e-300, 1.0, 1.0, 1.0, 1.0, 1.0])
  centers = centers_at(points, [0, 2, 3, 4, 6])
  expect points.weights[1] * squared_distance(points.vectors.at(1), centers.at(0)) == 0.0

  rooms = List.filled(5, Room { min_size: 1, max_size: 2 })
  stray = Partition.new([0, 0, 1, 2, 3, 3, 4], 5)
  expect balanced(Distances { points, centers }, rooms, Choices.all(stray), stray).memberships
    == [0, 1, 1, 2, 3, 3, 4]
}

test "a weightless point moves to a closer group that has room, even beside a vast outlier" {
  points = Points.weighted([[0.0], [1.0], [9.0], [1e200]], [1.0, 0.0, 1.0, 1.0])
  fit = Fit.around_means(points, Partition.new([0, 1, 1, 2], 3))
  limits = Limits { min_size: 1, max_size: 2 }
  choices = Choices.weightless(points, fit.partition)
  expect within_choices(points, fit.centers, limits, choices).memberships == [0, 0, 1, 2]
}
