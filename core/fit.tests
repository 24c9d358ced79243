test "a point whose costs underflow still moves to a closer group that has room" {
  points = Points.weighted([[0.0], [1.0], [9.0], [1e200]], [1.0, 0.0, 1.0, 1.0])
  fit = Fit.around_means(points, Partition.new([0, 1, 1, 2], 3))
  nearest: List<Int> = [0, 0, 1, 2]
  limits = Limits { min_size: 1, max_size: 2 }
  expect fit.with_strays_moved(points, limits, nearest).memberships == nearest
}
