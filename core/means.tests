fn means_of(vectors: [List<F64>], weights: [F64], groups: [Int], count: Size) -> List<List<F64>> {
  points = Points.weighted(vectors, weights)
  means = group_means(points, Partition.new(groups, count))
  List.filled_by(count, group => points.unscaled(means.at(group)))
}

test "a heavier point pulls harder" {
  means = means_of([[0.0, 8.0], [9.0, 9.0], [4.0, 0.0]], [1.0, 5.0, 3.0], [0, 1, 0], 2)
  expect means == [[3.0, 2.0], [9.0, 9.0]]
}

test "a weightless point doesn't pull, unless its whole group is weightless" {
  means = means_of([[1e200], [1.0], [2.0], [5.0]], [0.0, 1.0, 0.0, 0.0], [0, 0, 1, 1], 2)
  expect means == [[1.0], [3.5]]
}

test "the mean of equal points is exactly that point" {
  x = each(0.1, 5e-324, F64.max_value())
  expect means_of([[x], [x], [x]], [0.3, 0.7, 0.1], [0, 0, 0], 1) == [[x]]
}
