test "a move keeps the sizes up to date" {
  var partition = Partition.new([0, 2, 0], 3)
  expect partition.sizes == [2, 0, 1]
  partition.move(2, 1)
  expect partition.memberships == [0, 2, 1] and partition.sizes == [1, 1, 1]
}
