// A summary's numbers, for a test to spoil.
data Line {
  centers: List<List<F64>> = [[0.0], [10.0]],
  sizes: List<Int> = [2, 1],
  spreads: List<F64> = [1.0],
  importances: List<F64> = [1.0],
  max_size: Int = 3,
}

fn Line.rebuilt(self) -> Summary {
  Summary.new(@centers, @sizes, @spreads, @importances, @max_size)
}

test "a summary may have full groups, no spread or no axes" {
  expect Line { max_size: 2 }.rebuilt().max_size == 2
  expect Line { spreads: [0.0] }.rebuilt() succeeds
  expect Line { centers: [[], []], spreads: [], importances: [] }.rebuilt() succeeds
}

test "a summary needs groups, and lengths that agree" {
  expect Line { centers: [], sizes: [] }.rebuilt() fails :no_groups
  expect Line { sizes: [2] }.rebuilt() fails :lengths_disagree
  expect Line { centers: [[0.0], [10.0, 1.0]] }.rebuilt() fails :lengths_disagree
  expect Line { spreads: [1.0, 1.0] }.rebuilt() fails :lengths_disagree
  expect Line { importances: [] }.rebuilt() fails :wrong_importance_count
}

test "a summary's bad numbers are refused, and named" {
  bad = each(F64.nan(), F64.infinity(), -F64.infinity())
  expect Line { centers: [[0.0], [bad]] }.rebuilt() fails :bad_center(1)
  expect Line { spreads: [each(bad, -1.0)] }.rebuilt() fails :bad_spread(0)
  expect Line { importances: [each(bad, -1.0)] }.rebuilt() fails :bad_importance(0)
  expect Line { importances: [0.0] }.rebuilt() fails :no_importance
  expect Line { sizes: [2, each(-1, 0, 4)] }.rebuilt() fails :bad_size(1)
  expect Line { max_size: 1 }.rebuilt() fails :bad_size(0)
}
