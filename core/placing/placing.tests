// Centers 0 and 10, with sizes 2 and 1.
fn line(max_size: Int = 3) -> Summary {
  Summary.new([[0.0], [10.0]], [2, 1], [1.0], [1.0], max_size)
}

fn on_line(summary: Summary, xs: [F64], weights: [F64]? = none) -> Placement {
  ones = xs.map(_ => 1.0)
  place(summary, xs.map(x => [x]), weights else ones)
}

test "a batch takes the free seats at the least cost" {
  even = on_line(line(), [4.0, 1.0, 9.0])
  expect even.memberships == [1, 0, 1] and even.distances == [6.0, 1.0, 1.0]
  expect even.summary == Summary.new([[0.0], [10.0]], [3, 3], [1.0], [1.0], 3)

  uneven = on_line(line(), [4.0, 1.0, 9.0], [10.0, 1.0, 1.0])
  expect uneven.memberships == [0, 1, 1] and uneven.distances == [4.0, 9.0, 1.0]
  expect on_line(uneven.summary, [5.0]) fails :too_few_seats(0)

  expect on_line(line(each(4, Int.max_value())), [4.0, 1.0, 9.0]).memberships == [0, 0, 1]
}

test "ties and weightless newcomers follow the rules for dividing" {
  expect on_line(line(), [5.0]).memberships == [0]
  expect on_line(line(), [2.0, 2.0]).memberships == [0, 1]
  expect on_line(line(), [2.0, 2.0], [0.0, 1.0]).memberships == [1, 0]
  expect on_line(line(), [3.0, 2.0], [0.0, 0.0]).memberships == [1, 0]
}

test "an empty batch leaves the summary as it was" {
  summary = line(each(2, 3))
  expect on_line(summary, []) == Placement { memberships: [], distances: [], summary }
}

test "a batch is refused whole, with the free seats or the newcomer at fault" {
  expect on_line(line(), [4.0, 1.0, 9.0, 5.0]) fails :too_few_seats(3)
  expect place(line(), [[4.0], [1.0, 2.0]], [1.0, 1.0]) fails :wrong_axis_count(1)
  expect place(line(), [[], []], [1.0, 1.0]) fails :wrong_axis_count(0)
  expect on_line(line(), [4.0, 1.0], [1.0]) fails :wrong_weight_count

  bad = each(F64.nan(), F64.infinity(), -F64.infinity())
  expect on_line(line(), [4.0, bad]) fails :not_finite(1)
  expect on_line(line(), [4.0, 1.0], [1.0, each(bad, -1.0)]) fails :bad_weight(1)
}

test "a tie goes to the lower group, whatever the spreads" {
  (x, y) = (F64(each(1..12)), F64(each(1..12)))
  halfway = Summary.new([[x], [x + 2.0 * y]], [1, 1], [each(3.0, 0.7)], [1.0], 9)
  expect on_line(halfway, [x + y]).memberships == [0]

  // Each center is one spread away, along another axis.
  corner = Summary.new([[x, 0.0], [0.0, 49.0 * y]], [1, 1], [x, 49.0 * y], [1.0, 1.0], 9)
  expect place(corner, [[0.0, 0.0]], [1.0]).memberships == [0]
}

test "a distant newcomer still gets the center on its side" {
  far = each(1e20, 1e200)
  expect on_line(line(), [far]).memberships == [1] and on_line(line(), [far]).distances == [far]
  expect on_line(line(), [far, 9.0, 8.0]).memberships == [1, 1, 0]

  level = Summary.new([[0.0, 5.0], [10.0, 5.0]], [1, 1], [1.0, 1.0], [1.0, 1.0], 9)
  expect place(level, [[6.0, far]], [1.0]).memberships == [1]
}

test "no unit is too large or too small for placing" {
  unit = F64(1).ldexp(each(-1070, -600, 600, 1019))
  (spread, importance) = each((1.0, 1.0), (unit, 1.0), (unit, unit))
  summary = Summary.new([[0.0], [10.0 * unit]], [2, 1], [spread], [importance], 3)
  placed = on_line(summary, [4.0 * unit, unit, 9.0 * unit], [unit, unit, unit])
  expect placed.memberships == [1, 0, 1]
  expect placed.distances == [6.0, 1.0, 1.0].map(x => x * unit / spread * importance)
}

test "numbers that are too extreme to measure are refused" {
  expect on_line(line(), [4.0, 1e300]) fails :too_extreme
  expect on_line(line(), [1e-300]).distances == [1e-300]

  narrow = Summary.new([[0.0]], [1], [1e-300], [1.0], 3)
  expect on_line(narrow, [1e10]) fails :too_extreme

  // Weights only matter once the seats have to be shared.
  expect on_line(line(), [1.0, 9.0], [1e300, 1e-300]).memberships == [0, 1]
  expect on_line(line(), [9.0, 1.0, 4.0], [1e300, 1e-300, 1e-299]) fails :too_extreme
  expect on_line(line(), [9.0, 1.0, 4.0], [1.0, 5e-324, 1e-322]).memberships == [1, 1, 0]
  expect on_line(line(), [1e240, 1.0, 4.0], [1.0, 1e-300, 1e-299]) fails :too_extreme
}

test "the largest sizes and limits don't overflow" {
  most = Int.max_value()
  summary = Summary.new([[0.0], [10.0], [20.0]], [most - 1, 1, 1], [1.0], [1.0], most)
  expect on_line(summary, List.filled_by(100, at => F64(at) / 50.0)).summary.sizes == [most, 100, 1]
}
