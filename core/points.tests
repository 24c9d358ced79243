import ./vectors { squared_distance }

test "malformed vectors are refused, and the first one is named" {
  expect Points.new([]) fails :no_points
  expect Points.new([[1.0], [2.0], [3.0, 4.0], []]) fails :wrong_length(2)

  bad = each(F64.nan(), F64.infinity(), -F64.infinity())
  expect Points.new([[1.0, 2.0], [3.0, bad]]) fails :not_finite(1)
}

test "malformed weights are refused" {
  expect Points.weighted([[1.0], [2.0]], [1.0]) fails :wrong_weight_count
  expect Points.weighted([[1.0], [2.0]], [0.0, 0.0]) fails :no_weight

  bad = each(-1.0, F64.nan(), F64.infinity())
  expect Points.weighted([[1.0], [2.0]], [1.0, bad]) fails :bad_weight(1)
}

test "scaling loses nothing, and keeps distances finite and above 0" {
  x = each(5e-324, 1e-200, 0.1, 1e200, F64.max_value())
  points = Points.weighted([[x], [-x]], [x, x])
  expect points.unscaled(points.vectors.at(1)) == [-x]

  cost = points.weights[0] * squared_distance(points.vectors.at(0), points.vectors.at(1))
  expect cost.is_finite() and cost > 0.0
}

test "a coordinate is refused only if it would hide the distances between others" {
  expect Points.new([[1.0], [F64.max_value()], [2.0]]) fails :too_large(1)
  expect Points.new([[0.0], [F64.max_value()], [1e60]]) succeeds
  expect Points.new([[5e-324], [1e120]]) succeeds
}

test "scaling by a product gives what ldexp does, even where it underflows" (
  bits: u64,
  exponent: i16,
) {
  x = F64.from_bits(bits % F64.infinity().bits())
  shift = each(Int(exponent) % 1100, -1040 - x.frexp().1 + Int(exponent) % 40)
  var values = [x]
  scale_by(edit values, shift)
  expect values[0] == x.ldexp(shift)
}
