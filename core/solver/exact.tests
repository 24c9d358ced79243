import math { ExactSum }
import random

test "sums and differences lose nothing, however much cancels" (seed: Int) {
  var rng = random.new(seed)
  span = [2, 60, 1000][rng.below(3)]
  terms =
    List.filled_by(5, _ => [1.0, rng.float()][rng.below(2)].ldexp(rng.between(-span, span) - 70))
  var sums = [Exact.zero(), Exact.zero()], expected = ExactSum.new()
  for _ in 0..40 {
    (side, a, b) = (rng.below(2), terms[rng.below(5)], -terms[rng.below(5)])
    sums[side] = sums[side].plus(Pair.sum(a, b))
    expected.add_all(if side == 0 { [a, b] } else { [-a, -b] })

    (difference, value) = (sums[0].minus(sums[1]), expected.value())
    expect sums[0].compare(sums[1]) == Int(value > 0.0) - Int(value < 0.0)
    expect (difference.rounded() - value).abs() <= 3.0 * F64.epsilon() * value.abs()

    var left = copy expected
    for part in difference.parts { left.add(-part) }
    expect left.value() == 0.0
  }
}

expect Pair.sum(1.0, -1e-30).is_below(Pair.sum(1.0, 0.0))
expect not Pair.sum(0.5, 0.5).is_below(Pair.sum(1.0, 0.0))
