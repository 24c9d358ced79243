import random
import ../rounding { Fuzzy, exactly }
import ../samples { any_magnitude }

test "a route's bounds cover the worst that rounding can do" (seed: Int) {
  var rng = random.new(seed)
  [total, edge, price] = List.filled_by(3, _ => rng.normal() * any_magnitude(edit rng, -3.0, 3.0))
    else panic("there are three")
  arrival = Arrival.new(0, total, Pair { rounded: edge }, price)

  cost = as_rounded(total).plus(exactly(edge).double()).double().minus(as_rounded(price)).double()
  expect arrival.low <= cost.low() and cost.high() <= arrival.high
}

fn as_rounded(value: F64) -> Fuzzy { Fuzzy { value, error: 4.0 * F64.epsilon() * value.abs() } }

test "routes are told apart by less than their costs' rounding" {
  var ledger = Ledger.new([0.0, 0.0, 0.0])
  ledger.begin_search(0)
  expect ledger.shorten(0, 1, Pair.sum(1e40, 2.0)) and ledger.shorten(0, 2, Pair.sum(1e40, 3.0))
  expect ledger.compare(1, 2) == -1 and ledger.compare(2, 1) == 1

  ledger.finish(1)
  expect not ledger.shorten(1, 2, Pair.sum(1.0, 0.0))
  expect ledger.shorten(1, 2, Pair.sum(1.0, -1e-40))
}
