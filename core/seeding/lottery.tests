import random { Rng }
import ../rounding { Fuzzy, exactly, last_where }
import ../samples { any_magnitude }

test "a draw is the one that the library makes, as the odds go down" (seed: Int) {
  var rng = random.new(seed)
  var odds =
    List.filled_by(rng.between(1, 3 * run_size), _ => [0.0, 1.0, 1e15][rng.below(3)] * rng.float())
  var lottery = Lottery.new(odds.size, item => odds[item])
  for _ in 0..5 {
    var twin = copy rng
    if lottery.draw(edit rng, item => odds[item]) is some(item) {
      expect twin.weighted(odds) == item
    }

    expect rng.next() == twin.next()

    for item, edit each_odds in odds {
      lowered = min(each_odds, [0.0, 1.0][rng.below(2)] * rng.float())
      lottery.lower(item, each_odds - lowered)
      each_odds = lowered
    }

    lottery.recount()
  }
}

test "a ticket on the line between two items is too close to call" {
  var rng = random.new(1), twin = random.new(1)
  ticket = twin.float()
  odds = [ticket, 1.0 - ticket]
  expect Lottery.new(2, item => odds[item]).draw(edit rng, item => odds[item]) is none
}

fn fuzzy_sum(terms: [Fuzzy]) -> Fuzzy {
  var sum = exactly(0.0)
  for term in terms { sum = sum.plus(term).double() }
  sum
}

// Sums round worst if they're large from the start.
fn top_heavy_odds(edit rng: Rng) -> List<F64> {
  rest = any_magnitude(edit rng, -18.0, -4.0)
  [1.0] + List.filled([1, run_size, 8 * run_size][rng.below(3)], rest)
}

test "the error covers the worst that rounding can do to the total, as the odds go down" (
  seed: Int,
) {
  var rng = random.new(seed)
  unit = [1.0, 1.0, 1e-320][rng.below(3)]
  var odds = top_heavy_odds(edit rng).map(each => each * unit)
  var lottery = Lottery.new(odds.size, item => odds[item])
  var runs = odds.chunks(run_size).map(run => fuzzy_sum(run.map(exactly)))
  for _ in 0..rng.between(1, 6) {
    expect fuzzy_sum(runs).error + fuzzy_sum(odds.map(exactly)).error <= lottery.error()

    // The caller rounds the odds, and the amount that it lowers them by.
    kept = [1.0, 1e-3][rng.below(2)]
    for item, edit each in reverse odds {
      amount = exactly(each).double().minus(exactly(each * kept).double()).double().double()
      lottery.lower(item, amount.value)
      runs[item / run_size] = runs[item / run_size].minus(amount).double()
      each *= kept
    }

    lottery.recount()
  }
}

test "a ticket that's only just clear of a line is clear of it however the library rounds" (
  seed: Int,
) {
  var rng = random.new(seed)
  first = top_heavy_odds(edit rng)
  ticket = random.new(seed).float()

  // The line after the first items is where the ticket falls if the last item's odds are `tie`.
  tie = first.sum() * (1.0 / ticket - 1.0)
  odds = first + [
    last_where(2.0 * tie, tie, last => {
      var twin = random.new(seed)
      trial = first + [last]
      Lottery.new(trial.size, item => trial[item]).draw(edit twin, item => trial[item])
        == first.size
    }),
  ]

  plain_lead =
    fuzzy_sum(odds.map(exactly)).scaled(ticket).double().minus(fuzzy_sum(first.map(exactly)))
  expect plain_lead.low() > 0.0
}
