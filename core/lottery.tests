import random

test "a draw is the one that the library makes, as the odds go down" (seed: Int) {
  var rng = random.new(seed)
  var odds =
    List.filled_by(rng.between(1, 3 * run_size), _ => [0.0, 1.0, 1e15][rng.below(3)] * rng.float())
  var lottery = Lottery.new(odds.size, item => odds[item])
  for _ in 0..5 {
    var twin = copy rng
    if lottery.draw(edit rng, item => odds[item]) is some(item) {
      expect twin.weighted(odds) == item
    }

    expect rng.next() == twin.next()

    for item, edit each_odds in odds {
      lowered = min(each_odds, [0.0, 1.0][rng.below(2)] * rng.float())
      lottery.lower(item, each_odds - lowered)
      each_odds = lowered
    }

    lottery.recount()
  }
}

test "a ticket on the line between two items is too close to call" {
  var rng = random.new(1), twin = random.new(1)
  ticket = twin.float()
  odds = [ticket, 1.0 - ticket]
  expect Lottery.new(2, item => odds[item]).draw(edit rng, item => odds[item]) is none
}
