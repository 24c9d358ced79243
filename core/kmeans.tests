// A generator with few bits set gives some zeros at first. A zero makes a draw too close to call,
// or has `below` draw again, and then the next attempt doesn't start where it was foreseen to.
test "attempts made at once take up the random numbers as they would one by one" {
  points = Points.new([[1.0], [1.0], [1.0]])
  plan = Plan { limits: Limits { min_size: 1, max_size: 3 }, attempts: 3, max_rounds: 10, seed: 0 }
  search = Search { points, layout: Layout.new(points.vectors, points.weights), plan }
  var surprises = 0
  for bits in 1..16 {
    words = [0, 1, 2, 3].map(word => u64((bits >> word) & 1))
    var rng = Rng.from_stand_in((words[0], words[1], words[2], words[3])) else panic("a bit is set")
    var contests: List<Contest> = [Contest { count: 2, rng }]
    foreseen = foreseen_starts(contests, 2)[1].1
    search.add_attempts(edit contests, plan.attempts)

    for made, outcome in contests[0].outcomes {
      entry = search.attempt(2, rng)
      expect outcome.snapshot.memberships(search.layout)
        == entry.outcome.snapshot.memberships(search.layout)
      rng = entry.after
      surprises += Int(made == 0 and rng.stand_in() != foreseen.stand_in())
    }

    expect contests[0].rng.stand_in() == rng.stand_in()
  }

  expect surprises > 0
}
