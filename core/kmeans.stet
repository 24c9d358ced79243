// Makes several attempts at k-means for each count, and keeps the one whose points are closest to
// their centers.

import random { Rng }
import ./attempt { Outcome, refine }
import ./fit { Fit, fills }
import ./limits { Limits }
import ./means { group_means }
import ./nearest/layout { Layout }
import ./partition { Partition }
import ./points { Points }
import ./seeding/seeding { skip_seeding, picked_centers }
import ./threads

pub data Plan { limits: Limits, attempts: Int, max_rounds: Int, seed: u64 }

// How many attempts at a count are made before the worse ones are dropped, to bound their memory.
const wave_size = 32

// Returns a fit for each count. Each has its own stream of random numbers, so its groups don't
// depend on what else is tried.
pub fn best_fits(points: Points, counts: [Int], plan: Plan) -> List<Fit> {
  require counts.all(count => plan.limits.allow_count(count, points.size()))

  claim result.size == counts.size
  claim every at, fit in result { fit.is_valid(points, counts[at], plan.limits) }

  search = Search { points, layout: Layout.new(points.vectors, points.weights), plan }
  var contests = counts.map(count => Contest { count, rng: random.stream(plan.seed, count) })
  for made in 0..plan.attempts by wave_size {
    invariant search.are_valid(contests, counts)

    for edit contest in contests {
      invariant search.are_valid(contests, counts)

      search.drop_worse(edit contest)
    }

    search.add_attempts(edit contests, min(wave_size, plan.attempts - made))
  }

  threads.filled_by(points, counts.size, at => {
    search.fit_of(contests[at].outcomes[search.closest(contests[at])], counts[at])
  })
}

// Makes just one attempt, which goes on from this first assignment.
pub fn fit_from(points: Points, first: Partition, plan: Plan) -> Fit {
  proved require fills(first, points, first.sizes.size, plan.limits)

  claim result.is_valid(points, first.sizes.size, plan.limits)

  layout = Layout.new(points.vectors, points.weights)
  outcome = refine(points, layout, :groups(first), plan.limits, plan.max_rounds)
  partition = outcome.partition(layout)

  // A call with starting centers promises right means or a refusal, so its means are leveled, and a
  // light group's small offsets can't underflow. Plain dividing lets those count as 0.
  centers = group_means(points, partition, leveled: true)
  Fit { partition, centers, has_settled: outcome.has_settled }
}

type Search { points: read Points, layout: Layout, plan: Plan }
  claim @layout.order.size == @points.size()

// The attempts at one count so far, and the generator as they left it.
type Contest { count: Size, rng: Rng, outcomes: List<Outcome> = [] }

// There's a contest for each count, and all its outcomes have that many groups, within the limits.
spec fn Search.are_valid(self, contests: [Contest], counts: [Int]) -> Bool {
  contests.size == counts.size
    and every at, contest in contests { contest.count == counts[at] and @is_valid(contest) }
}

spec fn Search.is_valid(self, contest: Contest) -> Bool {
  every outcome in contest.outcomes { outcome.is_valid(@points, contest.count, @plan.limits) }
}

// One attempt, and the generator before and after it.
type Entry { before: Rng, outcome: Outcome, after: Rng }

// Each attempt takes up the random numbers where the one before left off. That place can nearly
// always be foreseen, so they all run at once, and any that began in the wrong place is run again.
fn Search.add_attempts(self, edit contests: [Contest], attempts: Size) {
  proved require every contest in contests { @is_valid(contest) }

  claim every at, contest in contests {
    contest.count == (old contests)[at].count and @is_valid(contest)
  }

  // The largest counts take longest, so they go first.
  var starts = foreseen_starts(contests, attempts)
  starts.reverse()
  var entries = threads.filled_by(@points, starts.size, at => @attempt(starts[at].0, starts[at].1))
  for at, edit contest in contests {
    invariant entries.size == starts.size - at * attempts

    for made in 0..attempts {
      invariant contest.count == (old contests)[at].count and @is_valid(contest)
      invariant entries.size == starts.size - at * attempts - made

      prove starts[entries.size - 1].0 == contest.count
      var entry = entries.pop() else panic("each attempt has an entry")
      if entry.before.stand_in() != contest.rng.stand_in() {
        entry = @attempt(contest.count, contest.rng)
      }

      contest.rng = entry.after
      contest.outcomes.push(entry.outcome)
    }
  }
}

// Returns the count and the generator that each attempt should start with, contest by contest.
fn foreseen_starts(contests: [Contest], attempts: Size) -> List<(Size, Rng)> {
  claim result.size == contests.size * attempts
  claim every index, start in result { start.0 == contests[index / attempts].count }

  var starts = List<(Size, Rng)>()
  for at, contest in contests {
    var rng = copy contest.rng
    for made in 0..attempts {
      invariant starts.size == at * attempts + made

      starts.push((contest.count, rng))
      skip_seeding(contest.count, edit rng)
    }
  }

  starts
}

fn Search.attempt(self, count: Size, before: Rng) -> Entry {
  claim result.outcome.is_valid(@points, count, @plan.limits)

  var rng = copy before
  centers = picked_centers(@points, @layout, count, edit rng)
  Entry {
    before,
    outcome: refine(@points, @layout, :centers(centers), @plan.limits, @plan.max_rounds),
    after: rng,
  }
}

fn Search.drop_worse(self, edit contest: Contest) {
  proved require @is_valid(contest)

  claim contest.count == old contest.count and @is_valid(contest)

  if contest.outcomes.is_empty() { return }
  best = @closest(contest)
  contest.outcomes.swap(0, best)
  contest.outcomes.truncate(1)
}

// Returns the index of the best outcome, where a tie goes to the first. Only those whose costs
// could be the least are worked out exactly.
fn Search.closest(self, contest: Contest) -> Int {
  proved require @is_valid(contest)

  (count, outcomes) = (contest.count, contest.outcomes[..])
  bar = outcomes.map(outcome => outcome.cost.high).min() else panic("there's at least one attempt")
  var best = outcomes.find_where(outcome => outcome.cost.low <= bar) else panic("one set the bar")
  for at in best + 1..outcomes.size {
    outcome = outcomes[at]
    if outcome.cost.low > bar or outcome.snapshot.has_same_groups(outcomes[best].snapshot) {
      continue
    }

    if @fit_of(outcome, count).is_closer_than(@fit_of(outcomes[best], count), @points) { best = at }
  }

  best
}

fn Search.fit_of(self, outcome: Outcome, count: Size) -> Fit {
  proved require outcome.is_valid(@points, count, @plan.limits)

  claim result.is_valid(@points, count, @plan.limits)

  Fit { ..Fit.around_means(@points, outcome.partition(@layout)), has_settled: outcome.has_settled }
}
