// Makes several attempts at k-means, and keeps the one whose points are closest to their centers.

import random { Rng }
import ./attempt { Outcome, refine }
import ./fit { Fit }
import ./layout { Layout }
import ./limits { Limits }
import ./partition { Partition }
import ./points { Points }
import ./seeding { starting_centers }

pub fn best_fit(
  points: Points,
  count: Size,
  limits: Limits,
  attempts: Int,
  max_rounds: Int,
  edit rng: Rng,
) -> Fit {
  require limits.allow_count(count, points.size())

  claim result.is_valid(points, count, limits)

  layout = Layout.new(points.vectors, points.weights)
  outcomes = List.filled_by(attempts, _ => {
    refine(points, layout, starting_centers(points, layout, count, edit rng), limits, max_rounds)
  })

  closest(points, layout, count, limits, outcomes)
}

// A tie goes to the first. Only outcomes whose costs could be the least are worked out exactly.
fn closest(
  points: Points,
  layout: Layout,
  count: Size,
  limits: Limits,
  outcomes: [Outcome],
) -> Fit {
  claim result.is_valid(points, count, limits)

  bar = outcomes.map(outcome => outcome.cost.high).min() else panic("there's at least one attempt")
  first =
    outcomes.find_where(outcome => outcome.cost.low <= bar) else panic("one of them set the bar")
  var best = fit_of(points, layout, count, limits, outcomes[first]), leader = first
  for at in first + 1..outcomes.size {
    outcome = outcomes[at]
    if outcome.cost.low > bar or outcome.snapshot.has_same_groups(outcomes[leader].snapshot) {
      continue
    }

    fit = fit_of(points, layout, count, limits, outcome)
    if fit.is_closer_than(best, points) { (best, leader) = (fit, at) }
  }

  best
}

fn fit_of(points: Points, layout: Layout, count: Size, limits: Limits, outcome: Outcome) -> Fit {
  claim result.is_valid(points, count, limits)

  partition = Partition.new(outcome.snapshot.memberships(layout), count)
  if partition.memberships.size != points.size() or not limits.allow_sizes(partition.sizes) {
    panic("every round shares all the points within the limits")
  }

  Fit { ..Fit.around_means(points, partition), has_settled: outcome.has_settled }
}
