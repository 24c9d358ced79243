// One run of k-means, which alternates between assigning the points and moving the centers.
//
// A round is first tried with estimates of the centers. If that's certain to give what the exact
// centers would, it stands. Otherwise it's undone, and the round is done exactly.

import ./assignment { Snapshot }
import ./fit { Fit, within_limits }
import ./layout { Layout }
import ./limits { Limits }
import ./market { Market }
import ./nearest { Tracker }
import ./partition { Partition }
import ./points { Points }
import ./tally { Cost, Tally }
import ./vectors { Estimate, Vectors }

pub data Outcome { snapshot: Snapshot, cost: Cost, has_settled: Bool }

pub fn refine(
  points: Points,
  layout: Layout,
  start: Vectors,
  limits: Limits,
  max_rounds: Int,
) -> Outcome {
  var attempt = Attempt {
    points,
    layout,
    limits,
    market: Market.new(limits),
    tracker: Tracker.new(layout, start.size, start.dimensions),
  }

  // There's nothing to improve on yet, so a tie between nearest centers does no harm.
  attempt.tracker.follow(points.vectors, layout, Estimate.exact(start))
  if not limits.allow_sizes(attempt.tracker.assignment.sizes)
      and not attempt.assign_quickly(Estimate.exact(start)) {
    attempt.adopt(within_limits(points, start, limits, attempt.nearest(start)))
  }

  var tally = Tally.new(points, layout, attempt.tracker.assignment, start), has_settled = false

  // Rounding in the means can send the points around a cycle that gains nothing. Renewing this at
  // rounds 1, 2, 4, 8 and so on finds a cycle of any length.
  var checkpoint = attempt.tracker.assignment.snapshot()
  for round in 0..max_rounds {
    attempt.tracker.begin_round()
    if not (tally.means() is some(estimate) and attempt.assign_quickly(estimate)) {
      attempt.tracker.undo_round()
      fit = Fit.around_means(points, attempt.partition())
      tally = Tally.new(points, layout, attempt.tracker.assignment, fit.centers)
      if not attempt.assign_quickly(Estimate.exact(fit.centers)) {
        attempt.adopt(attempt.exact_round(fit))
      }
    }

    if not attempt.tracker.assignment.has_changed()
        or attempt.tracker.assignment.matches(checkpoint) {
      attempt.tracker.undo_round()
      has_settled = true
      break
    }

    if (round & (round - 1)) == 0 { checkpoint = attempt.tracker.assignment.snapshot() }
    tally.update(points, layout, attempt.tracker.assignment)
  }

  Outcome { snapshot: attempt.tracker.assignment.snapshot(), cost: tally.cost(), has_settled }
}

type Attempt {
  points: read Points,
  layout: read Layout,
  limits: Limits,
  market: Market,
  tracker: Tracker,
}

// Returns true if it found an assignment that's clearly cheaper than any other within the limits.
fn Attempt.assign_quickly(edit self, estimate: Estimate) -> Bool {
  @market.assign(@points, @layout, estimate, edit @tracker)
}

// Returns the partition that comes after the fit's, which is the same one if it has settled.
fn Attempt.exact_round(edit self, fit: Fit) -> Partition {
  nearest = @nearest(fit.centers)
  next = within_limits(@points, fit.centers, @limits, nearest)
  if fit.is_improved_by(next, @points) {
    next
  } else {
    fit.with_strays_moved(@points, @limits, nearest)
  }
}

fn Attempt.nearest(edit self, centers: Vectors) -> List<Int> {
  @tracker.follow(@points.vectors, @layout, Estimate.exact(centers))
  @tracker.assignment.memberships(@layout)
}

fn Attempt.partition(self) -> Partition {
  Partition.new(@tracker.assignment.memberships(@layout), @tracker.assignment.sizes.size)
}

fn Attempt.adopt(edit self, partition: Partition) {
  for point, group in partition.memberships { @tracker.place(@layout.positions[point], u32(group)) }
}
