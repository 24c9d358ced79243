// One run of k-means, which alternates between assigning the points and moving the centers.

import ./assigner { Assigner, Round }
import ./fit { fills }
import ./limits { Limits }
import ./means { group_means }
import ./nearest/assignment { Snapshot, order_keeps_sizes }
import ./nearest/layout { Layout }
import ./partition { Partition }
import ./points { Points }
import ./sums/sums { Sums }
import ./sums/tally { Cost }
import ./vectors { Vectors }

pub data Outcome { snapshot: Snapshot, cost: Cost, has_settled: Bool }

// It shares these points among `count` groups, within the limits.
pub spec fn Outcome.is_valid(self, points: Points, count: Int, limits: Limits) -> Bool {
  @snapshot.groups.size == points.size()
    and @snapshot.sizes.size == count
    and limits.allow_sizes(@snapshot.sizes)
}

pub fn Outcome.partition(self, layout: Layout) -> Partition {
  proved require @snapshot.groups.size == layout.order.size

  claim result.memberships.size == layout.order.size and result.sizes == @snapshot.sizes

  memberships = @snapshot.memberships(layout)
  proof order_keeps_sizes(memberships, @snapshot.groups, layout)
  Partition.new(memberships, @snapshot.sizes.size)
}

// An attempt begins with centers to assign the points to, or with groups that are assigned already.
pub type Outset = centers(Vectors) | groups(Partition)

pub fn Outset.count(self) -> Size {
  match self {
    :centers(centers) => centers.size
    :groups(partition) => partition.sizes.size
  }
}

spec fn Outset.suits(self, points: Points, limits: Limits) -> Bool {
  if self is :groups(partition) { fills(partition, points, @count(), limits) }
}

// Runs rounds until the groups settle.
pub fn refine(
  points: Points,
  layout: Layout,
  outset: Outset,
  limits: Limits,
  max_rounds: Int,
) -> Outcome {
  proved require layout.order.size == points.size() and outset.suits(points, limits)

  claim result.is_valid(points, outset.count(), limits)

  var assigner = Assigner.new(points, layout, limits, outset.count())
  var (last, sums) = outset.begin(edit assigner)

  // Rounding in the means can send the points around a cycle that gains nothing. Renewing this at
  // rounds 1, 2, 4, 8 and so on finds a cycle of any length.
  var checkpoint = assigner.tracker.assignment.snapshot(), has_settled = false
  for round in 0..max_rounds {
    // Every round starts and ends with each point in one group, and each group within the limits.
    invariant assigner.is_valid() and assigner.is_for(points, outset.count(), limits)

    assigner.begin_round()
    last = reassign(edit assigner, edit sums, last)
    if not assigner.has_changed() {
      if not last.is_seated { assigner.finish_seating() }
      return outcome_of(assigner, sums, has_settled: true)
    }

    if assigner.matches(checkpoint) {
      assigner.undo_round()
      has_settled = true
      break
    }

    if (round & (round - 1)) == 0 { checkpoint = assigner.tracker.assignment.snapshot() }
    sums.update(points, layout, assigner.tracker.assignment)
  }

  // These groups came from earlier centers than their own means, so their seats are out of date.
  assigner.finish_seating()
  outcome_of(assigner, sums, has_settled)
}

// Makes the first assignment, and sums it.
fn Outset.begin(self, edit assigner: Assigner) -> (Round, Sums) {
  proved require assigner.is_for(assigner.points, @count(), assigner.limits)
  proved require @suits(assigner.points, assigner.limits)

  claim assigner.is_valid() and assigner.has_same_job(old assigner)

  (round, origins) = match self {
    :centers(centers) => (assigner.assign_first(centers), copy centers)
    :groups(partition) => {
      assigner.adopt(partition)
      (Round {}, group_means(assigner.points, partition))
    }
  }

  (round, Sums.new(assigner.points, assigner.layout, assigner.tracker.assignment, origins))
}

// Assigns the points to their groups' means, by the quickest of three ways that gives the exact
// answer.
fn reassign(edit assigner: Assigner, edit sums: Sums, take last: Round) -> Round {
  proved require assigner.is_valid()
  proved require assigner.tracker.assignment.round_start == assigner.tracker.assignment.groups

  claim assigner.is_valid() and assigner.has_same_job(old assigner)
  claim assigner.tracker.assignment.continues(old assigner.tracker.assignment)

  // The sums may have the exact means at hand.
  if sums.exact_means(assigner.points, assigner.count()) is some(means) {
    return assign_to(means, edit assigner, last)
  }

  // Estimates usually leave no doubt.
  if not last.is_tied and sums.estimate() is some(estimate) {
    if assigner.assign_by_estimate(estimate) is some(round) { return round }
    assigner.undo_round()
  }

  // Otherwise the means take a pass over all the points.
  means = sums.recount(assigner.points, assigner.tracker.assignment.partition(assigner.layout))
  if not last.is_tied {
    sums.sharpen(assigner.points, assigner.layout, assigner.tracker.assignment, means)
  }

  assign_to(means, edit assigner, last)
}

// If the last round used just these centers, its assignment stands.
inline fn assign_to(centers: Vectors, edit assigner: Assigner, take last: Round) -> Round {
  if last.exact_centers == centers { last } else { assigner.assign_exactly(centers) }
}

fn outcome_of(assigner: Assigner, sums: Sums, has_settled: Bool) -> Outcome {
  Outcome { snapshot: assigner.tracker.assignment.snapshot(), cost: sums.cost(), has_settled }
}
