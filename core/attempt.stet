// One run of k-means, which alternates between assigning the points and moving the centers.
//
// A round is first tried with estimates of the centers. If that's certain to give what the exact
// centers would, it stands. Otherwise it's undone, and the round is done with the exact centers.
// If the numbers are whole, those cost no more than estimates, and are used from then on.
//
// While every group has some weight, the weightless points don't move any center. So they may sit
// anywhere within the limits until the attempt ends.

import ./fit { fills }
import ./limits { Limits }
import ./market/appraisal { appraise_weightless }
import ./market/market { Market }
import ./market/verdict { Verdict }
import ./means { group_means }
import ./nearest/assignment { Snapshot, order_keeps_sizes }
import ./nearest/layout { Layout }
import ./nearest/nearest { Tracker }
import ./partition { Partition }
import ./points { Points }
import ./solver/choices { Choices }
import ./solver/costs { Distances }
import ./solver/solver { cheapest }
import ./sums/tally { Cost, Tally }
import ./sums/whole_sums { WholeSums }
import ./vectors { Estimate, Vectors }

pub data Outcome { snapshot: Snapshot, cost: Cost, has_settled: Bool }

// It shares these points among `count` groups, within the limits.
pub spec fn Outcome.is_valid(self, points: Points, count: Int, limits: Limits) -> Bool {
  @snapshot.groups.size == points.size()
    and @snapshot.sizes.size == count
    and limits.allow_sizes(@snapshot.sizes)
}

// If the points have been assigned to the starting centers already, `first` has that assignment,
// and `start` may be any spot near each group.
pub fn refine(
  points: Points,
  layout: Layout,
  start: Vectors,
  limits: Limits,
  max_rounds: Int,
  first: Partition? = none,
) -> Outcome {
  proved require layout.order.size == points.size()
  proved require if first is some(given) { fills(given, points, start.size, limits) }

  claim result.is_valid(points, start.size, limits)

  var attempt = Attempt {
    points,
    layout,
    limits,
    market: Market.new(limits),
    tracker: Tracker.new(layout, start.size, start.dimensions),
  }

  if first is some(given) {
    attempt.adopt(given)
  } else {
    // A tie between nearest centers goes to the first, as ties.stet would have it.
    attempt.tracker.follow(points.vectors, layout, Estimate.exact(start))
    if not limits.allow_sizes(attempt.tracker.assignment.sizes) or attempt.needs_seating() {
      attempt.assign_exactly(start)
    }
  }

  var tally = Tally.new(points, layout, attempt.tracker.assignment, start)
  var whole: WholeSums? = none
  var has_settled = false, is_seated = false

  // Rounding in the means can send the points around a cycle that gains nothing. Renewing this at
  // rounds 1, 2, 4, 8 and so on finds a cycle of any length.
  var checkpoint = attempt.tracker.assignment.snapshot()
  for round in 0..max_rounds {
    // Every round starts and ends with each point in one group, and each group within the limits.
    invariant attempt.is_for(points, start.size, limits) and attempt.keeps_limits()

    attempt.tracker.begin_round()
    var exact = whole?.means(points, start.size)
    if exact is none and not attempt.assign_by_estimate(tally) {
      attempt.tracker.undo_round()
      partition = attempt.tracker.assignment.partition(layout)
      means = group_means(points, partition)
      if not attempt.is_tied {
        tally = Tally.around_means(points, layout, attempt.tracker.assignment, means)
      }

      if whole is none { whole = WholeSums.new(points, partition) }
      exact = means
    }

    if exact is some(centers) and attempt.last_centers != centers {
      attempt.assign_exactly(centers)
    }

    if not attempt.has_changed() {
      (has_settled, is_seated) = (true, attempt.is_seated)
      break
    }

    if attempt.matches(checkpoint) {
      attempt.tracker.undo_round()
      has_settled = true
      break
    }

    if (round & (round - 1)) == 0 { checkpoint = attempt.tracker.assignment.snapshot() }
    tally.update(points, layout, attempt.tracker.assignment)
    if edit whole is some(sums) { sums.update(points, layout, attempt.tracker.assignment) }
  }

  if not is_seated and attempt.has_weightless_points() and not attempt.has_weightless_group() {
    attempt.seat_weightless(group_means(points, attempt.tracker.assignment.partition(layout)))
  }

  Outcome { snapshot: attempt.tracker.assignment.snapshot(), cost: tally.cost(), has_settled }
}

type Attempt {
  points: read Points,
  layout: read Layout,
  limits: Limits,
  market: Market,
  tracker: Tracker,

  // Whether this round is known to have given the weightless points their best seats.
  is_seated: Bool = false,

  // Whether the last exact centers left ties or close calls. Those tend to last, and defeat any
  // estimate.
  is_tied: Bool = false,

  // The centers of the last round, if it used the exact ones.
  last_centers: Vectors? = none,
}

spec fn Attempt.is_for(self, points: Points, count: Int, limits: Limits) -> Bool {
  identical(@points, points)
    and @limits == limits
    and @market.limits == limits
    and @layout.order.size == points.size()
    and @tracker.assignment.groups.size == points.size()
    and @tracker.assignment.sizes.size == count
}

spec fn Attempt.keeps_limits(self) -> Bool { @limits.allow_sizes(@tracker.assignment.sizes) }

fn Attempt.assign_quickly(edit self, estimate: Estimate) -> Verdict {
  verdict = @market.assign(@points, @layout, estimate, edit @tracker)
  @is_seated = verdict is :sure and not @tracker.is_priced() and @layout.strays.is_empty()
  verdict
}

// Returns true if it found what the exact centers would give.
fn Attempt.assign_by_estimate(edit self, tally: Tally) -> Bool {
  if @is_tied { return false }
  estimate = tally.means() else return false
  if not @market.can_use(estimate) { return false }
  if @assign_quickly(estimate) is not :sure or @needs_seating() { return false }
  @last_centers = none
  true
}

// The exact solver gets whatever the market can't decide.
fn Attempt.assign_exactly(edit self, centers: Vectors) {
  proved require @is_for(@points, centers.size, @limits)

  claim @is_for(old @points, centers.size, old @limits) and @keeps_limits()
  claim @tracker.assignment.continues(old @tracker.assignment)

  @last_centers = centers
  verdict = @assign_quickly(Estimate.exact(centers))
  @is_tied = verdict is :close(_) or @tracker.has_doubts
  costs = Distances { points: @points, centers }
  if not verdict.conclude(costs, @limits, @layout, edit @tracker) {
    choices = Choices.all(@nearest(centers), centers.size)
    @adopt(cheapest(costs, @limits.rooms(centers.size), choices, :nearest))
  }

  if @needs_seating() { @seat_weightless(centers) }
}

fn Attempt.seat_weightless(edit self, centers: Vectors) {
  proved require @is_for(@points, centers.size, @limits)

  claim @is_for(old @points, centers.size, old @limits) and @keeps_limits()
  claim @tracker.assignment.continues(old @tracker.assignment)

  choices = Choices.weightless(@points, @tracker.assignment.partition(@layout))
  prices = appraise_weightless(@points, @layout, @tracker.assignment, centers, @limits)
  costs = Distances { points: @points, centers }
  @adopt(cheapest(costs, @limits.rooms(centers.size), choices, :prices(prices)))
}

// Whether the next centers depend on seats that haven't been worked out.
fn Attempt.needs_seating(self) -> Bool { not @is_seated and @has_weightless_group() }

fn Attempt.has_weight_at(self, position: Size) -> Bool {
  @points.weights[@layout.order[position]] > 0.0
}

fn Attempt.has_weightless_points(self) -> Bool {
  not @layout.fillers.all(position => @has_weight_at(position))
}

fn Attempt.has_weightless_group(self) -> Bool {
  if @layout.fillers.size < @limits.min_size { return false }

  var with_weight = copy @tracker.assignment.sizes
  for position in @layout.fillers {
    with_weight[@tracker.assignment.group_at(position)] -= Int(not @has_weight_at(position))
  }

  with_weight.has(0)
}

// These two leave out the weightless points, unless a group has no others.
fn Attempt.has_changed(self) -> Bool {
  @tracker.assignment.has_changed(position => @has_weight_at(position))
    or (@has_weightless_group() and @tracker.assignment.has_changed(_ => true))
}

fn Attempt.matches(self, snapshot: Snapshot) -> Bool {
  @tracker.assignment.matches(snapshot, position => @has_weight_at(position))
    and (not @has_weightless_group() or @tracker.assignment.matches(snapshot, _ => true))
}

fn Attempt.nearest(edit self, centers: Vectors) -> List<Int> {
  @tracker.follow(@points.vectors, @layout, Estimate.exact(centers))
  @tracker.assignment.memberships(@layout)
}

fn Attempt.adopt(edit self, partition: Partition) {
  proved require @tracker.assignment.groups.size == @layout.order.size
  proved require partition.memberships.size == @layout.order.size
  proved require partition.sizes.size == @tracker.assignment.sizes.size

  claim @tracker.assignment.continues(old @tracker.assignment)
  claim @tracker.assignment.sizes == partition.sizes

  for point, group in partition.memberships {
    // No two points share a position, so none that has been placed is moved again.
    invariant every earlier in 0..point {
      @tracker.assignment.groups[@layout.positions[earlier]] == partition.memberships[earlier]
    }

    @tracker.place(@layout.positions[point], u32(group))
  }

  proof order_keeps_sizes(partition.memberships, @tracker.assignment.groups, @layout)
}
