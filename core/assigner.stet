// Assigns the points to centers, round after round of one attempt. The market goes first, and the
// exact solver gets whatever it can't decide.
//
// While every group has some weight, the weightless points don't move any center. So they may sit
// anywhere within the limits until the attempt ends.

import ./limits { Limits }
import ./market/appraisal { appraise_weightless }
import ./market/market { Market }
import ./market/verdict { Verdict, place_close_calls }
import ./means { group_means }
import ./nearest/assignment { Snapshot, order_keeps_sizes }
import ./nearest/layout { Layout }
import ./nearest/nearest { Tracker }
import ./partition { Partition }
import ./points { Points }
import ./solver/choices { Choices }
import ./solver/costs { Distances }
import ./solver/solver { cheapest }
import ./vectors { Estimate, Vectors }

// How a round's assignment was reached.
pub data Round {
  // The centers that it used, unless they were only estimates.
  exact_centers: Vectors? = none,

  // Whether those left ties or close calls, which tend to last, and defeat any estimate.
  is_tied: Bool = false,

  // Whether the weightless points are known to have their best seats.
  is_seated: Bool = false,
}

pub type Assigner {
  pub readonly points: read Points,
  pub readonly layout: read Layout,
  pub readonly limits: Limits,
  market: Market,
  pub readonly tracker: Tracker,
}

pub fn Assigner.new(points: Points, layout: Layout, limits: Limits, count: Size) -> Assigner {
  from points, layout

  proved require layout.order.size == points.size()

  claim result.is_for(points, count, limits)

  tracker = Tracker.new(layout, count, points.vectors.dimensions)
  Assigner { points, layout, limits, market: Market.new(limits), tracker }
}

pub spec fn Assigner.is_for(self, points: Points, count: Int, limits: Limits) -> Bool {
  identical(@points, points)
    and @limits == limits
    and @market.limits == limits
    and @layout.order.size == points.size()
    and @tracker.assignment.groups.size == points.size()
    and @tracker.assignment.sizes.size == count
}

pub fn Assigner.count(self) -> Size { @tracker.assignment.sizes.size }

// Each point is in one group, and each group is within the limits.
pub spec fn Assigner.is_valid(self) -> Bool {
  @is_for(@points, @count(), @limits) and @limits.allow_sizes(@tracker.assignment.sizes)
}

pub spec fn Assigner.has_same_job(self, earlier: Assigner) -> Bool {
  @is_for(earlier.points, earlier.count(), earlier.limits)
}

pub fn Assigner.begin_round(edit self) { @tracker.begin_round() }

pub fn Assigner.undo_round(edit self) {
  claim @tracker.assignment.continues(old @tracker.assignment)
  claim every position, group in @tracker.assignment.round_start {
    @tracker.assignment.groups[position] == group
  }

  @tracker.undo_round()
}

// The first assignment, which needs no market if the nearest centers will do.
pub fn Assigner.assign_first(edit self, centers: Vectors) -> Round {
  proved require @is_for(@points, centers.size, @limits)

  claim @is_valid() and @has_same_job(old self)

  // A tie between nearest centers goes to the first, as ties.stet would have it.
  @tracker.follow(@points.vectors, @layout, Estimate.exact(centers))
  if @limits.allow_sizes(@tracker.assignment.sizes) and not @has_weightless_group() {
    return Round {}
  }

  @assign_exactly(centers)
}

// Returns none unless it's certain to have found what the exact centers would give. The round then
// has to be undone.
pub fn Assigner.assign_by_estimate(edit self, estimate: Estimate) -> Round? {
  claim @tracker.assignment.continues(old @tracker.assignment)
  claim @market.limits == old @market.limits
  claim if result is not none { @market.limits.allow_sizes(@tracker.assignment.sizes) }

  if not @market.can_use(estimate) { return none }
  verdict = @market.assign(@points, @layout, estimate, edit @tracker)
  round = Round { is_seated: @are_all_nearest(verdict) }
  if verdict is :sure and not @needs_seating(round) { round } else { none }
}

pub fn Assigner.assign_exactly(edit self, centers: Vectors) -> Round {
  proved require @is_for(@points, centers.size, @limits)

  claim @is_valid() and @has_same_job(old self)
  claim @tracker.assignment.continues(old @tracker.assignment)

  verdict = @market.assign(@points, @layout, Estimate.exact(centers), edit @tracker)
  round = Round {
    exact_centers: centers,
    is_tied: verdict is :close(_) or @tracker.has_doubts,
    is_seated: @are_all_nearest(verdict),
  }

  is_decided = match verdict {
    :sure => true
    :close(calls) => {
      movers = @points.subset(calls.movers)
      place_close_calls(
        calls,
        Distances { points: movers, centers },
        @limits,
        @layout,
        edit @tracker,
      )
    }
    :unknown => false
  }

  if not is_decided {
    costs = Distances { points: @points, centers }
    choices = Choices.all(@nearest(centers), centers.size)
    @adopt(cheapest(costs, @limits.rooms(centers.size), choices, :nearest))
  }

  if @needs_seating(round) { @seat_weightless(centers) }
  round
}

// Gives the weightless points their best seats as an attempt ends, if that can't move a center.
pub fn Assigner.finish_seating(edit self) {
  proved require @is_valid()

  claim @is_valid() and @has_same_job(old self)

  if not @has_weightless_points() or @has_weightless_group() { return }
  @seat_weightless(group_means(@points, @tracker.assignment.partition(@layout)))
}

fn Assigner.seat_weightless(edit self, centers: Vectors) {
  proved require @is_for(@points, centers.size, @limits)

  claim @is_valid() and @has_same_job(old self)
  claim @tracker.assignment.continues(old @tracker.assignment)

  choices = Choices.weightless(@points, @tracker.assignment.partition(@layout))
  prices = appraise_weightless(@points, @layout, @tracker.assignment, centers, @limits)
  costs = Distances { points: @points, centers }
  @adopt(cheapest(costs, @limits.rooms(centers.size), choices, :prices(prices)))
}

// Whether the market has just put every point at its nearest center, weightless or not.
fn Assigner.are_all_nearest(self, verdict: Verdict) -> Bool {
  verdict is :sure and not @tracker.is_priced() and @layout.strays.is_empty()
}

// Whether the next centers depend on seats that haven't been worked out.
fn Assigner.needs_seating(self, round: Round) -> Bool {
  not round.is_seated and @has_weightless_group()
}

fn Assigner.has_weight_at(self, position: Size) -> Bool {
  @points.weights[@layout.order[position]] > 0.0
}

fn Assigner.has_weightless_points(self) -> Bool {
  not @layout.fillers.all(position => @has_weight_at(position))
}

fn Assigner.has_weightless_group(self) -> Bool {
  if @layout.fillers.size < @limits.min_size { return false }

  var with_weight = copy @tracker.assignment.sizes
  for position in @layout.fillers {
    with_weight[@tracker.assignment.group_at(position)] -= Int(not @has_weight_at(position))
  }

  with_weight.has(0)
}

// These two leave out the weightless points, unless a group has no others.
pub fn Assigner.has_changed(self) -> Bool {
  @tracker.assignment.has_changed(position => @has_weight_at(position))
    or (@has_weightless_group() and @tracker.assignment.has_changed(_ => true))
}

pub fn Assigner.matches(self, snapshot: Snapshot) -> Bool {
  @tracker.assignment.matches(snapshot, position => @has_weight_at(position))
    and (not @has_weightless_group() or @tracker.assignment.matches(snapshot, _ => true))
}

fn Assigner.nearest(edit self, centers: Vectors) -> List<Int> {
  @tracker.follow(@points.vectors, @layout, Estimate.exact(centers))
  @tracker.assignment.memberships(@layout)
}

pub fn Assigner.adopt(edit self, partition: Partition) {
  proved require @tracker.assignment.groups.size == @layout.order.size
  proved require partition.memberships.size == @layout.order.size
  proved require partition.sizes.size == @tracker.assignment.sizes.size

  claim @tracker.assignment.continues(old @tracker.assignment)
  claim @tracker.assignment.sizes == partition.sizes

  for point, group in partition.memberships {
    // No two points share a position, so none that has been placed is moved again.
    invariant every earlier in 0..point {
      @tracker.assignment.groups[@layout.positions[earlier]] == partition.memberships[earlier]
    }

    @tracker.place(@layout.positions[point], u32(group))
  }

  proof order_keeps_sizes(partition.memberships, @tracker.assignment.groups, @layout)
}
