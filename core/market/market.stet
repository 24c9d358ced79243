// Keeps groups within their size limits by giving each a price, which lasts from round to round.
//
// Each point goes where its cost less the group's price is lowest. When the centers move, the
// prices only have to swing a little to meet the limits again, and only points that are within that
// reach of another group can move. The flow works on those alone. If the centers have jumped, the
// prices are found afresh.

import ../limits { Limits }
import ../nearest/layout { Layout }
import ../nearest/nearest { Tracker }
import ../nearest/rivals { Pricing, are_usable }
import ../points { Points }
import ../vectors { Estimate, Vectors, squared_distance, unrolled }
import ./appraisal { appraise }
import ./exchange { Exchange }
import ./fillers { level_highest, place_fillers }
import ./flow { Flow, excess_of }
import ./forecast { forecast }
import ./remote { centered, hollow_groups, remote_groups, reprice_remote }
import ./verdict { Verdict }

pub type Market {
  pub readonly limits: Limits,
  pricing: Pricing? = none,

  // The groups that were hollow in the last round, and where their centers were.
  hollow: List<(Size, List<F64>)> = [],

  // No prices can split the points at one spot, so this much excess is to be expected.
  crowd: Size = 0,
}

pub fn Market.new(limits: Limits) -> Market { Market { limits } }

// The error in an estimate of a hollow group's center would blur every price.
pub fn Market.can_use(self, estimate: Estimate) -> Bool {
  @hollow.all(((group, _)) => estimate.error_at(group) == 0.0)
}

pub fn Market.assign(
  edit self,
  points: Points,
  layout: Layout,
  estimate: Estimate,
  edit tracker: Tracker,
) -> Verdict {
  claim tracker.assignment.continues(old tracker.assignment)
  claim if result is :sure { @limits.allow_sizes(tracker.assignment.sizes) }
  claim @limits == old @limits

  hollow = replace(edit @hollow, [])
  if not layout.can_score(estimate.centers.coordinates()) { return :unknown }
  var pricing = @pricing.take() else {
    tracker.follow(points.vectors, layout, estimate)
    if @limits.allow_sizes(tracker.assignment.sizes) {
      // The tracker breaks a tie between exact centers as ties.stet would.
      return if tracker.has_doubts and estimate.error > 0.0 { :unknown } else { :sure }
    }

    reach = first_reach(points, layout, estimate.centers)
    if reach < 1e-200 { return :unknown }
    Pricing { prices: List.filled(estimate.centers.size, 0.0), reach }
  }

  if hollow.any(((group, center)) => center != estimate.centers.at(group)) {
    reprice_remote(points, layout, estimate.centers, tracker.assignment, edit pricing)
    if not are_usable(pricing.prices, layout.scale) { return :unknown }
  }

  @haggle(points, layout, estimate, edit tracker, edit pricing)
  if excess_of(@limits, tracker.assignment.sizes, pricing.prices)
      > @most_for_flow(points, pricing) {
    pricing.prices = appraise(points, layout, estimate.centers, @limits)
    if not are_usable(pricing.prices, layout.scale) { return :unknown }
    pricing.remote = remote_groups(points, layout, pricing)
    @follow(points, layout, estimate, pricing, edit tracker)
  }

  verdict = @settle(points, layout, estimate, edit tracker, edit pricing)
  pricing.remote = remote_groups(points, layout, pricing)
  if are_usable(pricing.prices, layout.scale) and pricing.prices.any(price => price != 0.0) {
    groups = hollow_groups(points, layout, estimate.centers, tracker.assignment, pricing.remote)
    @hollow = groups.map(group => (group, copy estimate.centers.at(group)))
    @pricing = pricing
  }

  verdict
}

// With more excess than this, it's quicker to find the prices afresh. Each point's worth takes the
// flow longer if there are more groups.
fn Market.most_for_flow(self, points: Points, pricing: Pricing) -> Int {
  count = pricing.prices.size
  @crowd + 20 * count + points.size() / (2 * count + 6)
}

fn Market.follow(
  self,
  points: Points,
  layout: Layout,
  estimate: Estimate,
  pricing: Pricing,
  edit tracker: Tracker,
) {
  claim tracker.assignment.continues(old tracker.assignment)

  if pricing.remote.is_empty() {
    tracker.follow_at_prices(points, layout, estimate, pricing)
  } else {
    tracker.follow_at_prices(points, layout, estimate, centered(layout, pricing))
  }

  place_fillers(layout, @limits, pricing.prices, edit tracker)
}

// Runs the flow, with a wider reach each time that it falls short, and leaves the prices and the
// reach for the next round.
fn Market.settle(
  edit self,
  points: Points,
  layout: Layout,
  estimate: Estimate,
  edit tracker: Tracker,
  edit pricing: Pricing,
) -> Verdict {
  claim tracker.assignment.continues(old tracker.assignment)
  claim if result is :sure { @limits.allow_sizes(tracker.assignment.sizes) }
  claim @limits == old @limits

  // One vast swing, as when a remote group first fills up, mustn't make every point movable later.
  widest_kept = 16.0 * pricing.reach
  all_groups = List<Size>.filled_by(estimate.centers.size, group => group)
  var swing = 0.0, haste = 1.0
  loop {
    var positions = copy tracker.movable
    positions.extend(layout.fillers)
    exchange = enroll(points, layout, estimate.centers, tracker, positions)
    var flow = Flow.new(exchange, @limits, tracker.assignment.sizes, pricing.prices)
    excess = flow.excess()
    is_solved = flow.solve(pricing.reach, points.vectors.dimensions)
    tolerance = tolerance_for(estimate, all_groups, edit flow)
    pricing.prices = flow.group_prices()
    if not layout.fillers.is_empty() { level_highest(edit pricing.prices, tolerance) }
    swing += flow.swing()
    if is_solved and flow.swing() + tolerance < pricing.reach {
      for member in flow.exchange.members {
        if not member.has_moved { continue }
        for position in positions[member.first..member.first + member.count] {
          tracker.place(position, u32(member.group))
        }
      }

      @crowd = max(2 * flow.bulk, @crowd - @crowd / 64)
      kept = if tracker.movable.size > points.size() / 100 { 0.6 } else { 1.0 }
      pricing.reach =
        min(max(1.5 * swing, kept * (pricing.reach - tolerance)), widest_kept) + tolerance

      // The flow isn't proved. If it ever broke a limit, the round would go to the exact solver,
      // which is.
      if not @limits.allow_sizes(tracker.assignment.sizes) { return :unknown }
      return verdict_on(points, estimate, pricing.prices, tolerance, edit flow)
    }

    if not are_usable(pricing.prices, layout.scale) { return :unknown }

    // The reach grows ever faster, since an outlier can call for one that's vastly wider. Once
    // nearly every point is movable, a wider one costs no more.
    growth = if 4 * flow.excess() > excess { 4.0 } else { 1.25 }
    pricing.reach = max(haste * growth * pricing.reach, 2.0 * tolerance)
    haste *= if 10 * positions.size > 9 * points.size() { 1e3 } else { 2.0 }
    @follow(points, layout, estimate, pricing, edit tracker)
  }
}

// How many forecasts may gain little or nothing, before the rest is left to the flow.
const most_misses = 6

// Tries forecast prices for as long as that's quicker than the flow, and backs off from any that
// makes things worse. It leaves the tracker at the prices that it settles on.
fn Market.haggle(
  self,
  points: Points,
  layout: Layout,
  estimate: Estimate,
  edit tracker: Tracker,
  edit pricing: Pricing,
) {
  claim tracker.assignment.continues(old tracker.assignment)

  count = pricing.prices.size
  few_enough = @crowd + count + points.size() / 400 + 10
  @follow(points, layout, estimate, pricing, edit tracker)
  var excess = excess_of(@limits, tracker.assignment.sizes, pricing.prices), misses = 0

  // Once a third of the points are misplaced, those near a border say nothing of the right prices.
  while few_enough < excess < points.size() / 3 and misses < most_misses {
    guess = forecast(points, layout, estimate.centers, tracker, pricing, @limits)
    if not are_usable(guess, layout.scale) { return }
    before = replace(edit pricing.prices, guess)

    // This many movable points are enough for the next forecast, and for the flow.
    wanted = min(400 + 40 * count, points.size() / 3)
    pricing.reach *= (F64(wanted) / F64(tracker.movable.size + 1)).clamp(0.25, 4.0)
    loop {
      @follow(points, layout, estimate, pricing, edit tracker)
      left = excess_of(@limits, tracker.assignment.sizes, pricing.prices)

      if left > excess - excess / 8 { misses += 1 }
      if left < excess or misses > most_misses {
        excess = left
        break
      }

      share = if misses < most_misses { 0.4 } else { 0.0 }
      for group, edit price in pricing.prices {
        price = before[group] + share * (price - before[group])
      }
    }
  }
}

// A guess, which is widened for as long as it proves too narrow. With few points, a wide one costs
// little.
fn first_reach(points: Points, layout: Layout, centers: Vectors) -> F64 {
  // Groups may share a center, and if they all do, a point has to serve as the measure.
  gaps = List.filled_by(centers.size, other => squared_distance(centers.at(0), centers.at(other)))
  closest =
    gaps.filter(gap => gap > 0.0).min() else squared_distance(centers.at(0), points.vectors.at(0))
  layout.mean_weight() * closest * max(1.0 / 16.0, 100.0 / F64(layout.order.size))
}

simd fn enroll(
  points: Points,
  layout: Layout,
  centers: Vectors,
  tracker: Tracker,
  positions: [Size],
) -> Exchange {
  from points, centers

  var exchange = Exchange.new(points, centers)
  exchange.reserve(positions.size)
  unrolled(centers.dimensions, dimensions => {
    layout.visit(
      points,
      dimensions,
      positions,
      position => position,
      (position, point) => {
        exchange.enroll(point, tracker.assignment.group_at(position), dimensions)
      },
    )
  })

  exchange.gather_offers()
  exchange
}

// A distant group's costs round far more coarsely than the rest. That only matters to the cycles
// that go through it, so if none does, they get a finer tolerance.
fn verdict_on(
  points: Points,
  estimate: Estimate,
  prices: [F64],
  tolerance: F64,
  edit flow: Flow,
) -> Verdict {
  groups = flow.close_groups(tolerance, points.vectors.dimensions)
  if groups.is_empty() { return :sure }
  finer = min(tolerance_for(estimate, groups, edit flow), tolerance)
  calls =
    flow.close_calls(finer, prices, points.weights, points.vectors.dimensions) else return :sure
  :close(calls)
}

// More than the error in the cost of any cycle of cheap steps among these groups. That comes from
// the centers, from rounding the costs, and from prices that aren't quite right.
fn tolerance_for(estimate: Estimate, groups: [Size], edit flow: Flow) -> F64 {
  var misplaced = 0.0, weight = 0.0, cost = 0.0
  for group in groups {
    misplaced = max(misplaced, estimate.error_at(group))
    weight = max(weight, flow.exchange.heaviest[group])
    cost = max(cost, flow.exchange.costliest[group])
  }

  cost += 2.0 * flow.greatest_price(groups)
  from_centers = 8.0 * misplaced * ((weight * cost).sqrt() + 16.0 * weight * misplaced)
  from_rounding =
    F64.epsilon() * F64(estimate.centers.dimensions + 8) * cost + flow.shortfall(groups)
  F64(2 * groups.size + 2) * (from_centers + from_rounding) + 1e-290
}
