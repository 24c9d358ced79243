// Keeps groups within their size limits by giving each a price, which lasts from round to round.
//
// Each point goes where its cost less the group's price is lowest. When the centers move, the
// prices only have to swing a little to meet the limits again, and only points that are within that
// reach of another group can move. The flow works on those alone. If the centers have jumped, the
// prices are found afresh.
//
// The numbers that keep its answers right are in run.stet, and those that only tune its speed are
// in tuning.stet. Giving up is always safe, since the exact solver then does the round.

import ../limits { Limits }
import ../nearest/layout { Layout }
import ../nearest/nearest { Tracker }
import ../nearest/rivals { Pricing, are_usable }
import ../points { Points }
import ../vectors { Estimate }
import ./appraisal { appraise }
import ./fillers { place_fillers }
import ./flow { excess_of }
import ./forecast { forecast }
import ./remote { centered, hollow_groups, remote_groups, reprice_remote }
import ./run { Run }
import ./tuning { ReachTuner, first_reach, least_reach, most_misses }
import ./verdict { Verdict }

pub type Market {
  pub readonly limits: Limits,
  pricing: Pricing? = none,

  // The groups that were hollow in the last round, and where their centers were.
  hollow: List<(Size, List<F64>)> = [],

  // No prices can split the points at one spot, so this much excess is to be expected.
  crowd: Size = 0,
}

pub fn Market.new(limits: Limits) -> Market { Market { limits } }

// The error in an estimate of a hollow group's center would blur every price.
pub fn Market.can_use(self, estimate: Estimate) -> Bool {
  @hollow.all(((group, _)) => estimate.error_at(group) == 0.0)
}

pub fn Market.assign(
  edit self,
  points: Points,
  layout: Layout,
  estimate: Estimate,
  edit tracker: Tracker,
) -> Verdict {
  claim tracker.assignment.continues(old tracker.assignment)
  claim if result is :sure { @limits.allow_sizes(tracker.assignment.sizes) }
  claim @limits == old @limits

  hollow = replace(edit @hollow, [])
  if not layout.can_score(estimate.centers.coordinates()) { return :unknown }

  // There are no prices until the nearest centers break a limit.
  var pricing = @pricing.take() else {
    tracker.follow(points.vectors, layout, estimate)
    if @limits.allow_sizes(tracker.assignment.sizes) {
      // The tracker breaks a tie between exact centers as ties.stet would.
      return if tracker.has_doubts and estimate.error > 0.0 { :unknown } else { :sure }
    }

    reach = first_reach(points, layout, estimate.centers)
    if reach < least_reach { return :unknown }
    Pricing { prices: List.filled(estimate.centers.size, 0.0), reach }
  }

  if hollow.any(((group, center)) => center != estimate.centers.at(group)) {
    reprice_remote(points, layout, estimate.centers, tracker.assignment, edit pricing)
    if not are_usable(pricing.prices, layout.scale) { return :unknown }
  }

  // Bring the prices near enough for the flow to finish the job.
  @haggle(points, layout, estimate, edit tracker, edit pricing)
  excess = excess_of(@limits, tracker.assignment.sizes, pricing.prices)
  if excess > tuning.most_for_flow(points, pricing.prices.size, @crowd) {
    pricing.prices = appraise(points, layout, estimate.centers, @limits)
    if not are_usable(pricing.prices, layout.scale) { return :unknown }
    pricing.remote = remote_groups(points, layout, pricing)
    @follow(points, layout, estimate, pricing, edit tracker)
  }

  verdict = @settle(points, layout, estimate, edit tracker, edit pricing)

  // Keep the prices for the next round, if they're of any use.
  pricing.remote = remote_groups(points, layout, pricing)
  if are_usable(pricing.prices, layout.scale) and pricing.prices.any(price => price != 0.0) {
    groups = hollow_groups(points, layout, estimate.centers, tracker.assignment, pricing.remote)
    @hollow = groups.map(group => (group, copy estimate.centers.at(group)))
    @pricing = pricing
  }

  verdict
}

fn Market.follow(
  self,
  points: Points,
  layout: Layout,
  estimate: Estimate,
  pricing: Pricing,
  edit tracker: Tracker,
) {
  claim tracker.assignment.continues(old tracker.assignment)

  if pricing.remote.is_empty() {
    tracker.follow_at_prices(points, layout, estimate, pricing)
  } else {
    tracker.follow_at_prices(points, layout, estimate, centered(layout, pricing))
  }

  place_fillers(layout, @limits, pricing.prices, edit tracker)
}

// Runs the flow, with a wider reach each time that it falls short, and leaves the prices and the
// reach for the next round.
fn Market.settle(
  edit self,
  points: Points,
  layout: Layout,
  estimate: Estimate,
  edit tracker: Tracker,
  edit pricing: Pricing,
) -> Verdict {
  claim tracker.assignment.continues(old tracker.assignment)
  claim if result is :sure { @limits.allow_sizes(tracker.assignment.sizes) }
  claim @limits == old @limits

  var tuner = ReachTuner.new(pricing.reach)
  loop {
    var run = Run.new(points, layout, estimate, @limits, tracker, pricing)
    pricing.prices = run.prices
    if run.stands() {
      run.apply_moves(edit tracker)
      @crowd = tuning.next_crowd(@crowd, run)
      pricing.reach = tuner.for_next_round(points, tracker.movable.size, run)

      // The flow isn't proved. If it ever broke a limit, the round would go to the exact solver,
      // which is.
      if not @limits.allow_sizes(tracker.assignment.sizes) { return :unknown }
      return run.verdict(points, estimate)
    }

    if not are_usable(pricing.prices, layout.scale) { return :unknown }
    pricing.reach = tuner.widened(points, run)
    @follow(points, layout, estimate, pricing, edit tracker)
  }
}

// Tries forecast prices for as long as that's quicker than the flow, and backs off from any that
// makes things worse. It leaves the tracker at the prices that it settles on.
fn Market.haggle(
  self,
  points: Points,
  layout: Layout,
  estimate: Estimate,
  edit tracker: Tracker,
  edit pricing: Pricing,
) {
  claim tracker.assignment.continues(old tracker.assignment)

  count = pricing.prices.size
  few_enough = tuning.least_for_forecast(points, count, @crowd)
  @follow(points, layout, estimate, pricing, edit tracker)
  var excess = excess_of(@limits, tracker.assignment.sizes, pricing.prices), misses = 0
  while few_enough < excess < tuning.most_for_forecast(points) and misses < most_misses {
    guess = forecast(points, layout, estimate.centers, tracker, pricing, @limits)
    if not are_usable(guess, layout.scale) { return }
    before = replace(edit pricing.prices, guess)
    pricing.reach *= tuning.reach_factor(points, count, tracker.movable.size)
    loop {
      @follow(points, layout, estimate, pricing, edit tracker)
      left = excess_of(@limits, tracker.assignment.sizes, pricing.prices)
      if tuning.is_miss(excess, left) { misses += 1 }
      if left < excess or misses > most_misses {
        excess = left
        break
      }

      share = tuning.share_after_miss(misses)
      for group, edit price in pricing.prices {
        price = before[group] + share * (price - before[group])
      }
    }
  }
}
