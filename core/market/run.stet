// One run of the flow over the movable points, and the checks that say whether its answer is exact.
//
// The numbers here keep the answers right. A larger one only costs time, but a smaller one could
// let rounding decide a seat.

import ../limits { Limits }
import ../nearest/layout { Layout }
import ../nearest/nearest { Tracker }
import ../nearest/rivals { Pricing }
import ../points { Points }
import ../vectors { Estimate, Vectors, unrolled }
import ./exchange { Exchange }
import ./fillers { level_highest }
import ./flow { Flow }
import ./verdict { Verdict }

pub data Run {
  // The points that took part, and the reach and the excess that it began with.
  positions: List<Size>,
  reach: F64,
  first_excess: Int,

  // The flow as it ended, and the groups' new prices.
  flow: Flow,
  is_solved: Bool,
  prices: List<F64>,
  tolerance: F64,
}

// The tracker has to have just followed these centers, at these prices.
pub fn Run.new(
  points: Points,
  layout: Layout,
  estimate: Estimate,
  limits: Limits,
  tracker: Tracker,
  pricing: Pricing,
) -> Run {
  from points, estimate

  positions = tracker.movable + layout.fillers
  exchange = enroll(points, layout, estimate.centers, tracker, positions)
  var flow = Flow.new(exchange, limits, tracker.assignment.sizes, pricing.prices)
  first_excess = flow.excess()
  is_solved = flow.solve(pricing.reach, points.vectors.dimensions)

  all_groups = List<Size>.filled_by(estimate.centers.size, group => group)
  tolerance = tolerance_for(estimate, all_groups, edit flow)
  var prices = flow.group_prices()
  if not layout.fillers.is_empty() { level_highest(edit prices, tolerance) }
  Run { positions, reach: pricing.reach, first_excess, flow, is_solved, prices, tolerance }
}

// Whether it met the limits, at prices that can't tempt any point that was left out.
pub fn Run.stands(self) -> Bool { @is_solved and @flow.swing() + @tolerance < @reach }

pub fn Run.apply_moves(self, edit tracker: Tracker) {
  claim tracker.assignment.continues(old tracker.assignment)

  for member in @flow.exchange.members {
    if not member.has_moved { continue }
    for position in @positions[member.first..member.first + member.count] {
      tracker.place(position, u32(member.group))
    }
  }
}

// For a run that stands. A distant group's costs round far more coarsely than the rest. That only
// matters to the cycles that go through it, so if none does, they get a finer tolerance.
pub fn Run.verdict(edit self, points: Points, estimate: Estimate) -> Verdict {
  groups = @flow.close_groups(@tolerance, points.vectors.dimensions)
  if groups.is_empty() { return :sure }
  finer = min(tolerance_for(estimate, groups, edit @flow), @tolerance)
  calls =
    @flow.close_calls(finer, @prices, points.weights, points.vectors.dimensions) else return :sure
  :close(calls)
}

simd fn enroll(
  points: Points,
  layout: Layout,
  centers: Vectors,
  tracker: Tracker,
  positions: [Size],
) -> Exchange {
  from points, centers

  var exchange = Exchange.new(points, centers)
  exchange.reserve(positions.size)
  unrolled(centers.dimensions, dimensions => {
    layout.visit(
      points,
      dimensions,
      positions,
      position => position,
      (position, point) => {
        exchange.enroll(point, tracker.assignment.group_at(position), dimensions)
      },
    )
  })

  exchange.gather_offers()
  exchange
}

// More than the error in the cost of any cycle of cheap steps among these groups. That comes from
// the centers, from rounding the costs, and from prices that aren't quite right.
fn tolerance_for(estimate: Estimate, groups: [Size], edit flow: Flow) -> F64 {
  var misplaced = 0.0, weight = 0.0, cost = 0.0
  for group in groups {
    misplaced = max(misplaced, estimate.error_at(group))
    weight = max(weight, flow.exchange.heaviest[group])
    cost = max(cost, flow.exchange.costliest[group])
  }

  // A cheap step ends where the point costs at most the difference between two prices more.
  cost += 2.0 * flow.greatest_price(groups)

  // A center that's off by e changes a cost by up to 2 e √(weight × cost) + weight × e². A step has
  // two costs, and this allows for each at least twice over.
  from_centers = 8.0 * misplaced * ((weight * cost).sqrt() + 16.0 * weight * misplaced)

  // A cost is rounded about once for each axis, and a few more times as it's weighed and priced.
  from_rounding =
    F64.epsilon() * F64(estimate.centers.dimensions + 8) * cost + flow.shortfall(groups)

  // A cycle has at most a step for each group and one for the pool, and this allows for twice as
  // many. The last term covers costs that underflow.
  F64(2 * groups.size + 2) * (from_centers + from_rounding) + 1e-290
}
