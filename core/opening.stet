// The first assignment of the points, to centers that the caller gave.
//
// The points are measured as newcomers are, and not as in later rounds. Such centers are often
// round numbers with a point halfway between two, and stretching the points first would split that
// tie. They may also be far from a point, where their squared distances would round to one number.

import ./fit { fills }
import ./lanes/leaf { greater }
import ./limits { Limits }
import ./market/market { Market }
import ./market/verdict { place_close_calls }
import ./means { least_weights }
import ./measuring/gauge { Gauge }
import ./measuring/measure { Measure, check_apart, stretched }
import ./nearest/layout { Layout }
import ./nearest/nearest { Tracker }
import ./partition { Partition }
import ./points { Points }
import ./problem { Problem }
import ./solver/choices { Choices }
import ./solver/costs { Costs }
import ./solver/solver { Start, cheapest }
import ./vectors { Estimate, Vectors }

pub fn check_centers(centers: [List<F64>], count: Int, points: Points) fails Problem {
  claim succeeds == are_centers(centers, count, points.dimensions())

  if centers.size != count { fail :wrong_center_count }
  for group, center in centers {
    if center.size != points.vectors.dimensions { fail :wrong_center_length(group) }
    if not center.all(x => x.is_finite()) { fail :bad_center(group) }
  }
}

pub spec fn are_centers(centers: [List<F64>], count: Int, dimensions: Int) -> Bool {
  centers.size == count and every center in centers {
    center.size == dimensions and every x in center { x.is_finite() }
  }
}

// The cheapest partition within the limits. The points and the centers are as the caller gave them.
pub fn first_groups(
  points: Points,
  centers: [List<F64>],
  measure: Measure,
  limits: Limits,
) -> Partition fails Problem {
  require limits.allow_count(centers.size, points.size())

  claim if succeeds { fills(result, points, centers.size, limits) } else { fails :too_extreme }

  given = List.filled_by(points.size(), point => points.unscaled(points.vectors.at(point)))
  gauge = Gauge.new(measure.axes(), centers, given, points.lightest())
  check_measurable(points, gauge)

  nearest = Partition.new(gauge.nearest(), centers.size)
  if limits.allow_sizes(nearest.sizes) { return nearest }

  costs = Excesses { gauge, weights: points.weights, nearest: nearest.memberships }
  rooms = limits.rooms(centers.size)

  // Rounding can make an excess over the nearest center negative, so the solver looks at them all.
  unpriced = Start.prices(rooms.map(_ => 0.0))
  partition = by_market(points, costs, limits)
    else cheapest(costs, rooms, Choices.all(nearest.memberships, centers.size), unpriced)

  // The weightless points' seats only matter yet if they're all that a group has.
  if least_weights(points, partition).all(least => least == 0.0) { return partition }
  cheapest(costs, rooms, Choices.weightless(points, partition), unpriced)
}

// The exact solver moves one point at a time, so the market leaves it only the close calls. This
// returns none if the market can't help.
fn by_market(points: Points, costs: Excesses, limits: Limits) -> Partition? {
  proved require costs.gauge.size() == points.size()

  claim if result is some(partition) { fills(partition, points, costs.gauge.count, limits) }

  gauge = costs.gauge
  moved = points.with_vectors_as_given(stretched(gauge.axes, gauge.points()))
  centers = stretched(gauge.axes, gauge.centers())
  estimate = Estimate { centers, error: measuring_error(moved, centers) }

  layout = Layout.new(moved.vectors, moved.weights)
  var market = Market.new(limits), tracker = Tracker.new(layout, centers.size, centers.dimensions)
  match market.assign(moved, layout, estimate, edit tracker) {
    :sure => {}
    :close(calls) => {
      few = gauge.subset(calls.movers)
      weights = calls.movers.map(point => costs.weights[point])
      nearest = calls.movers.map(point => costs.nearest[point])
      movers = Excesses { gauge: few, weights, nearest }
      if not place_close_calls(calls, movers, limits, layout, edit tracker) { return none }
    }
    :unknown => return none
  }

  tracker.assignment.partition(layout)
}

// Stretching rounds the points and the centers, and an excess is rounded too. Together they change
// a gap by less than a center would that was off by this much. A weightless point's gaps don't
// count.
fn measuring_error(points: Points, centers: Vectors) -> F64 {
  var longest = 0.0
  for at in 0..centers.size { longest = greater(longest, length_bound(centers.at(at))) }
  for at, weight in points.weights {
    if weight > 0.0 {
      longest = greater(longest, length_bound(points.vectors.at(at)))
    }
  }

  F64(2 * centers.dimensions + 16) * F64.epsilon() * longest
}

fn length_bound(vector: [F64]) -> F64 { vector.sum(x => x.abs()) }

// The points' places are blurred by about 1e-16 of their distance from a center, which is 1e-4 of
// their width at this many widths. Much farther, and it would take any point as readily as another.
const most_widths = 1e12

// Within this many times a coordinate's own size, the blur is just rounding in its last digits.
const most_multiples = 100.0

// Fails if the first assignment, or the rounds after it, couldn't tell the points apart.
fn check_measurable(points: Points, gauge: Gauge) fails Problem {
  claim if fails { fails :too_extreme }

  if points.has_vanishing_weight { fail :too_extreme }
  (aligned, centers) = (gauge.points(), gauge.centers())
  check_apart(gauge.axes, points.vectors, aligned, points.lightest())

  var width = 0.0, farthest = 0.0
  for at, axis in gauge.axes {
    (low, high) = aligned.range(at)
    width = greater(width, axis.stretched(high - low))
    for group in 0..centers.size {
      x = centers.coordinate(group, at).abs()
      if x > most_multiples * greater(-low, high) {
        farthest = greater(farthest, axis.stretched(x))
      }
    }
  }

  if width > 0.0 and farthest > most_widths * width { fail :too_extreme }
}

// A point's gap in a group is that center's excess over its nearest.
data Excesses { gauge: read Gauge, weights: [F64], nearest: [Int] }

pub Excesses is Costs {
  inline fn weight(self, point: Int) -> F64 { @weights[point] }

  inline fn gap(self, point: Int, group: Int) -> F64 {
    @gauge.excess(point, group, @nearest[point])
  }

  inline fn are_together(self, a: Int, b: Int) -> Bool { @gauge.at(a) == @gauge.at(b) }
}
