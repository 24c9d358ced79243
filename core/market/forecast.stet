// Guesses the prices that would bring the groups within their limits, by a step of Newton's method.
//
// The flow moves one point at a time, while a good guess moves hundreds. A bad one only costs time.

import masks
import math
import ../lanes/leaf { greater, lesser }
import ../lanes/pack { Row, least_in, row_mask, row_size, rows_of }
import ../limits { Limits }
import ../nearest/layout { Layout }
import ../nearest/nearest { Tracker }
import ../nearest/rivals { Pricing }
import ../points { Points }
import ../vectors { Vectors, unrolled }
import ./fillers { unfilled_sizes }

// The tracker has to have just followed these centers, at these prices.
pub fn forecast(
  points: Points,
  layout: Layout,
  centers: Vectors,
  tracker: Tracker,
  pricing: Pricing,
  limits: Limits,
) -> List<F64> {
  rates = crossing_rates(points, layout, centers, tracker, pricing)
  solve(rates, unfilled_sizes(layout, tracker), layout.fillers.size, pricing, limits)
}

// Only the movable points on one side of a border would cross it, which is half of them. Counting
// more than that shortens the step, which would otherwise often overshoot.
const share = F32(0.7)

// For each pair of groups, how many points would cross between them if their prices moved a whole
// reach apart. It judges by a sample of the movable points.
simd fn crossing_rates(
  points: Points,
  layout: Layout,
  centers: Vectors,
  tracker: Tracker,
  pricing: Pricing,
) -> List<F32> {
  count = centers.size
  columns = rows_of(centers, count.ceil_div(row_size))
  prices = price_rows(pricing.prices)
  step = 1 + tracker.movable.size / (400 + 20 * count)
  var rates = List.filled(count * count, F32(0))
  unrolled(centers.dimensions, dimensions => {
    for at in 0..tracker.movable.size by step {
      position = tracker.movable[at]
      (point, own) = (layout.order[position], Int(tracker.assignment.group_at(position)))
      vector = points.vectors.sized(point, dimensions)
      other = favorite(vector, points.weights[point], columns, prices, except: own)
      rates[own * count + other] += share * F32(step)
      rates[other * count + own] += share * F32(step)
    }
  })

  rates
}

// No point would choose a lane that's left over.
pub fn price_rows(prices: [F64]) -> List<Row> {
  var rows = List.filled(prices.size.ceil_div(row_size), [-F64.infinity(); row_size])
  for group, price in prices { rows[group / row_size][group % row_size] = price }
  rows
}

// The group where a point's cost less the price is lowest. `columns` has the centers.
pub inline fn favorite(
  vector: [F64],
  weight: F64,
  columns: [Row],
  prices: [Row],
  except: Int = -1,
) -> Int {
  var lowest = [F64.infinity(); row_size], rows = [0; row_size]
  for row, price in prices {
    var costs = [0.0; row_size]
    for axis, along in columns.chunk(row, vector.size) {
      x = vector[axis]
      for lane in 0..row_size { costs[lane] += (x - along[lane]) * (x - along[lane]) }
    }

    barred = except - row * row_size
    for lane in 0..row_size {
      cost = if lane == barred { F64.infinity() } else { weight * costs[lane] - price[lane] }
      rows[lane] = if cost < lowest[lane] { row } else { rows[lane] }
      lowest[lane] = lesser(cost, lowest[lane])
    }
  }

  best = least_in(lowest)
  lane = masks.first_set_bit(row_mask(each => lowest[each] == best))
  rows[lane] * row_size + lane
}

// Sets each price in turn so that its own group would be within the limits, until all of them are.
// Fillers put a ceiling on the prices, at which they just make up what the groups there lack.
simd fn solve(
  rates: [F32],
  sizes: [Int],
  fillers: Size,
  pricing: Pricing,
  limits: Limits,
) -> List<F64> {
  var prices = pricing.prices.map(price => price / pricing.reach)
  var expected = sizes.map(size => F32(size))

  // The 1 keeps a group that has no movable points from taking a boundless step.
  slopes = rates.chunks(sizes.size).map(row => math.sum(row) + 1.0)
  var ceiling = if fillers == 0 { F64.infinity() } else { highest(prices) }
  for _ in 0..50 {
    var moved = F32(0), lacking = -F64(fillers), capped_slope = 1.0
    for group, slope in slopes {
      unpriced = F64(expected[group]) - F64(slope) * prices[group]
      var price =
        (unpriced.clamp(F64(limits.min_size), F64(limits.max_size)) - unpriced) / F64(slope)
      if price > ceiling {
        lacking += F64(slope) * (price - ceiling)
        capped_slope += F64(slope)
        price = ceiling
      }

      change = F32(price - replace(edit prices[group], price))
      if change == 0.0 { continue }
      for other, rate in rates.chunk(group, expected.size) { expected[other] -= rate * change }
      expected[group] += slope * change
      moved += (slope * change).abs()
    }

    if fillers > 0 {
      before = highest(prices)
      ceiling = greater(before + lacking / capped_slope, 0.0)
      moved += F32(capped_slope * (ceiling - before).abs())
    }

    if moved < 0.1 * F32(sizes.size) { break }
  }

  prices.map(price => price * pricing.reach)
}

// Counts the pool's price of 0 too.
fn highest(prices: [F64]) -> F64 { greater(prices.max() else panic("there's a group"), 0.0) }
