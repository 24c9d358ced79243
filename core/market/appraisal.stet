// Finds the groups' prices from scratch, for when the last round's are of no use.
//
// The flow moves one point at a time, and from poor prices it may have to move nearly all of them.
// The prices that suit a sample leave only a few in each group, however lopsided the points are. A
// sample starts from the prices of a thinner one. Poor prices only cost time.

import ../lanes/pack { row_size, rows_of }
import ../limits { Limits }
import ../nearest/assignment { Assignment }
import ../nearest/layout { Layout }
import ../points { Points }
import ../vectors { Vectors, unrolled }
import ./exchange { Exchange }
import ./flow { Flow }
import ./forecast { favorite, price_rows }

// Each sample has this many times the points of the one before.
const thinning = 4

// Each group counts this many points that aren't there, so that it may have none of a sample. If
// the sample missed an outlier, filling that group would give it a vast price for no reason.
const phantom = 1

pub fn appraise(points: Points, layout: Layout, centers: Vectors, limits: Limits) -> List<F64> {
  positions = List<Size>.filled_by(points.size(), position => position)
  appraise_some(points, layout, positions, List.filled(centers.size, 0), centers, limits)
}

// The prices at which the weightless points share the seats that the others leave, if each
// weighs 1.
pub fn appraise_weightless(
  points: Points,
  layout: Layout,
  assignment: Assignment,
  centers: Vectors,
  limits: Limits,
) -> List<F64> {
  positions = layout.fillers.filter(position => points.weights[layout.order[position]] == 0.0)

  // So few are soon seated from any prices.
  if positions.size <= thinning * centers.size { return List.filled(centers.size, 0.0) }

  var taken = copy assignment.sizes
  for position in positions { taken[assignment.group_at(position)] -= 1 }
  appraise_some(points.unweighted(), layout, positions, taken, centers, limits)
}

// Only the points at these positions may move, and the others have `taken` this many seats.
fn appraise_some(
  points: Points,
  layout: Layout,
  positions: [Size],
  taken: [Int],
  centers: Vectors,
  limits: Limits,
) -> List<F64> {
  var step = 1, prices = List.filled(centers.size, 0.0)
  while positions.size / (step * thinning) >= 2 * centers.size { step *= thinning }
  while step >= 1 {
    // Neighbors are together in the layout, so this takes a fair share of each neighborhood.
    sample = List.filled_by(positions.size.ceil_div(step), at => positions[at * step])
    sizes = taken.map(size => phantom + size / step)
    shares = Limits {
      min_size: phantom + limits.min_size / step,
      max_size: phantom + min(limits.max_size, points.size()).ceil_div(step),
    }

    prices = prices_for(points, layout, sample, sizes, centers, shares, prices)
    step /= thinning
  }

  prices
}

// Runs the flow on just the points at these positions, starting from the given prices. If rounding
// has left a sample unable to meet its limits, the flow's prices so far will do.
simd fn prices_for(
  points: Points,
  layout: Layout,
  positions: [Size],
  take sizes: List<Int>,
  centers: Vectors,
  limits: Limits,
  prices: [F64],
) -> List<F64> {
  (columns, rows) = (rows_of(centers, centers.size.ceil_div(row_size)), price_rows(prices))
  var exchange = Exchange.new(points, centers)
  exchange.reserve(positions.size)
  unrolled(centers.dimensions, dimensions => {
    layout.visit(
      points,
      dimensions,
      positions,
      position => position,
      (_, point) => {
        vector = points.vectors.sized(point, dimensions)
        group = favorite(vector, points.weights[point], columns, rows)
        sizes[group] += 1
        exchange.enroll(point, group, dimensions)
      },
    )
  })

  exchange.gather_offers()
  var flow = Flow.new(exchange, limits, sizes, prices)
  _ = flow.solve(F64.infinity(), centers.dimensions)
  flow.group_prices()
}
