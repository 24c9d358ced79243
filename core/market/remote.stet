// An outlier drags its center far from the other points. If the limits make some of them join it,
// that group is remote: its price dwarfs the others', and so does any change in it. So is a full
// group that distant points would all rather be in, though its price is far below the rest.

import ../lanes/leaf { greater, lesser }
import ../nearest/assignment { Assignment }
import ../nearest/layout { Layout }
import ../nearest/rivals { Pricing, are_usable }
import ../points { Points }
import ../vectors { Vectors, squared_distance }

// These two only tune the speed, since a remote group is still scored, with an error of its own.
// Its price has to be this many reaches from the usual one. Any nearer, and rounding it to single
// precision is lost in the reach.
const remote_reaches = 1e3

// The reach narrows as the groups settle, so this keeps ordinary prices from then counting too.
const remote_costs = 30.0

// Lists the groups whose prices are so extreme that rounding them would blur the others. The group
// with the median price is never among them, and the tracker relies on that.
pub fn remote_groups(points: Points, layout: Layout, pricing: Pricing) -> List<Size> {
  usual = median(pricing.prices)
  var remote = List<Size>()
  for group, price in pricing.prices {
    apart = (price - usual).abs()
    if apart > remote_reaches * pricing.reach
        and apart > remote_costs * typical_cost(points, layout) {
      remote.push(group)
    }
  }

  remote
}

// The remote groups whose centers are far from their own points, judging by one of those. The least
// move of such a center is a vast change in their costs. The others are just in a distant town.
pub fn hollow_groups(
  points: Points,
  layout: Layout,
  centers: Vectors,
  assignment: Assignment,
  remote: [Size],
) -> List<Size> {
  remote.filter(group => {
    for position in 0..points.size() by 1 + assignment.sizes[group] / 16 {
      if assignment.group_at(position) != group { continue }
      gap = squared_distance(points.vectors.at(layout.order[position]), centers.at(group))
      return gap * layout.mean_weight() > typical_cost(points, layout)
    }

    true
  })
}

// What an ordinary point would cost at another, judging by a sample.
fn typical_cost(points: Points, layout: Layout) -> F64 {
  gaps = List.filled_by(15, at => {
    (a, b) = (points.size() * at / 30, points.size() * (at + 15) / 30)
    squared_distance(points.vectors.at(a), points.vectors.at(b))
  })

  median(gaps) * layout.mean_weight()
}

fn median(values: [F64]) -> F64 { values.sorted()[(values.size - 1) / 2] }

// Only the differences between prices matter to a point, so this puts the ordinary ones near 0.
pub fn centered(layout: Layout, pricing: Pricing) -> Pricing {
  usual = median(pricing.prices)
  prices = pricing.prices.map(price => price - usual)
  if are_usable(prices, layout.scale) { Pricing { ..pricing, prices } } else { pricing }
}

// When a hollow group's center moves, its old price would win it every point or none. This gives
// each remote group with a high price the least at which it keeps its members.
pub fn reprice_remote(
  points: Points,
  layout: Layout,
  centers: Vectors,
  assignment: Assignment,
  edit pricing: Pricing,
) {
  usual = median(pricing.prices)
  dear = pricing.remote.filter(group => pricing.prices[group] > usual)
  if dear.is_empty() { return }

  var members = List<(Size, Size)>()
  for position, point in layout.order {
    group = Int(assignment.group_at(position))
    if dear.has(group) { members.push((point, group)) }
  }

  unpriced = copy dear.first_where(group => pricing.prices[group] == 0.0)
  for group in dear { pricing.prices[group] = usual }

  // Raising one price can tempt the members of another.
  for _ in dear {
    before = copy pricing.prices
    for (point, group) in members {
      (vector, weight) = (points.vectors.at(point), points.weights[point])
      var best = F64.infinity()
      for other, price in pricing.prices {
        best = lesser(best, weight * squared_distance(vector, centers.at(other)) - price)
      }

      needed = weight * squared_distance(vector, centers.at(group)) - best
      pricing.prices[group] = greater(pricing.prices[group], needed)
    }

    if pricing.prices == before { break }
  }

  // A group between the limits has to keep a price of 0, so the others take up its change. And if
  // every group is full, their prices needn't stay far below 0.
  highest = pricing.prices.max() else panic("there's a group")
  change = if unpriced is some(group) { pricing.prices[group] } else { lesser(highest, 0.0) }
  for edit price in pricing.prices { price -= change }
}
