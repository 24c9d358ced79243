// Brings the groups within their size limits, at the least cost in weighted squared distance.
//
// This is a minimum-cost flow, solved by successive shortest paths. Each group has a quota, which
// is always within the limits. The graph has a node for each group, and an edge from one group to
// another moves the point that's cheapest to move. One more node, the pool, holds the points that
// no quota accounts for: an edge into it raises a quota, and an edge out of it lowers one. Each
// path carries one point's worth from a node that has too many to a node that has too few.

import big { Integer }
import ./exits { Exits }
import /core/limits { Limits }
import /core/partition { Partition }
import ./ties { break_ties }
import /core/vectors { Vectors }

const zero = Integer.from_int(0)

// `gaps` has a row for each point, with its squared distance from each center. A point whose weight
// is none stays where it is. The others have to start at their nearest centers.
pub fn balance(gaps: Vectors, limits: Limits, weights: [F64?], edit partition: Partition) {
  require partition.sizes.size == gaps.dimensions, limits.allow_count(gaps.dimensions, gaps.size)

  var quotas = partition.sizes.map(size => size.clamp(limits.min_size, limits.max_size))
  var prices = List.filled(gaps.dimensions + 1, zero)
  var exits = Exits.new(gaps, partition.memberships, weights)
  while partition.sizes != quotas {
    route = cheapest_route(surpluses(partition, quotas), quotas, limits, exits, edit prices)
    path = path_along(route, quotas, limits, exits)
    if path.raised is some(group) { quotas[group] += 1 }
    if path.lowered is some(group) { quotas[group] -= 1 }
    for move in path.moves {
      from = partition.memberships[move.point]
      partition.move(move.point, move.to)
      exits.add(gaps, move.point, move.to)
      exits.drop_departed(from, partition.memberships)
    }
  }

  break_ties(gaps, limits, weights, prices, edit partition)
}

// How many points too many each node has. The pool comes last, and the surpluses add up to 0.
fn surpluses(partition: Partition, quotas: [Int]) -> List<Int> {
  var surplus = List.filled_by(quotas.size, group => partition.sizes[group] - quotas[group])
  surplus.push(-surplus.sum())
  surplus
}

data Move { point: Int, to: Int }

// The points that a path moves, and the groups whose quotas it changes.
data Path { moves: List<Move> = [], raised: Int? = none, lowered: Int? = none }

// A path as the search finds it: its last node, and the node before each one that was reached.
data Route { end: Int, previous: List<Int?> }

// Finds the cheapest route from a node with a surplus to one with a deficit, by Dijkstra's method.
// Every point is in the group where its cost less the group's price is lowest, so no edge costs
// less than 0 once prices are counted. The prices are updated to keep that true after the moves.
fn cheapest_route(
  surplus: [Int],
  quotas: [Int],
  limits: Limits,
  exits: Exits,
  edit prices: [Integer],
) -> Route {
  node_count = quotas.size + 1
  var costs = List.filled(node_count, zero), is_done = List.filled(node_count, false)
  var previous = List<Int?>.filled(node_count, none)
  var node = surplus.find_where(extra => extra > 0) else panic("a deficit implies a surplus")
  while surplus[node] >= 0 {
    is_done[node] = true
    start = costs[node].add(prices[node])
    var next: Int? = none
    for to in 0..node_count {
      if is_done[to] { continue }
      if edge_cost(node, to, quotas, limits, exits) is some(edge) {
        cost = start.add(edge).sub(prices[to])
        if previous[to] is none or cost.compare(costs[to]) < 0 {
          (costs[to], previous[to]) = (cost, node)
        }
      }

      if previous[to] is not none and costs[to].compare(costs[next else to]) <= 0 { next = to }
    }

    node = next else panic("limits that can be met leave a route to a deficit")
  }

  for each, cost in costs {
    if is_done[each] { prices[each] = prices[each].add(cost).sub(costs[node]) }
  }

  Route { end: node, previous }
}

fn path_along(route: Route, quotas: [Int], limits: Limits, exits: Exits) -> Path {
  pool = quotas.size
  var path = Path {}, node = route.end
  while route.previous[node] is some(from) {
    if node == pool {
      path.raised = from
    } else if from == pool {
      path.lowered = node
    } else {
      exit = exits.cheapest(from, node) else panic("a route only follows edges")
      path.moves.push(Move { point: exit.point, to: node })
    }

    node = from
  }

  path
}

// Returns none if there's no such edge.
inline fn edge_cost(from: Int, to: Int, quotas: [Int], limits: Limits, exits: Exits) -> Integer? {
  pool = quotas.size
  if to == pool {
    return if quotas[from] < limits.max_size { zero } else { none }
  }

  if from == pool {
    return if quotas[to] > limits.min_size { zero } else { none }
  }

  exits.cheapest(from, to)?.cost
}
