// Brings the groups within their size limits, at the least cost in weighted squared distance.
//
// This is a minimum-cost flow, solved by successive shortest paths. Each group has a quota, which
// is always within the limits. The graph has a node for each group, and an edge from one group to
// another moves the point that's cheapest to move. One more node, the pool, holds the points that
// no quota accounts for: an edge into it raises a quota, and an edge out of it lowers one. Each
// path carries one point's worth from a node that has too many to a node that has too few.
//
// A point's cost in a group is rounded, but every sum of those costs is exact.

import ../limits { Room, are_within }
import ../partition { Partition }
import ./choices { Choices }
import ./costs { Costs }
import ./exact { Pair }
import ./exits { Exits }
import ./ledger { Ledger }
import ./ties { EvenMove, Ties }

// Each mover has to start in one of its favorite groups at these prices, and there has to be a way
// to meet the limits. It returns the ways in which another assignment could be just as cheap, and
// the new prices.
internal fn balance(
  costs: any Costs,
  rooms: [Room],
  choices: Choices,
  prices: [F64],
  edit partition: Partition,
) -> ignorable (Ties, Ledger) {
  require partition.sizes.size == rooms.size, rooms.all(room => room.min_size <= room.max_size)

  claim are_within(partition.sizes, rooms)
  claim partition.sizes.size == rooms.size
  claim partition.memberships.size == old partition.memberships.size

  var quotas = List.filled_by(rooms.size, group => {
    rooms[group].quota(partition.sizes[group], prices[group])
  })

  var ledger = Ledger.new(prices + [0.0])

  // A path takes at most one point from each group, and the cheapest that's left may be tied.
  path_count = surpluses(partition, quotas).sum(surplus => max(surplus, 0))
  var exits = Exits.new(costs, choices, partition.memberships, path_count + 1)
  while partition.sizes != quotas {
    invariant are_within(quotas, rooms)

    route = cheapest_route(surpluses(partition, quotas), quotas, rooms, exits, edit ledger)
    path = path_along(route, quotas, rooms, exits)
    if path.raised is some(group) { quotas[group] += 1 }
    if path.lowered is some(group) { quotas[group] -= 1 }
    for move in path.moves {
      from = partition.memberships[move.point]
      partition.move(move.point, move.to)
      exits.add(costs, choices, move.point, move.to)
      exits.drop_departed(from, partition.memberships)
    }
  }

  (ties_at(ledger, exits, quotas, rooms), ledger)
}

internal fn ties_at(ledger: Ledger, exits: Exits, sizes: [Int], rooms: [Room]) -> Ties {
  pool = sizes.size
  var ties = Ties { moves: List.filled(pool, []), rooms }
  for from, size in sizes {
    for to in 0..pool {
      exit = exits.cheapest(from, to) else continue
      if ledger.breaks_even(from, to, exit.cost) {
        ties.moves[from].push(EvenMove { to, cost: exit.cost })
      }
    }

    if not ledger.breaks_even(from, pool, Pair {}) {
      ties.rooms[from] = Room { min_size: size, max_size: size }
    }
  }

  ties
}

// How many points too many each node has. The pool comes last, and the surpluses add up to 0.
fn surpluses(partition: Partition, quotas: [Int]) -> List<Int> {
  var surplus = List.filled_by(quotas.size, group => partition.sizes[group] - quotas[group])
  surplus.push(-surplus.sum())
  surplus
}

data Move { point: Int, to: Int }

// The points that a path moves, and the groups whose quotas it changes.
data Path { moves: List<Move> = [], raised: Int? = none, lowered: Int? = none }

// A path as the search finds it: its last node, and the node before each one that was reached.
data Route { end: Int, previous: List<Int?> }

// Finds the cheapest route from a node with a surplus to one with a deficit, by Dijkstra's method.
// Every point is in the group where its cost less the group's price is lowest, so no edge costs
// less than 0 once prices are counted. The prices are updated to keep that true after the moves.
fn cheapest_route(
  surplus: [Int],
  quotas: [Int],
  rooms: [Room],
  exits: Exits,
  edit ledger: Ledger,
) -> Route {
  proved require rooms.size == quotas.size

  claim has_room(result.previous, quotas, rooms)

  node_count = quotas.size + 1
  var previous = List<Int?>.filled(node_count, none)
  var node = surplus.find_where(extra => extra > 0) else panic("a deficit implies a surplus")
  ledger.begin_search(node)
  while surplus[node] >= 0 {
    var next: Int? = none
    for to in 0..node_count {
      if ledger.is_done[to] { continue }
      if edge_cost(node, to, quotas, rooms, exits) is some(edge)
          and ledger.shorten(node, to, edge) {
        previous[to] = node
      }

      if not ledger.is_reached(to) { continue }
      order = if next is some(other) { ledger.compare(to, other) } else { -1 }

      // A tie goes to a deficit, which ends the search. Equal centers can make every node tie.
      if order < 0 or (order == 0 and surplus[to] < 0) { next = to }
    }

    node = next else panic("limits that can be met leave a route to a deficit")
    ledger.finish(node)
  }

  ledger.end_search(node)
  Route { end: node, previous }
}

fn path_along(route: Route, quotas: [Int], rooms: [Room], exits: Exits) -> Path {
  proved require has_room(route.previous, quotas, rooms)

  claim keeps_limits(result, quotas, rooms)

  pool = quotas.size
  var path = Path {}, node = route.end
  while route.previous[node] is some(from) {
    if node == pool {
      path.raised = from
    } else if from == pool {
      path.lowered = node
    } else {
      exit = exits.cheapest(from, node) else panic("a route only follows edges")
      path.moves.push(Move { point: exit.point, to: node })
    }

    node = from
  }

  path
}

// Returns none if there's no such edge.
internal inline fn edge_cost(
  from: Int,
  to: Int,
  quotas: [Int],
  rooms: [Room],
  exits: Exits,
) -> Pair? {
  pool = quotas.size
  if to == pool {
    return if quotas[from] < rooms[from].max_size { Pair {} } else { none }
  }

  if from == pool {
    return if quotas[to] > rooms[to].min_size { Pair {} } else { none }
  }

  exits.cheapest(from, to)?.cost
}

// Each step into or out of the pool is at a group whose quota has room to change.
spec fn has_room(previous: [Int?], quotas: [Int], rooms: [Room]) -> Bool {
  rooms.size == quotas.size and previous.size == quotas.size + 1 and every node, step in previous {
    if node == quotas.size {
      if step is some(from) {
        0 <= from < quotas.size and quotas[from] < rooms[from].max_size
      }
    } else if step == quotas.size {
      quotas[node] > rooms[node].min_size
    }
  }
}

spec fn keeps_limits(path: Path, quotas: [Int], rooms: [Room]) -> Bool {
  rooms.size == quotas.size
    and (if path.raised is some(group) {
      0 <= group < quotas.size and quotas[group] < rooms[group].max_size
    })
    and if path.lowered is some(group) {
      0 <= group < quotas.size and quotas[group] > rooms[group].min_size
    }
}
