// Makes an assignment that's within the limits, and all but the cheapest, exactly the cheapest.
//
// `cheapest` starts each point in its favorite group, which puts all the points at one spot in the
// same group, and then moves them back one at a time. This leaves them where they are, and looks
// for prices at which every point is content, by Bellman and Ford's method. If there are none, it
// has found a cycle of moves that lowers the cost. The graph is the one that balance.stet
// describes.

import ../limits { Room, all_fit, are_within }
import ../partition { Partition }
import ./balance { edge_cost, ties_at }
import ./choices { Choices }
import ./costs { Costs }
import ./exits { Exits }
import ./ledger { Ledger }

// With more cycles than this, `balance` is quicker.
const most_cycles = 32

// Starts from the choices' homes, and returns none if those are too far off.
internal fn polished(
  costs: any Costs,
  rooms: [Room],
  choices: Choices,
  prices: [F64],
) -> Partition? {
  claim if result is some(chosen) {
    chosen.memberships.size == choices.homes.size and are_within(chosen.sizes, rooms)
  }

  var partition = Partition.new(choices.homes, rooms.size)
  var ledger = Ledger.new(prices + [0.0])
  var exits = Exits.new(costs, choices, partition.memberships, 1)
  for mended in 0..most_cycles {
    cycle = saving_cycle(partition.sizes, rooms, exits, edit ledger) else {
      ties = ties_at(ledger, exits, partition.sizes, rooms)
      chosen = ties.broken(costs, choices, partition)

      // None of this is proved to keep the limits, and `balance` is.
      return if all_fit(chosen.sizes, rooms) { chosen } else { none }
    }

    // There's seldom a cycle, so only the cheapest exits were kept.
    if mended == 0 {
      exits = Exits.new(costs, choices, partition.memberships, most_cycles)
    }

    for (from, to) in cycle {
      if max(from, to) == rooms.size { continue }
      exit = exits.cheapest(from, to) else panic("a cycle only follows edges")
      partition.move(exit.point, to)
      exits.add(costs, choices, exit.point, to)
      exits.drop_departed(from, partition.memberships)
    }
  }

  none
}

// Lowers prices until no edge costs less than 0 once they're counted, and then returns none. If
// that would go on for ever, it returns the edges of a cycle that costs less than 0.
fn saving_cycle(
  sizes: [Int],
  rooms: [Room],
  exits: Exits,
  edit ledger: Ledger,
) -> List<(Size, Size)>? {
  node_count = sizes.size + 1
  var previous = List<Size?>.filled(node_count, none), is_due = List.filled(node_count, true)
  loop {
    var lowered: Size? = none
    for from in 0..node_count {
      if not replace(edit is_due[from], false) { continue }
      for to in 0..node_count {
        if to == from { continue }
        edge = edge_cost(from, to, sizes, rooms, exits) else continue
        if ledger.undercut(from, to, edge) {
          (previous[to], is_due[to], lowered) = (from, true, to)
        }
      }
    }

    if cycle_behind(try lowered, previous) is some(cycle) { return cycle }
  }
}

// Follows the edges that last lowered each price backward, until they end or come round again.
fn cycle_behind(take node: Size, previous: [Size?]) -> List<(Size, Size)>? {
  for _ in previous { node = try previous[node] }

  var cycle = List<(Size, Size)>(), to = node
  while cycle.is_empty() or to != node {
    from = try previous[to]
    cycle.push((from, to))
    to = from
  }

  cycle
}
