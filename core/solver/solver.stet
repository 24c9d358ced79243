// The exact solver, which finds the cheapest assignment within the size limits. Ties are broken by
// the rule in ties.stet, so where it starts only changes how long it takes.
//
// `cheapest` is the way in. `decide` gives the same answer sooner, if only a few points are in
// doubt.

import ../limits { Limits, Room, all_fit, are_within }
import ../partition { Partition }
import ./balance { balance }
import ./choices { Choices }
import ./costs { Costs }
import ./polish { polished }

pub type Start =
  // Each mover's home is its nearest center. If that keeps the limits, nothing moves.
  | nearest
  // Each mover first goes where its cost less the group's price is lowest. Any prices will do, but
  // good ones leave few points to move.
  | prices(List<F64>)

// The cheapest partition within the limits that the choices allow. They have to allow one.
pub fn cheapest(costs: any Costs, rooms: [Room], choices: Choices, start: Start) -> Partition {
  claim result.memberships.size == choices.homes.size and are_within(result.sizes, rooms)

  var (partition, prices) = match start {
    :nearest => (Partition.new(choices.homes, rooms.size), rooms.map(_ => 0.0))
    :prices(given) => (Partition.new(choices.favorites(costs, given), rooms.size), copy given)
  }

  if start is :nearest and all_fit(partition.sizes, rooms) { return partition }
  (ties, _) = balance(costs, rooms, choices, prices, edit partition)
  chosen = ties.broken(costs, choices, copy partition)

  // Breaking ties isn't proved. If it ever broke a limit, this would keep the answer that is.
  if all_fit(chosen.sizes, rooms) { chosen } else { partition }
}

// The prices that `cheapest` would end with, for starting a larger job. No room may have a lower
// limit.
pub fn final_prices(costs: any Costs, rooms: [Room], choices: Choices, prices: [F64]) -> List<F64> {
  var partition = Partition.new(choices.favorites(costs, prices), rooms.size)
  (_, ledger) = balance(costs, rooms, choices, prices, edit partition)
  ledger.discounts()
}

// All that's in doubt about an assignment that's within the limits, and all but the cheapest.
pub data CloseCalls {
  // The points that may be elsewhere in the cheapest one, in order, and the group that each is in.
  movers: List<Size>,
  homes: List<Int>,

  // For each group, the groups that its movers may be in, and a price that's nearly right.
  destinations: List<List<Size>>,
  prices: List<F64>,
}

// Returns the group of each mover in the cheapest assignment. `costs` has just the movers, in their
// order. `sizes` are those of the whole groups, whose other points keep their seats.
pub fn decide(costs: any Costs, limits: Limits, sizes: [Int], calls: CloseCalls) -> List<Int> {
  var taken = copy sizes
  for home in calls.homes { taken[home] -= 1 }
  rooms = taken.map(size => limits.room_beyond(size))

  choices = Choices.among(calls.homes, calls.destinations)
  chosen = polished(costs, rooms, choices, calls.prices)
    else cheapest(costs, rooms, choices, :prices(calls.prices))
  chosen.memberships
}
