// The exact solver, which finds the cheapest assignment within the size limits. Ties are broken by
// the rule in ties.stet, so where it starts only changes how long it takes.
//
// The rest of the package calls it through this module alone.

import ../limits { Limits, Room, are_within }
import ../partition { Partition }
import ./balance { balanced }
import ./choices { Choices }
import ./costs { Costs, Subset }
import ./polish { polished }

// The cheapest partition within the limits that the choices allow. They have to allow one.
pub fn cheapest(costs: any Costs, rooms: [Room], choices: Choices) -> Partition {
  claim result.memberships.size == choices.homes.size and are_within(result.sizes, rooms)

  balanced(costs, rooms, choices, Partition.new(choices.favorites(costs), rooms.size))
}

// All that's in doubt about an assignment that's within the limits, and all but the cheapest.
pub data CloseCalls {
  // The points that may be elsewhere in the cheapest one, in order, and the group that each is in.
  movers: List<Size>,
  homes: List<Int>,

  // For each group, the groups that its movers may be in, and a price that's nearly right.
  destinations: List<List<Size>>,
  prices: List<F64>,
}

// Returns the group of each mover in the cheapest assignment. `sizes` are those of the whole
// groups, whose other points keep their seats. It never looks at those, so a few calls cost little.
pub fn decide<C: Costs>(costs: C, limits: Limits, sizes: [Int], calls: CloseCalls) -> List<Int> {
  var taken = copy sizes
  for home in calls.homes { taken[home] -= 1 }
  rooms = taken.map(size => limits.room_beyond(size))

  movers = Subset { costs, points: calls.movers }
  choices = Choices.among(calls.homes, calls.destinations, calls.prices)
  chosen = polished(movers, rooms, choices) else cheapest(movers, rooms, choices)
  chosen.memberships
}
