// Which points the exact solver may move, and where to. The others keep their seats.

import ../partition { Partition }
import ../points { Points }
import ./costs { Costs }
import ./exact { Pair }

pub data Choices {
  // The points that may move, in order.
  movers: List<Size>,

  // Every point's group to begin with. A mover may go to any of that group's destinations, which
  // are in order and include the group itself.
  homes: List<Int>,
  destinations: List<List<Size>>,

  // Whether each mover counts as weighing 1.
  is_unweighted: Bool = false,
}

// Every point may move, to any of its home's destinations.
pub fn Choices.among(take homes: List<Int>, take destinations: List<List<Size>>) -> Choices {
  Choices { movers: List.filled_by(homes.size, point => point), homes, destinations }
}

// Any point may go to any of `count` groups.
pub fn Choices.all(take homes: List<Int>, count: Size) -> Choices {
  Choices.among(homes, List.filled(count, List<Size>.filled_by(count, group => group)))
}

// The weightless points share the seats that the others leave.
pub fn Choices.weightless(points: Points, partition: Partition) -> Choices {
  var choices = Choices {
    ..Choices.all(partition.memberships, partition.sizes.size),
    is_unweighted: true,
  }

  choices.movers.retain(point => points.weights[point] == 0.0)
  choices
}

pub inline fn Choices.groups_for(self, point: Int) -> [Size] { @destinations[@homes[point]] }

pub inline fn Choices.weight(self, costs: any Costs, point: Int) -> F64 {
  if @is_unweighted { 1.0 } else { costs.weight(point) }
}

// Whether two movers may go to the same groups, at the same costs.
pub inline fn Choices.are_alike(self, costs: any Costs, a: Int, b: Int) -> Bool {
  weight = @weight(costs, a)
  @homes[a] == @homes[b]
    and weight == @weight(costs, b)
    and (weight == 0.0 or costs.are_together(a, b))
}

// Returns each point's group, once every mover has gone where its cost less the price is lowest.
pub fn Choices.favorites(self, costs: any Costs, prices: [F64]) -> List<Int> {
  claim result.size == @homes.size

  var groups = copy @homes
  for point in @movers {
    weight = @weight(costs, point)
    var least = Pair { rounded: F64.infinity() }
    for group in @groups_for(point) {
      cost = Pair.sum(weight * costs.gap(point, group), -prices[group])
      if cost.is_below(least) or (group == @homes[point] and cost == least) {
        (groups[point], least) = (group, cost)
      }
    }
  }

  groups
}
