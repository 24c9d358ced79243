// Picks one of several equally cheap assignments, by a rule that doesn't depend on which was found.
//
// Each point that has weight, in order, takes the closest group that it can without raising the
// total cost or unseating an earlier one. Of groups that are equally close, it takes the first.

import ../limits { Room }
import ../partition { Partition }
import ./benches { Benches }
import ./choices { Choices }
import ./costs { Costs }
import ./exact { Pair }
import ./exits { cost_of_move }

// All that can change in a cheapest assignment at no cost, once prices are counted. For each group,
// that's the moves out of it that just break even, and the sizes that it may have.
pub data Ties { moves: List<List<EvenMove>>, rooms: List<Room> }

pub data EvenMove { to: Size, cost: Pair }

pub fn Ties.broken(
  self,
  costs: any Costs,
  choices: Choices,
  take partition: Partition,
) -> Partition {
  claim result.memberships.size == old partition.memberships.size
  claim result.sizes.size == old partition.sizes.size

  var benches = Benches.new(partition.sizes, @rooms)
  var queue = List<(Size, Size)>(), weightless = List<(Size, Size)>()

  // Points often tie because they're alike, so each group remembers its last one's kind.
  var latest = List<(Size, Size?)?>.filled(@rooms.size, none)
  for point in choices.movers {
    (group, weight) = (partition.memberships[point], choices.weight(costs, point))
    if @moves[group].is_empty() { continue }
    found = if latest[group] is some((other, known)) and choices.are_alike(costs, point, other) {
      known
    } else {
      benches.kind_for(@open_groups(costs, point, weight, group))
    }

    latest[group] = (point, found)
    kind = found else continue
    benches.add(kind, group)
    if weight > 0.0 { queue.push((point, kind)) } else { weightless.push((point, kind)) }
  }

  queue.append(weightless)
  for (point, kind) in queue { partition.move(point, benches.take_best(kind)) }
  partition
}

// The groups that suit a point as well as its own, starting with the one that it prefers.
fn Ties.open_groups(self, costs: any Costs, point: Size, weight: F64, own: Size) -> List<Size> {
  own_gap = costs.gap(point, own)
  var open: List<(F64, Size)> = [(own_gap, own)]
  for move in @moves[own] {
    gap = costs.gap(point, move.to)
    if cost_of_move(weight, own_gap, gap) == move.cost { open.push((gap, move.to)) }
  }

  open.sort_by(((gap, group)) => (if weight > 0.0 { gap } else { 0.0 }, group))
  open.map(((_, group)) => group)
}
