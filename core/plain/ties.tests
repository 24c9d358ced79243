// Picks one of several equally cheap assignments.

import big { Integer }
import ./exits { as_whole }
import /core/limits { Limits }
import /core/partition { Partition }
import /core/vectors { Vectors }

// Each point that has weight, in order, takes the closest group that it can without raising the
// total cost or unseating an earlier one. The prices are those that `balance` ended with.
pub fn break_ties(
  gaps: Vectors,
  limits: Limits,
  weights: [F64?],
  prices: [Integer],
  edit partition: Partition,
) {
  var leeway = Leeway {
    groups: List.filled_by(gaps.size, point => {
      weight = weights[point] else return List<Int>()
      cheapest_groups(gaps.at(point), weight, prices)
    }),
    may_resize: prices.map(price => price == prices[gaps.dimensions]),
    limits,
  }

  for point, weight in weights {
    if weight == 0.0 { continue }
    for group in replace(edit leeway.groups[point], []) {
      var is_tried = List.filled(gaps.dimensions, false)
      if leeway.pass_along(group, partition.memberships[point], edit is_tried, edit partition) {
        partition.move(point, group)
        break
      }
    }
  }
}

// The groups where a point's cost less the price is lowest, starting with the closest.
fn cheapest_groups(gaps: [F64], weight: F64, prices: [Integer]) -> List<Int> {
  groups = List.filled_by(gaps.size, group => group)
  costs = groups.map(group => as_whole(weight * gaps[group]).sub(prices[group]))
  var best = 0
  for group, cost in costs {
    if cost.compare(costs[best]) < 0 { best = group }
  }

  groups.filter(group => costs[group] == costs[best]).sorted_by(group => gaps[group])
}

// What can change at no cost: where each point may go, and which groups may grow or shrink.
data Leeway { groups: List<List<Int>>, may_resize: List<Bool>, limits: Limits }

// Tries to let one group gain a point and the other lose one, and changes nothing if it can't.
fn Leeway.pass_along(
  self,
  gainer: Int,
  loser: Int,
  edit is_tried: [Bool],
  edit partition: Partition,
) -> Bool {
  if gainer == loser { return true }
  if replace(edit is_tried[gainer], true) { return false }

  for point, groups in @groups {
    if partition.memberships[point] != gainer { continue }
    for to in groups {
      if @pass_along(to, loser, edit is_tried, edit partition) {
        partition.move(point, to)
        return true
      }
    }
  }

  if not @may_resize[gainer] or partition.sizes[gainer] == @limits.max_size { return false }
  for to in 0..is_tried.size {
    may_shrink = @may_resize[to] and partition.sizes[to] > @limits.min_size
    if may_shrink and @pass_along(to, loser, edit is_tried, edit partition) { return true }
  }

  false
}
