// For each pair of groups, the point that's cheapest to move from the first to the second.

import sorted
import ./choices { Choices }
import ./costs { Costs }
import ./exact { Pair }

// `cost` is what the move adds to the weighted sum of squared distances. It may be negative.
pub data Exit { point: Int, cost: Pair }

// For a point whose squared distance from its center changes from `before` to `after`.
pub inline fn cost_of_move(weight: F64, before: F64, after: F64) -> Pair {
  Pair.sum(weight * after, -weight * before)
}

pub type Exits {
  count: Size,

  // The exits from a to b are in heaps[a * count + b]. A point that has left a stays in its heaps
  // until it comes to the top.
  heaps: List<Heap<Exit>>,
}

// No group may lose more than `most_departures` points, so only that many of the exits from one
// group to another can matter. The rest aren't kept.
pub fn Exits.new(
  costs: any Costs,
  choices: Choices,
  memberships: [Int],
  most_departures: Size,
) -> Exits {
  claim every heap in result.heaps { heap.size <= 2 * most_departures }

  count = choices.destinations.size
  var shortlists = List.filled(count * count, Shortlist {})

  // For each group, its latest point and how many in a row have been just like it.
  var runs = List<(Size, Int)>.filled(count, (0, 0))
  for point in choices.movers {
    invariant every shortlist in shortlists { shortlist.exits.size <= 2 * most_departures }

    group = memberships[point]
    (latest, length) = runs[group]
    runs[group] = (point, if choices.are_alike(costs, point, latest) { length + 1 } else { 1 })
    if runs[group].1 > most_departures { continue }

    weight = choices.weight(costs, point)
    own = costs.gap(point, group)
    for to in choices.groups_for(point) {
      if to == group { continue }
      exit = Exit { point, cost: cost_of_move(weight, own, costs.gap(point, to)) }
      edit shortlist = shortlists[group * count + to]
      if exit.cost.is_below(shortlist.bar) { shortlist.add(exit, most_departures) }
    }
  }

  var heaps = List<Heap<Exit>>()
  for shortlist in take shortlists { heaps.push(Heap.of(shortlist.exits, is_cheaper)) }

  Exits { count, heaps }
}

// The cheapest exits so far. A later point's has to cost less than `bar` to be among them.
type Shortlist { exits: List<Exit> = [], bar: Pair = Pair { rounded: F64.infinity() } }

fn Shortlist.add(edit self, exit: Exit, wanted: Size) {
  claim @exits.size <= 2 * wanted

  @exits.push(exit)
  if @exits.size <= 2 * wanted { return }
  sorted.select_nth(edit @exits, wanted, is_cheaper)
  @bar = @exits[wanted].cost
  @exits.truncate(wanted)
}

// Returns none if no point can make that move.
pub inline fn Exits.cheapest(self, from: Int, to: Int) -> Exit? {
  @heaps[from * @count + to].peek()
}

// Records that a point has joined a group.
pub fn Exits.add(edit self, costs: any Costs, choices: Choices, point: Int, group: Int) {
  own = costs.gap(point, group)
  for to in choices.groups_for(point) {
    if to == group { continue }
    cost = cost_of_move(choices.weight(costs, point), own, costs.gap(point, to))
    @heaps[group * @count + to].push(Exit { point, cost }, is_cheaper)
  }
}

// Has to be called after a point leaves a group.
pub fn Exits.drop_departed(edit self, group: Int, memberships: [Int]) {
  for to in 0..@count {
    edit heap = @heaps[group * @count + to]
    while heap.peek() is some(exit) and memberships[exit.point] != group { heap.pop(is_cheaper) }
  }
}

// Ties are left to ties.stet. Ordering them here would bring the same one of many equal points to
// the top of every heap, and each of its moves would then have to sift them all.
fn is_cheaper(a: Exit, b: Exit) -> Bool { a.cost.is_below(b.cost) }
