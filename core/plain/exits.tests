// For each pair of groups, the point that's cheapest to move from the first to the second.

import big { Integer }
import /core/vectors { Vectors }

// `cost` is what the move adds to the weighted sum of squared distances. It may be negative.
pub data Exit { point: Int, cost: Integer }

pub type Exits {
  count: Size,

  // A point whose weight is none has no exits.
  weights: List<F64?>,

  // The exits from a to b are in heaps[a * count + b]. A point that has left a stays in its heaps
  // until it comes to the top.
  heaps: List<Heap<Exit>>,
}

pub fn Exits.new(gaps: Vectors, memberships: [Int], weights: [F64?]) -> Exits {
  count = gaps.dimensions
  var exits = Exits { count, weights, heaps: List.filled(count * count, Heap<Exit>()) }
  for point, group in memberships { exits.add(gaps, point, group) }
  exits
}

// Returns none if no point can make that move.
pub inline fn Exits.cheapest(self, from: Int, to: Int) -> read Exit? {
  @heaps[from * @count + to].peek()
}

// Records that a point has joined a group.
pub fn Exits.add(edit self, gaps: Vectors, point: Int, group: Int) {
  weight = @weights[point] else return
  own = gaps.coordinate(point, group)
  for to, gap in gaps.at(point) {
    if to == group { continue }
    cost = as_whole(weight * gap).sub(as_whole(weight * own))
    @heaps[group * @count + to].push(Exit { point, cost }, is_cheaper)
  }
}

// Has to be called after a point leaves a group.
pub fn Exits.drop_departed(edit self, group: Int, memberships: [Int]) {
  for to in 0..@count {
    edit heap = @heaps[group * @count + to]
    while heap.peek() is some(exit) and memberships[exit.point] != group { heap.pop(is_cheaper) }
  }
}

// A tie goes to the first point.
fn is_cheaper(a: Exit, b: Exit) -> Bool {
  a.cost.compare(b.cost) < 0 or (a.cost == b.cost and a.point < b.point)
}

// Gives a cost in units so small that it's a whole number, and its sums are exact.
pub fn as_whole(cost: F64) -> Integer {
  (fraction, exponent) = cost.frexp()
  digits = fraction.ldexp(53).to_int() else panic("a cost is finite")
  Integer.from_int(digits).shl(exponent + 1074)
}
