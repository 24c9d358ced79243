// For each pair of groups, the point that's cheapest to move from the first to the second.

import /core/points { Points }
import /core/vectors { Vectors, squared_distance }

// `cost` is what the move adds to the weighted sum of squared distances. It may be negative.
pub data Exit { point: Int, cost: F64 }

// The exits from a to b are in heaps[a * count + b]. A point that has left a stays in its heaps
// until it comes to the top.
pub type Exits { count: Size, heaps: List<Heap<Exit>> }

pub fn Exits.new(points: Points, centers: Vectors, memberships: [Int]) -> Exits {
  count = centers.size
  var exits = Exits { count, heaps: List.filled(count * count, Heap<Exit>()) }
  for point, group in memberships { exits.add(points, centers, point, group) }
  exits
}

// Returns none if the group `from` is empty.
pub inline fn Exits.cheapest(self, from: Int, to: Int) -> Exit? {
  @heaps[from * @count + to].peek()
}

// Records that a point has joined a group.
pub fn Exits.add(edit self, points: Points, centers: Vectors, point: Int, group: Int) {
  vector = points.vectors.at(point)
  own = squared_distance(vector, centers.at(group))
  for to in 0..@count {
    if to == group { continue }
    cost = points.weights[point] * (squared_distance(vector, centers.at(to)) - own)
    @heaps[group * @count + to].push(Exit { point, cost }, is_cheaper)
  }
}

// Has to be called after a point leaves a group.
pub fn Exits.drop_departed(edit self, group: Int, memberships: [Int]) {
  for to in 0..@count {
    edit heap = @heaps[group * @count + to]
    while heap.peek() is some(exit) and memberships[exit.point] != group { heap.pop(is_cheaper) }
  }
}

fn is_cheaper(a: Exit, b: Exit) -> Bool { a.cost < b.cost }
