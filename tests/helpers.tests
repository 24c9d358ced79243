// The inputs, calls and checks that the tests of the package's own calls share.

import clusters { Comparison, Grouping, Options, Points, Problem, Summary, Trial, compare, divide }
import random { Rng }
import /core/samples { any_magnitude, plain_squared_distance }

pub fn on_a_line(xs: [F64]) -> List<List<F64>> { xs.map(x => [x]) }

pub fn two_pairs() -> Points { Points.new(on_a_line([0.0, 1.0, 10.0, 11.0])) }

// The centers of `customers()`, if they divide by income or by age.
pub const by_income: List<List<F64>> = [[40.0, 38_000.0], [40.0, 62_000.0]]
pub const by_age: List<List<F64>> = [[20.0, 50_000.0], [60.0, 50_000.0]]

// Real numbers in mixed units, some of them far from 0.
pub fn any_records(edit rng: Rng, size: Size, dimensions: Size) -> List<List<F64>> {
  units = List.filled_by(dimensions, _ => any_magnitude(edit rng, -3.0, 3.0))
  origin = [0.0, 1e4][rng.below(2)]
  List.filled_by(size, _ => units.map(unit => unit * (origin + rng.normal())))
}

pub fn divided(points: Points, count: Int, options: Options = Options {}) -> Grouping {
  var rng = random.new(1)
  divide(points, count, edit rng, options)
}

pub fn compared(
  points: Points,
  fewest: Int,
  most: Int,
  options: Options = Options {},
) -> Comparison {
  var rng = random.new(1)
  compare(points, fewest, most, edit rng, options)
}

pub fn in_two(vectors: [List<F64>], options: Options) -> Trial {
  compared(Points.new(vectors), 2, 2, Options { ..options, attempts: 50 }).recommended
}

pub fn started(points: Points, centers: [List<F64>], options: Options = Options {}) -> Grouping {
  divided(points, centers.size, Options { ..options, starting_centers: copy centers })
}

// The memberships and the centers, for points on a line.
pub fn from_line(points: Points, centers: [F64]) -> (List<Int>, List<F64>) {
  grouping = started(points, on_a_line(centers))
  expect grouping.has_settled
  (grouping.memberships, grouping.centers.map(center => center[0]))
}

pub fn rebuilt(kept: Summary, max_size: Int) -> Summary {
  Summary.new(kept.centers, kept.sizes, kept.spreads, kept.importances, max_size)
}

pub fn problem_of(call: fn() fails Problem) -> Problem? {
  call() catch problem { return problem }
  none
}

// Each point's center, for points on a line. This doesn't depend on how the groups are numbered.
pub fn own_centers(grouping: Grouping) -> List<F64> {
  grouping.memberships.map(group => grouping.centers[group][0])
}

pub fn members_of(grouping: Grouping, group: Int) -> List<Int> {
  List
    .filled_by(grouping.memberships.size, point => point)
    .filter(point => grouping.memberships[point] == group)
}

// The weighted mean of a group, or its plain mean if it weighs nothing.
pub fn plain_mean(vectors: [List<F64>], weights: [F64], members: [Int]) -> List<F64> {
  total = members.sum(point => weights[point])
  List.filled_by(vectors[0].size, axis => if total > 0.0 {
    members.sum(point => weights[point] * vectors[point][axis]) / total
  } else {
    members.sum(point => vectors[point][axis]) / F64(members.size)
  })
}

// Whether any moves that keep the limits would cut the cost of the points that make them by 0.1%.
// Such moves make a cycle among the groups, and one more node that stands for their spare room. A
// point whose weight is none stays where it is.
pub fn can_save(
  grouping: Grouping,
  vectors: [List<F64>],
  weights: [F64?],
  options: Options,
) -> Bool {
  room = grouping.count()
  var costs = List.filled(room + 1, List.filled(room + 1, F64.infinity()))
  for group, size in grouping.sizes {
    if size < options.max_size { costs[group][room] = 0.0 }
    if size > options.min_size { costs[room][group] = 0.0 }
  }

  for point, own in grouping.memberships {
    weight = weights[point] else continue
    before = plain_squared_distance(vectors[point], grouping.centers[own])
    for to, center in grouping.centers {
      after = plain_squared_distance(vectors[point], center)
      costs[own][to] = min(costs[own][to], weight * (after - 0.999 * before))
    }
  }

  for via in 0..=room {
    for from in 0..=room {
      for to in 0..=room {
        costs[from][to] = min(costs[from][to], costs[from][via] + costs[via][to])
      }
    }
  }

  List.filled_by(room, group => costs[group][group]).any(cost => cost < 0.0)
}

// The weights for `can_save` to move only the weightless points, as if they each weighed 1.
pub fn weightless_alone(weights: [F64]) -> List<F64?> {
  weights.map(weight => if weight == 0.0 { some(1.0) } else { none })
}
