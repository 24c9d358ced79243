// Scores how well each point fits its group.
//
// If a is a point's mean distance to the other points of its group, and b is its least mean
// distance to another group, its silhouette is (b - a) / max(a, b). That takes the distance between
// every two points, so several partitions are scored together, and share them.

import ./means { weights_in_groups }
import /core/partition { Partition }
import /core/points { Points }
import /core/scoring/silhouette { Silhouette }
import /core/vectors { Vectors }

// How many points are scored side by side, in vector registers.
const lanes = 16

type Lanes = [F64; lanes]

// Returns a list of every point's silhouette for each partition. No group may be empty.
pub fn silhouettes(points: Points, partitions: [Partition]) -> List<List<Silhouette>> {
  var tallies = partitions.map(partition => Tally.new(points, partition))
  for first in 0..points.size() by lanes {
    pack_size = min(lanes, points.size() - first)
    sum_distances(points.vectors, pack_at(points.vectors, first, pack_size), edit tallies)
    for edit tally in tallies {
      for lane in 0..pack_size { tally.scores.push(tally.score(first + lane, lane)) }
    }
  }

  tallies.map(tally => tally.scores)
}

// The weighted mean. Both sums go in the same order, so rounding can't take it past -1 or 1.
pub fn average(points: Points, scores: [Silhouette]) -> Silhouette {
  var sum = 0.0, total = 0.0
  for point, weight in points.weights {
    sum += weight * scores[point]
    total += weight
  }

  (sum / total).round_to(12) + 0.0
}

// The work on one partition.
type Tally {
  memberships: [Int],
  weights: List<F64>,

  // The weight of each group, and for each point, that of the rest of its group.
  group_weights: List<F64>,
  rest_weights: List<F64>,

  // The weighted sum of distances to each group, from each point of the current pack.
  sums: List<Lanes>,
  scores: List<Silhouette> = [],
}

fn Tally.new(points: Points, partition: Partition) -> Tally {
  count = partition.sizes.size
  weights = weights_in_groups(points, partition)

  // The rest of a group is what comes before the point plus what comes after. Subtracting from the
  // group's weight would lose it, if the point were much heavier.
  var rest_weights = List<F64>(), before = List.filled(count, 0.0), after = List.filled(count, 0.0)
  for point, group in partition.memberships {
    rest_weights.push(before[group])
    before[group] += weights[point]
  }

  for point, group in reverse partition.memberships {
    rest_weights[point] += after[group]
    after[group] += weights[point]
  }

  sums = List.filled(count, [0.0; lanes])
  Tally { memberships: partition.memberships, weights, group_weights: before, rest_weights, sums }
}

// A point scores 0 if it has nothing to be compared with, in its own group or outside it.
fn Tally.score(self, point: Int, lane: Int) -> Silhouette {
  if @rest_weights[point] == 0.0 or @sums.size == 1 { return 0.0 }

  own = @memberships[point]
  inside = @sums[own][lane] / @rest_weights[point]
  var outside = F64.infinity()
  for group, sum in @sums {
    if group != own { outside = min(outside, sum[lane] / @group_weights[group]) }
  }

  if inside == outside { 0.0 } else { (outside - inside) / max(inside, outside) }
}

// Returns each axis's coordinates for a run of points, one point to a lane.
fn pack_at(vectors: Vectors, first: Int, size: Int) -> List<Lanes> {
  var pack = List.filled(vectors.dimensions, [0.0; lanes])
  for lane in 0..size {
    for axis, x in vectors.at(first + lane) { pack[axis][lane] = x }
  }

  pack
}

fn sum_distances(vectors: Vectors, pack: [Lanes], edit tallies: [Tally]) {
  for edit tally in tallies { tally.sums.fill([0.0; lanes]) }

  for other in 0..vectors.size {
    var distances = [0.0; lanes]
    for axis, x in vectors.at(other) {
      coordinates = pack[axis]
      for lane in 0..lanes {
        distances[lane] += (coordinates[lane] - x) * (coordinates[lane] - x)
      }
    }

    for lane in 0..lanes { distances[lane] = distances[lane].sqrt() }

    for edit tally in tallies {
      weight = tally.weights[other]
      edit sum = tally.sums[tally.memberships[other]]
      for lane in 0..lanes { sum[lane] += weight * distances[lane] }
    }
  }
}
