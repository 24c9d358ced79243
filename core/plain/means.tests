// The weighted mean of each group.

import /core/partition { Partition }
import /core/points { Points }
import /core/vectors { Vectors }

// Returns the weight that each point has in a mean over its group. That's its own weight, unless
// the whole group weighs nothing, in which case its points count equally.
pub fn weights_in_groups(points: Points, partition: Partition) -> List<F64> {
  var has_weight = List.filled(partition.sizes.size, false)
  for point, group in partition.memberships {
    if points.weights[point] > 0.0 { has_weight[group] = true }
  }

  List.filled_by(points.size(), point => {
    if has_weight[partition.memberships[point]] { points.weights[point] } else { 1.0 }
  })
}

// Each mean is summed as an offset from the group's heaviest point. So a group of equal points gets
// exactly that point, and one that's far from the origin keeps its precision.
pub fn group_means(points: Points, partition: Partition) -> Vectors {
  means_with(points, weights_in_groups(points, partition), partition)
}

// The same, once a power of two has brought each group's heaviest weight to just under 1.
pub fn leveled_means(points: Points, partition: Partition) -> Vectors {
  weights = weights_in_groups(points, partition)
  heaviest = heaviest_points(weights, partition).map(point => weights[point])
  leveled = List.filled_by(weights.size, point => {
    weights[point].ldexp(-heaviest[partition.memberships[point]].frexp().1)
  })

  means_with(points, leveled, partition)
}

fn means_with(points: Points, weights: [F64], partition: Partition) -> Vectors {
  require partition.sizes.all(size => size >= 1)

  dimensions = points.vectors.dimensions
  anchors = heaviest_points(weights, partition)

  var totals = List.filled(anchors.size, 0.0)
  var offsets = List.filled(anchors.size, List.filled(dimensions, 0.0))
  for point, group in partition.memberships {
    vector = points.vectors.at(point)
    anchor = points.vectors.at(anchors[group])
    totals[group] += weights[point]
    edit offset = offsets[group]
    for axis in 0..dimensions {
      offset[axis] += weights[point] * (vector[axis] - anchor[axis])
    }
  }

  var means = Vectors.new(dimensions)
  for group, offset in offsets {
    anchor = points.vectors.at(anchors[group])
    means.push(List.filled_by(dimensions, axis => anchor[axis] + offset[axis] / totals[group]))
  }

  means
}

fn heaviest_points(weights: [F64], partition: Partition) -> List<Int> {
  var heaviest = List.filled(partition.sizes.size, 0)
  var most = List.filled(partition.sizes.size, 0.0)
  for point, group in partition.memberships {
    if weights[point] > most[group] { (heaviest[group], most[group]) = (point, weights[point]) }
  }

  heaviest
}
