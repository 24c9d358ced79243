// The weighted mean of each group.

import ./partition { Partition }
import ./points { Points }
import ./vectors { Vectors, unrolled }

// Returns the least weight that a point has in a mean over each group. That's 0, unless the whole
// group weighs nothing, in which case its points count equally.
pub fn least_weights(points: Points, partition: Partition) -> List<F64> {
  var least = List.filled(partition.sizes.size, 1.0)
  for point, group in partition.memberships {
    if points.weights[point] > 0.0 { least[group] = 0.0 }
  }

  least
}

// Each mean is summed as an offset from the group's heaviest point. So a group of equal points gets
// exactly that point, and one that's far from the origin keeps its precision.
//
// If the weights are `leveled`, each group's are first scaled up to suit it, so that a light
// group's small offsets don't underflow. That changes no digits otherwise. The points mustn't
// then have a vanishing weight.
pub simd fn group_means(points: Points, partition: Partition, leveled: Bool = false) -> Vectors {
  require partition.sizes.all(size => size >= 1)

  claim result.size == partition.sizes.size and result.dimensions == points.dimensions()

  anchors = heaviest_points(points, partition)
  least = anchors.map(anchor => if points.weights[anchor] > 0.0 { 0.0 } else { 1.0 })
  factors = anchors.map(anchor => {
    if leveled { F64(1).ldexp(-points.weights[anchor].frexp().1) } else { 1.0 }
  })

  var totals = List.filled(anchors.size, 0.0)
  var offsets = List.filled(anchors.size * points.vectors.dimensions, 0.0)
  unrolled(points.vectors.dimensions, dimensions => {
    for point, group in partition.memberships {
      vector = points.vectors.sized(point, dimensions)
      anchor = points.vectors.sized(anchors[group], dimensions)
      weight = points.weights[point] * factors[group] + least[group]
      totals[group] += weight
      for axis, edit offset in offsets.chunk(group, dimensions) {
        offset += weight * (vector[axis] - anchor[axis])
      }
    }
  })

  var means = Vectors.new(points.vectors.dimensions)
  for group, total in totals {
    (anchor, offset) = (points.vectors.at(anchors[group]), offsets.chunk(group, means.dimensions))
    means.push(List.filled_by(anchor.size, axis => anchor[axis] + offset[axis] / total))
  }

  means
}

// A tie goes to the first.
pub fn heaviest_points(points: Points, partition: Partition) -> List<Int> {
  var heaviest = List.filled(partition.sizes.size, 0)
  var most = List.filled(partition.sizes.size, -1.0)
  for point, group in partition.memberships {
    weight = points.weights[point]
    if weight > most[group] { (heaviest[group], most[group]) = (point, weight) }
  }

  heaviest
}
