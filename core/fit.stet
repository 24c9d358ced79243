// A partition with its centers, and the exact rule for which of two is closer.

import math { ExactSum }
import ./limits { Limits }
import ./means { group_means }
import ./partition { Partition }
import ./points { Points }
import ./vectors { Vectors, squared_distance }

pub data Fit { partition: Partition, centers: Vectors, has_settled: Bool }

pub fn Fit.unscaled_centers(self, points: Points) -> List<List<F64>> {
  claim result.size == @centers.size
  claim every center in result { center.size == @centers.dimensions }

  List.filled_by(@centers.size, group => points.unscaled(@centers.at(group)))
}

pub fn Fit.around_means(points: Points, take partition: Partition) -> Fit {
  Fit { centers: group_means(points, partition), partition, has_settled: false }
}

pub fn Fit.is_closer_than(self, other: Fit, points: Points) -> Bool {
  var change = CostChange {}
  for point, weight in points.weights {
    change.add(weight, other.squared_gap(points, point), @squared_gap(points, point))
  }

  change.is_saving()
}

fn Fit.squared_gap(self, points: Points, point: Int) -> F64 {
  squared_distance(points.vectors.at(point), @centers.at(@partition.memberships[point]))
}

// A change in the sum of squared distances. It's summed exactly, so that a distant or heavy point
// can't hide the others. The unweighted sum breaks ties, which gives weightless points a say.
type CostChange { weighted: ExactSum = ExactSum.new(), unweighted: ExactSum = ExactSum.new() }

fn CostChange.add(edit self, weight: F64, before: F64, after: F64) {
  @weighted.add_product(weight, after)
  @weighted.add_product(weight, -before)
  @unweighted.add(after)
  @unweighted.add(-before)
}

fn CostChange.is_saving(self) -> Bool {
  weighted = @weighted.value()
  weighted < 0.0 or (weighted == 0.0 and @unweighted.value() < 0.0)
}

pub spec fn Fit.is_valid(self, points: Points, count: Int, limits: Limits) -> Bool {
  @centers.size == count
    and @centers.dimensions == points.dimensions()
    and fills(@partition, points, count, limits)
}

// The partition shares these points among `count` groups, within the limits.
pub spec fn fills(partition: Partition, points: Points, count: Int, limits: Limits) -> Bool {
  partition.memberships.size == points.size()
    and partition.sizes.size == count
    and every size in partition.sizes { limits.min_size <= size <= limits.max_size }
}
