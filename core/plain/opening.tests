// The first assignment of the points, to starting centers in the caller's units.

import ./kmeans { assign }
import /core/limits { Limits }
import /core/measuring/measure { Axis, Measure, aligned }
import /core/partition { Partition }
import /core/points { Points }
import /core/vectors { Vectors }

// Checks every distance. A tie goes to the center that comes first.
pub fn first_groups(
  points: Points,
  centers: [List<F64>],
  measure: Measure,
  limits: Limits,
) -> Partition {
  var given = Vectors.of(centers, points.vectors.dimensions)
  for point in 0..points.size() { given.push(points.unscaled(points.vectors.at(point))) }
  (axes, count) = (measure.axes(), centers.size)
  all = aligned(axes, given)

  nearest = List.filled_by(points.size(), point => {
    var best = 0
    for group in 1..count {
      if excess(axes, all.at(count + point), all.at(group), all.at(best)) < 0.0 { best = group }
    }

    best
  })

  partition = Partition.new(nearest, count)
  if limits.allow_sizes(partition.sizes) { return partition }

  gaps = Vectors.filled_by(points.size(), count, (point, group) => {
    excess(axes, all.at(count + point), all.at(group), all.at(nearest[point]))
  })

  assign(points, gaps, limits)
}

// (x - a)² - (x - b)², as a difference times a sum.
fn excess(axes: [Axis], x: [F64], a: [F64], b: [F64]) -> F64 {
  var total = 0.0
  for at, axis in axes {
    (difference, sum) = (b[at] - a[at], (x[at] - a[at]) + (x[at] - b[at]))
    total += (difference * axis.over / axis.under) * (sum * axis.over / axis.under)
  }

  total
}
