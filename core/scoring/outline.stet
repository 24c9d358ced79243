// Bounds a point's mean distance to a group, without visiting the group's members.
//
// Let Q be the squared distance to a member that's drawn by weight. The mean distance is at most
// the root of E[Q], by Jensen's inequality, and at least the root of E[Q]^3 / E[Q^2], by Hölder's.
// Both follow from the point's distance to the group's mean, and a few moments of the group.

import ../fit { Fit }
import ../lanes/pack { Pack, filled, row_size, rows }
import ../points { Points, unit }
import ../vectors { unrolled }

// Lengths here are multiplied by `unit`, so that their sixth powers are finite.
pub type Outline {
  // The mean is the center plus the correction, which matters far from the origin.
  center: List<F64>,
  correction: List<F64>,

  // At a squared distance s from the mean, Q's mean is s + spread, and its variance is at most
  // variance_slope * s + least_variance.
  spread: F64,
  variance_slope: F64,
  least_variance: F64,
}

// Takes the least weight of a point in each group, and the weight of each whole group.
pub simd fn outlines(points: Points, fit: Fit, least: [F64], totals: [F64]) -> List<Outline> {
  centers = fit.centers
  var corrections = List.filled(centers.size * centers.dimensions, 0.0)
  var moments = List.filled(centers.size, Moments.new(centers.dimensions))
  var spare = List.filled(centers.dimensions, 0.0)
  unrolled(centers.dimensions, dimensions => {
    for point, group in fit.partition.memberships {
      (vector, center) = (points.vectors.sized(point, dimensions), centers.sized(group, dimensions))
      share = (points.weights[point] + least[group]) / totals[group]
      for axis, edit x in corrections.chunk(group, dimensions) {
        x += share * ((vector[axis] - center[axis]) * unit)
      }
    }

    edit offset = spare[..dimensions]
    for point, group in fit.partition.memberships {
      (vector, center) = (points.vectors.sized(point, dimensions), centers.sized(group, dimensions))
      for axis, x in corrections.chunk(group, dimensions) {
        offset[axis] = (vector[axis] - center[axis]) * unit - x
      }

      moments[group].add(offset, (points.weights[point] + least[group]) / totals[group])
    }
  })

  List.filled_by(centers.size, group => {
    moments[group].outline(centers.at(group), corrections.chunk(group, centers.dimensions))
  })
}

// Weighted means over a group, where r is a member's offset from the group's mean.
type Moments {
  second: F64 = 0.0,  // |r|^2
  third: List<F64>,   // r |r|^2
  fourth: F64 = 0.0,  // |r|^4
  covariance: List<F64>,
}

// With more dimensions than this, a covariance costs more than it saves, and is left empty.
const most_covaried = 16

fn Moments.new(dimensions: Size) -> Moments {
  Moments {
    third: List.filled(dimensions, 0.0),
    covariance: List.filled(
      if dimensions <= most_covaried { dimensions * dimensions } else { 0 },
      0.0,
    ),
  }
}

inline fn Moments.add(edit self, offset: [F64], share: F64) {
  squared = offset.sum(x => x * x)
  @second += share * squared
  @fourth += share * squared * squared
  for axis, x in offset { @third[axis] += share * squared * x }

  if offset.size > most_covaried { return }
  for axis, x in offset {
    for other, edit sum in @covariance.chunk(axis, offset.size) { sum += share * x * offset[other] }
  }
}

// At an offset v, Q's variance is 4 v·covariance·v - 4 v·third + fourth - second^2.
fn Moments.outline(self, center: [F64], correction: [F64]) -> Outline {
  // No direction varies more than the covariance's largest row, or than all directions together.
  widest =
    @covariance.chunks(max(center.size, 1)).map(row => row.sum(x => x.abs())).max() else @second

  // 2 |v| is at most |v|^2 / length + length, for any length.
  length = 2.0 * @second.sqrt() + 1e-100
  skew = 2.0 * @third.sum(x => x * x).sqrt()
  Outline {
    center,
    correction,
    spread: @second,
    variance_slope: 4.0 * widest + skew / length,
    least_variance: @fourth - @second * @second + skew * length,
  }
}

// Returns each point's squared distance from the group's mean, which the bounds below take.
pub inline fn Outline.gaps(self, coordinates: [Pack]) -> Pack {
  var gaps = filled(0.0)
  for axis, along in coordinates {
    (center, correction) = (@center[axis], @correction[axis])
    for row in 0..rows {
      for lane in 0..row_size {
        offset = (along[row][lane] - center) * unit - correction
        gaps[row][lane] += offset * offset
      }
    }
  }

  gaps
}

// The most that the mean distance can be, squared.
pub inline fn Outline.reach(self, gap: F64) -> F64 { gap + @spread }

// Whether the mean distance is certainly more than the root of `reach`. It's also at least the
// distance to the mean. Nothing is certain of a gap so small that its powers may have underflowed.
pub inline fn Outline.is_beyond(self, gap: F64, reach: F64) -> Bool {
  mean = gap + @spread
  mean_square = mean * mean + @variance_slope * gap + @least_variance
  (gap > 1e-80) & ((gap > reach) | (mean * mean * mean > reach * mean_square))
}
