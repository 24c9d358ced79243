// Measures points against centers that are in the caller's units: newcomers against a summary's
// centers, or the points to divide against starting centers.
//
// Differences are taken before they're stretched, so a point that's halfway between two centers
// is exactly tied. The other points only set a power of two, which changes no digits.

import ../problem { Problem }
import ../vectors { Vectors }
import ./measure { Axis, aligned, check_apart }

// `vectors` has the `count` centers, and then the points.
pub type Gauge { pub readonly axes: List<Axis>, pub readonly count: Size, vectors: Vectors }

// `lightest` is as for `check_apart`. Placing leaves it out, since it checks each cost.
pub fn Gauge.new(
  axes: [Axis],
  centers: [List<F64>],
  points: [List<F64>],
  lightest: F64 = 1.0,
) -> Gauge fails Problem {
  claim if succeeds {
    result.size() == points.size and result.count == centers.size
  } else {
    fails :too_extreme
  }

  given = Vectors.of(centers, centers[0].size)
  var all = copy given
  for point in points { all.push(point) }

  vectors = aligned(axes, all)
  check_apart(axes, given, vectors, lightest)
  Gauge { axes, count: centers.size, vectors }
}

pub fn Gauge.size(self) -> Int { @vectors.size - @count }

pub inline fn Gauge.at(self, point: Size) -> [F64] { @vectors.at(@count + point) }

// These two are aligned with each other, but not yet stretched.
pub fn Gauge.centers(self) -> Vectors {
  Vectors.filled_by(@count, @axes.size, (group, axis) => @vectors.coordinate(group, axis))
}

pub fn Gauge.points(self) -> Vectors {
  claim result.size == @size()

  Vectors.filled_by(@size(), @axes.size, (point, axis) => @at(point)[axis])
}

// The same centers, with just these points.
pub fn Gauge.subset(self, chosen: [Size]) -> Gauge {
  var vectors = @centers()
  for point in chosen { vectors.push(@at(point)) }
  Gauge { axes: @axes, count: @count, vectors }
}

// How many points a core takes at once.
const share = 256

// Returns each point's nearest center. A tie goes to the first.
pub fn Gauge.nearest(self) -> List<Int> {
  claim result.size == @size()

  var groups = List.filled(@size(), 0)
  groups.parallel_chunks(share, (first, edit chunk) => {
    for at, edit nearest in chunk {
      for group in 1..@count {
        if @excess(first + at, group, nearest) < 0.0 { nearest = group }
      }
    }
  })

  groups
}

// Returns a row for each point, with each center's excess over its nearest.
pub fn Gauge.gaps(self, nearest: [Int]) -> Vectors {
  var gaps = Vectors.filled_by(nearest.size, @count, (_, _) => 0.0)
  gaps.coordinates().parallel_chunks(share * @count, (start, edit chunk) => {
    for at, edit gap in chunk {
      point = (start + at) / @count
      gap = @excess(point, (start + at) % @count, nearest[point])
    }
  })

  gaps
}

// How much greater the squared distance is to one center than to the other, in proportion. For a
// distant point, the two squares themselves would round to the same number.
pub inline fn Gauge.excess(self, point: Size, group: Int, other: Int) -> F64 {
  (xs, ours, theirs) = (@at(point), @vectors.at(group), @vectors.at(other))
  var sum = 0.0
  for at, axis in @axes {
    (x, a, b) = (xs[at], ours[at], theirs[at])
    sum += axis.stretched(b - a) * axis.stretched((x - a) + (x - b))
  }

  sum
}
