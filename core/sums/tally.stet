// Running sums for each group, so that a round only pays for the points that move.
//
// They're rounded differently from the sums in `group_means`, which define the centers. So they
// only give estimates, and each estimate comes with a bound on its error.

import ../lanes/leaf { greater }
import ../nearest/assignment { Assignment }
import ../nearest/layout { Layout }
import ../points { Points }
import ../vectors { Estimate, Vectors, center_rounding, unrolled }

// Each group's points are summed as offsets from an origin that's near them.
pub type Tally { origins: Vectors, offsets: List<F64>, totals: List<Totals> }

data Totals {
  weight: F64 = 0.0,
  squares: F64 = 0.0,

  // Of all the points that ever came or went: their number, their weight, and the greatest squared
  // offset.
  visits: F64 = 0.0,
  turnover: F64 = 0.0,
  widest: F64 = 0.0,

  // Whether the origin is the group's exact mean, as it stays until a point comes or goes.
  is_centered: Bool = false,
}

pub simd fn Tally.new(
  points: Points,
  layout: Layout,
  assignment: Assignment,
  origins: Vectors,
) -> Tally {
  var tally = Tally {
    origins,
    offsets: List.filled(origins.size * origins.dimensions, 0.0),
    totals: List.filled(origins.size, Totals {}),
  }

  unrolled(origins.dimensions, dimensions => {
    for point, position in layout.positions {
      tally.add(
        assignment.group_at(position),
        points.vectors.sized(point, dimensions),
        points.weights[point],
      )
    }
  })

  tally
}

// The means have to be those that `group_means` gives for this assignment.
pub fn Tally.around_means(
  points: Points,
  layout: Layout,
  assignment: Assignment,
  means: Vectors,
) -> Tally {
  var tally = Tally.new(points, layout, assignment, means)
  for edit totals in tally.totals { totals.is_centered = true }
  tally
}

// Takes in the round's moves.
pub simd fn Tally.update(edit self, points: Points, layout: Layout, assignment: Assignment) {
  unrolled(@origins.dimensions, dimensions => {
    layout.visit(
      points,
      dimensions,
      assignment.departures,
      each => each.position,
      (departure, point) => {
        group = assignment.group_at(departure.position)
        if group == departure.group { return }
        vector = points.vectors.sized(point, dimensions)
        @add(departure.group, vector, -points.weights[point])
        @add(group, vector, points.weights[point])
      },
    )
  })
}

// A weightless point changes no sum, so it adds no error, however far away it is.
inline fn Tally.add(edit self, group: u32, vector: [F64], weight: F64) {
  if weight == 0.0 { return }
  origin = @origins.sized(group, vector.size)
  var squared = 0.0
  for axis, edit sum in @offsets.chunk(group, vector.size) {
    offset = vector[axis] - origin[axis]
    sum = weight.mul_add(offset, sum)
    squared = offset.mul_add(offset, squared)
  }

  edit totals = @totals[group]
  totals.weight += weight
  totals.squares += weight * squared
  totals.visits += 1.0
  totals.turnover += weight.abs()
  totals.widest = greater(totals.widest, squared)
  totals.is_centered = false
}

// The error in a group's mean, here and in `group_means` together, as a share of its greatest
// offset. It's none if the group has so little weight left that the sums are no use.
fn Totals.relative_error(self, dimensions: Size) -> F64? {
  error = 4.0 * (@visits + F64(dimensions + 4)) * F64.epsilon() * (@turnover / @weight)
  if @weight > 1e-100 and error < 1e-6 { error } else { none }
}

// This much more error covers products that underflow.
const underflow = 1e-150

pub fn Tally.means(self) -> Estimate? {
  var centers = copy @origins, error = 0.0, exact_groups = List<Size>()
  for group, totals in @totals {
    relative = try totals.relative_error(centers.dimensions)
    if totals.is_centered {
      exact_groups.push(group)
      continue
    }

    error = greater(error, relative * totals.widest.sqrt())
    offsets = @offsets.chunk(group, centers.dimensions)
    for axis, edit x in centers.at(group) { x += offsets[axis] / totals.weight }
  }

  Estimate { centers, error: error + underflow, exact_groups }
}

// Bounds on the weighted sum of squared distances from the points to their groups' centers.
pub data Cost { low: F64, high: F64 }

pub fn Tally.cost(self) -> Cost {
  estimate = @means() else return Cost { low: 0.0, high: F64.infinity() }
  dimensions = @origins.dimensions
  var cost = 0.0, error = 1e-290
  for group, totals in @totals {
    shift = @offsets.chunk(group, dimensions).sum(sum => (sum / totals.weight).powi(2))
    cost += totals.squares - totals.weight * shift

    relative = totals.relative_error(dimensions) else panic("the group has a mean")
    length = estimate.centers.at(group).sum(x => x.abs())
    misplaced = relative * totals.widest.sqrt() + underflow + center_rounding * length
    error += 4.0 * relative * totals.turnover * totals.widest + F64.epsilon() * cost.abs()
    error += 2.0 * totals.weight * misplaced * misplaced
  }

  Cost { low: cost - error, high: cost + error }
}
