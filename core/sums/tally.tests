import math { ExactSum }
import random { Rng }
import ../means { group_means }
import ../partition { Partition }
import ../rounding { Fuzzy, exactly, fuzzy_squared_distance }
import ../samples { Site, any_magnitude, any_points, centers_among, clumped_points }
import ../vectors { center_rounding, squared_distance }

// Group g always has the point at position g, so that none is ever empty.
fn dealt(layout: Layout, count: Size) -> Assignment {
  var assignment = Assignment.new(layout, count)
  for position in 0..layout.order.size { assignment.move(position, u32(position % count)) }
  assignment
}

test "the exact centers and cost stay within the bounds as points move" (seed: Int) {
  var rng = random.new(seed)
  count = rng.between(1, 4)
  points = any_points(edit rng, rng.between(count + 1, 50))
  layout = Layout.new(points.vectors, points.weights)
  var assignment = dealt(layout, count)
  var tally = Tally.new(points, layout, assignment, centers_among(edit rng, points, count))
  for _ in 0..6 {
    assignment.begin_round()
    for _ in 0..10 {
      assignment.move(rng.between(count, points.size() - 1), u32(rng.below(count)))
    }

    tally.update(points, layout, assignment)

    memberships = assignment.memberships(layout)
    exact = group_means(points, Partition.new(memberships, count))
    if tally.means() is some(estimate) {
      for group in 0..count {
        center = estimate.centers.at(group)
        expect squared_distance(center, exact.at(group)).sqrt() <= estimate.error_near(center, 0.0)
      }
    }

    var cost = ExactSum.new()
    for point, group in memberships {
      cost.add_product(
        points.weights[point],
        squared_distance(points.vectors.at(point), exact.at(group)),
      )
    }

    expect tally.cost().low <= cost.value() <= tally.cost().high
  }
}

test "a group's center is exact until a point comes or goes" (seed: Int) {
  var rng = random.new(seed)
  points = clumped_points(40, 2)
  layout = Layout.new(points.vectors, points.weights)
  var assignment = dealt(layout, 4)
  means = group_means(points, Partition.new(assignment.memberships(layout), 4))
  var tally = Tally.around_means(points, layout, assignment, means)

  position = rng.between(4, 39)
  (from, to) = (position % 4, rng.below(4))
  assignment.begin_round()
  assignment.move(position, u32(to))
  tally.update(points, layout, assignment)

  estimate = tally.means() else panic("every group has weight")
  exact = group_means(points, Partition.new(assignment.memberships(layout), 4))
  for group in 0..4 {
    expect estimate.exact_groups.has(group) == (from == to or (group != from and group != to))
    expect squared_distance(estimate.centers.at(group), exact.at(group)).sqrt()
      <= estimate.error_at(group)
  }
}

test "the bounds on an ordinary cost are tight" {
  var rng = random.new(1)
  points = clumped_points(300, 3)
  layout = Layout.new(points.vectors, points.weights)
  cost = Tally.new(points, layout, dealt(layout, 3), centers_among(edit rng, points, 3)).cost()
  expect cost.high < cost.low * (1.0 + 1e-9)
}

test "a weightless point widens no bound, however far away it is" {
  errors = [3.0, 1e30].map(wild => {
    points = Points.weighted([[0.0], [1.0], [2.0], [5.0], [wild]], [1.0, 1.0, 1.0, 1.0, 0.0])
    layout = Layout.new(points.vectors, points.weights)
    origins = Vectors.of([points.vectors.at(0)], 1)
    estimate = Tally.new(points, layout, Assignment.new(layout, 1), origins).means()
    points.unscaled([estimate?.error else panic("the group has weight")])
  })

  expect errors[0] == errors[1]
}

// One group's sums, with the steps and the roundings that a Tally takes.
type FuzzyTally { origin: List<F64>, offsets: List<Fuzzy>, weight: Fuzzy, squares: Fuzzy }

fn FuzzyTally.new(origin: [F64]) -> FuzzyTally {
  FuzzyTally {
    origin,
    offsets: origin.map(_ => exactly(0.0)),
    weight: exactly(0.0),
    squares: exactly(0.0),
  }
}

fn FuzzyTally.add(edit self, vector: [F64], weight: F64) {
  for axis, edit sum in @offsets {
    sum = sum.plus(exactly(vector[axis] - @origin[axis]).double().scaled(weight).double()).double()
  }

  @weight = @weight.plus(exactly(weight)).double()
  @squares = @squares.plus(fuzzy_squared_distance(vector, @origin).scaled(weight).double()).double()
}

// The most that the mean can be from the true one.
fn FuzzyTally.mean_error(self) -> F64 {
  var squared = 0.0
  for axis, sum in @offsets {
    squared += exactly(@origin[axis]).plus(sum.over(@weight).double()).double().error.powi(2)
  }

  squared.sqrt()
}

fn FuzzyTally.cost(self) -> Fuzzy {
  var shift = exactly(0.0)
  for sum in @offsets {
    mean = sum.over(@weight).double()
    shift = shift.plus(mean.times(mean).double()).double()
  }

  @squares.minus(@weight.times(shift).double()).double()
}

// Sums round worst if they're large from the start, and far from their origins. So the heaviest
// point is at one end, the next few outweigh it at the other, and the rest are light.
fn badly_rounding_points(edit rng: Rng) -> Points {
  site = Site.any(edit rng)
  end = site.vector(edit rng, 1.0)
  (heavy, light) = ([1, 30][rng.below(2)], [0, 3, 300][rng.below(3)])
  vectors = [end] + List.filled(heavy + light, end.map(x => 2.0 * site.origin * site.unit - x))
  lightest = any_magnitude(edit rng, -17.0, -1.0)
  Points.weighted(vectors, [1.0] + List.filled(heavy, 0.99) + List.filled(light, lightest))
}

test "a mean's and a cost's bounds cover the worst that rounding can do" (seed: Int) {
  var rng = random.new(seed)
  points = if rng.chance(0.5) {
    badly_rounding_points(edit rng)
  } else {
    any_points(edit rng, rng.between(2, 20))
  }

  layout = Layout.new(points.vectors, points.weights)
  (first, last) = (points.vectors.at(0), points.vectors.at(points.size() - 1))
  share = [0.0, 0.5, 1.0, 100.0][rng.below(4)]
  origin = List.filled_by(first.size, axis => first[axis] + share * (last[axis] - first[axis]))

  // A second group would take the points that leave, but its bounds would hide this one's.
  var tally =
    Tally.new(points, layout, Assignment.new(layout, 1), Vectors.of([origin], origin.size))
  var fuzzy = FuzzyTally.new(origin), stays = List.filled(points.size(), true)
  for point, weight in points.weights { fuzzy.add(points.vectors.at(point), weight) }
  for _ in 0..[0, 0, 3, 40][rng.below(4)] {
    point = rng.between(1, points.size() - 1)
    weight = if stays[point] { -points.weights[point] } else { points.weights[point] }
    tally.add(0, points.vectors.at(point), weight)
    fuzzy.add(points.vectors.at(point), weight)
    stays[point] = not stays[point]
  }

  estimate = tally.means() else return
  members = List.filled_by(points.size(), point => point).filter(point => stays[point])

  // `group_means` takes the same steps, from the heaviest point.
  anchor = members.max_by(point => points.weights[point]) else panic("the first point stays")
  var plain = FuzzyTally.new(points.vectors.at(anchor))
  for point in members { plain.add(points.vectors.at(point), points.weights[point]) }

  center = estimate.centers.at(0)
  allowed = estimate.error + center_rounding * center.sum(x => x * x).sqrt()
  expect fuzzy.mean_error() + plain.mean_error() <= allowed

  // The exact cost is around the plain mean, and each of its distances is rounded.
  distance_errors = members.sum(point => {
    points.weights[point] * fuzzy_squared_distance(points.vectors.at(point), center).error
  })

  worst = fuzzy.cost().error + distance_errors + plain.weight.value * plain.mean_error().powi(2)
  expect worst <= 0.5 * (tally.cost().high - tally.cost().low)
}

test "a mean's bound still holds if its points' squared offsets underflow" (seed: Int) {
  var rng = random.new(seed)
  specks = List<List<F64>>.filled_by(5, _ => [1e-290 * rng.normal()])
  points = Points.new(specks + [[1.0]])
  layout = Layout.new(points.vectors, points.weights)
  var assignment = Assignment.new(layout, 2)
  assignment.move(layout.positions[specks.size], 1)
  tally =
    Tally.new(points, layout, assignment, Vectors.of([[0.0], points.vectors.at(specks.size)], 1))

  estimate = tally.means() else panic("both groups have weight")
  exact = group_means(points, Partition.new(assignment.memberships(layout), 2))
  center = estimate.centers.at(0)
  expect (center[0] - exact.at(0)[0]).abs() <= estimate.error_near(center, 0.0)
}
