import random
import ./means { group_means }
import ./partition { Partition }
import ./points { Points }
import ./samples { grid_vectors }
import ./plain/seeding { starting_centers }

// Checks every distance. It rounds them as the package does, since near ties have to agree too.
fn plain_nearest(points: Vectors, centers: Vectors) -> List<Int> {
  List.filled_by(points.size, point => {
    distances =
      List.filled_by(centers.size, group => squared_distance(points.at(point), centers.at(group)))
    distances.find_min_by(squared => squared) else panic("there's a center")
  })
}

fn vectors_of(rows: [List<F64>], unit: F64) -> Vectors {
  var vectors = Vectors.new(rows[0].size)
  for row in rows { vectors.push(row.map(x => x * unit)) }
  vectors
}

// A tracker, together with what it follows.
type Follower { points: Vectors, layout: Layout, tracker: Tracker }

fn Follower.new(points: Vectors, centers: Vectors) -> Follower {
  layout = Layout.new(points, List.filled(points.size, 1.0))
  var follower = Follower {
    points,
    tracker: Tracker.new(layout, centers.size, points.dimensions),
    layout,
  }

  follower.follow(centers)
  follower
}

fn Follower.follow(edit self, centers: Vectors) -> ignorable Int {
  @tracker.follow(@points, @layout, Estimate.exact(centers))
}

fn Follower.nearest(self) -> List<Int> { @tracker.assignment.memberships(@layout) }

// Tenths turn ties into near ties. Squares underflow from 1e90 down in single precision, and for
// the smallest units in double.
const units = [
  1.0,
  0.1,
  1.0 / 3.0,
  1e119,
  F64(1).ldexp(380),
  1e105,
  1e97,
  1e90,
  1e-150,
  1e-161,
  3e-163,
]

test "skipping changes nothing as centers wander over a grid full of ties" (seed: Int) {
  var rng = random.new(seed)
  unit = units[rng.below(units.size)]
  dimensions = [1, 1, 2, 3, 20][rng.below(5)]
  side = rng.between(2, 12)
  points = vectors_of(grid_vectors(edit rng, 25, dimensions, side), unit)
  var rows = grid_vectors(edit rng, rng.between(1, 5), dimensions, side)
  var tracker = Follower.new(points, vectors_of(rows, unit))
  expect tracker.nearest() == plain_nearest(points, vectors_of(rows, unit))

  for _ in 0..20 {
    for _ in 0..rng.below(3) {
      rows[rng.below(rows.size)][rng.below(dimensions)] += F64(rng.between(-2, 2))
    }

    centers = vectors_of(rows, unit)
    tracker.follow(centers)
    expect tracker.nearest() == plain_nearest(points, centers)
  }
}

// Moving straight at a point makes the triangle inequality exact, so only the margin is left.
test "skipping changes nothing as a center creeps up to a tie, and past it" {
  direction = each([1.0, 0.0], [0.3, 0.7], [1.0 / 3.0, 0.1])
  unit = each(units)
  steps = each(1, 7, 100)
  points = vectors_of([[0.0, 0.0]], unit)
  resting = copy direction.map(x => -x)
  var tracker = Follower.new(points, vectors_of([direction.map(x => 2.0 * x), resting], unit))
  for step in 1..=steps + 1 {
    away = 2.0 - F64(step) / F64(steps)
    centers = vectors_of([direction.map(x => away * x), resting], unit)
    tracker.follow(centers)
    expect tracker.nearest() == plain_nearest(points, centers)
  }
}

test "over a run of k-means, most distances are skipped and no point is misplaced" {
  var rng = random.new(3)
  points = Points.new(grid_vectors(edit rng, 5000, 2, 1000))
  var tracker = Follower.new(points.vectors, starting_centers(points, 8, edit rng))
  var checked = 0
  for _ in 0..20 {
    centers = group_means(points, Partition.new(tracker.nearest(), 8))
    checked += tracker.follow(centers)
    expect tracker.nearest() == plain_nearest(points.vectors, centers)
  }

  expect checked < 20 * 5000 * 8 / 5
}

test "a point that's within the centers' error of a tie raises a doubt" {
  (unit, error) = (1e119, each(1e-13, 1e-3))
  var follower = Follower.new(vectors_of([[0.0], [5.0]], unit), vectors_of([[-1.0], [9.0]], unit))
  for (lead, is_doubtful) in [(1.9 * error, true), (2.5 * error, false), (0.0, true)] {
    estimate = Estimate { centers: vectors_of([[-1.0], [1.0 + lead]], unit), error: error * unit }
    follower.tracker.follow(follower.points, follower.layout, estimate)
    expect follower.tracker.has_doubts == is_doubtful
  }
}
