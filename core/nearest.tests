import random
import ./means { group_means }
import ./partition { Partition }
import ./points { Points }
import ./samples { grid_vectors }
import ./seeding { starting_centers }

// Checks every distance. It rounds them as the package does, since near ties have to agree too.
fn plain_nearest(points: Vectors, centers: Vectors) -> List<Int> {
  List.filled_by(points.size, point => {
    distances =
      List.filled_by(centers.size, group => squared_distance(points.at(point), centers.at(group)))
    distances.find_min_by(squared => squared) else panic("there's a center")
  })
}

fn vectors_of(rows: [List<F64>], unit: F64) -> Vectors {
  var vectors = Vectors.new(rows[0].size)
  for row in rows { vectors.push(row.map(x => x * unit)) }
  vectors
}

// Tenths turn ties into near ties, and the smallest units have squares that underflow.
const units = [1.0, 0.1, 1.0 / 3.0, 1e119, 1e-150, 1e-161, 3e-163]

test "skipping changes nothing as centers wander over a grid full of ties" (seed: Int) {
  var rng = random.new(seed)
  unit = units[rng.below(units.size)]
  dimensions = [1, 1, 2, 3, 20][rng.below(5)]
  side = rng.between(2, 12)
  points = vectors_of(grid_vectors(edit rng, 25, dimensions, side), unit)
  var rows = grid_vectors(edit rng, rng.between(1, 5), dimensions, side)
  var tracker = Tracker.new(points, vectors_of(rows, unit))
  expect tracker.nearest == plain_nearest(points, vectors_of(rows, unit))

  for _ in 0..20 {
    for _ in 0..rng.below(3) {
      rows[rng.below(rows.size)][rng.below(dimensions)] += F64(rng.between(-2, 2))
    }

    centers = vectors_of(rows, unit)
    tracker.follow(points, centers)
    expect tracker.nearest == plain_nearest(points, centers)
  }
}

// Moving straight at a point makes the triangle inequality exact, so only the margin is left.
test "skipping changes nothing as a center creeps up to a tie, and past it" {
  direction = each([1.0, 0.0], [0.3, 0.7], [1.0 / 3.0, 0.1])
  unit = each(units)
  steps = each(1, 7, 100)
  points = vectors_of([[0.0, 0.0]], unit)
  resting = copy direction.map(x => -x)
  var tracker = Tracker.new(points, vectors_of([direction.map(x => 2.0 * x), resting], unit))
  for step in 1..=steps + 1 {
    away = 2.0 - F64(step) / F64(steps)
    centers = vectors_of([direction.map(x => away * x), resting], unit)
    tracker.follow(points, centers)
    expect tracker.nearest == plain_nearest(points, centers)
  }
}

test "over a run of k-means, most points are skipped and none is misplaced" {
  var rng = random.new(3)
  points = Points.new(grid_vectors(edit rng, 1000, 2, 1000))
  var tracker = Tracker.new(points.vectors, starting_centers(points, 8, edit rng))
  var checked = 0
  for _ in 0..20 {
    centers = group_means(points, Partition.new(tracker.nearest, 8))
    checked += tracker.follow(points.vectors, centers)
    expect tracker.nearest == plain_nearest(points.vectors, centers)
  }

  expect checked < 20 * 1000 / 5
}
