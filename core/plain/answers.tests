// This folder holds a plain version of the package, which skips nothing and uses one core. The
// package has to give the same answers, bit for bit, and these tests compare the two.

import clusters { Grouping, Options, Points, Summary }
import random { Rng }
import /core/limits { Limits }
import /core/partition { Partition }
import /core/samples {
  any_importances, any_limits, any_magnitude, any_points, centers_among, clumped_points,
  grid_vectors, lopsided_points, small_weights,
}
import /core/measuring/space { Space }
import /core/vectors { Vectors }
import ./kmeans
import ./means { leveled_means }
import ./opening
import ./silhouette

fn plain_divide(points: Points, count: Size, take rng: Rng, options: Options) -> Grouping {
  var stream = random.stream(rng.next(), count)
  limits = Limits { min_size: options.min_size, max_size: options.max_size }
  space = Space.new(points, options.standardize, options.importances)
  measured = space.measured(points)
  fit = if options.starting_centers is some(start) {
    first = opening.first_groups(points, start, space.measure, limits)
    last = kmeans.refine_groups(measured, first, limits, options.max_rounds)
    kmeans.Fit { ..last, centers: leveled_means(measured, last.partition) }
  } else {
    kmeans.best_fit(measured, count, limits, options.attempts, options.max_rounds, edit stream)
  }

  centers = if options.standardize or space.measure.importances.any(x => x != 1.0) {
    means_by_axis(points, fit.partition)
  } else {
    fit.unscaled_centers(points)
  }

  (sizes, measure) = (fit.partition.sizes, space.measure)
  Grouping {
    memberships: fit.partition.memberships,
    centers,
    sizes,
    has_settled: fit.has_settled,
    summary: Summary.new(centers, sizes, measure.spreads, measure.importances, options.max_size),
  }
}

fn means_by_axis(points: Points, partition: Partition) -> List<List<F64>> {
  var means = List.filled(partition.sizes.size, List<F64>())
  for axis in 0..points.vectors.dimensions {
    column = points.column(axis)
    for group, x in column.unscaled(leveled_means(column, partition).coordinates()) {
      means[group].push(x)
    }
  }

  means
}

fn within(limits: Limits) -> Options {
  Options { min_size: limits.min_size, max_size: limits.max_size }
}

fn check_divide(points: Points, count: Size, options: Options, seed: Int) {
  var rng = random.new(seed)
  grouping = clusters.divide(points, count, edit rng, options)
  expect grouping == plain_divide(points, count, random.new(seed), options)
}

fn check_compare(points: Points, fewest: Int, most: Int, options: Options, seed: Int) {
  var rng = random.new(seed)
  tried = clusters.compare(points, fewest, most, edit rng, options).tried
  partitions = tried.map(trial => Partition.new(trial.grouping.memberships, trial.count()))
  space = Space.new(points, options.standardize, options.importances)
  for index, scores in silhouette.silhouettes(space.measured(points), partitions) {
    trial = tried[index]
    expect trial.grouping == plain_divide(points, trial.count(), random.new(seed), options)
    expect trial.silhouettes == scores
    expect trial.average_silhouette == silhouette.average(points, scores)
  }
}

test "small copies of the benchmark's jobs get the plain answers" {
  match each(0..4) {
    0 => check_compare(clumped_points(300, 8), 2, 6, Options { attempts: 2 }, 1)
    1 => check_compare(
      clumped_points(300, 8),
      4,
      6,
      Options { min_size: 15, max_size: 90, attempts: 2 },
      2,
    )
    2 => check_divide(clumped_points(1500, 3), 20, Options { attempts: 2 }, 3)
    else => check_divide(
      clumped_points(600, 2),
      12,
      Options { min_size: 45, max_size: 55, attempts: 2 },
      4,
    )
  }
}

fn check_any_division(seed: Int) {
  var rng = random.new(seed)
  size = rng.between(1, [12, 60, 600][rng.below(3)])
  count = rng.between(1, min(size, [4, 20][rng.below(2)]))
  limits = any_limits(edit rng, size, count)
  options = Options {
    ..within(limits),
    attempts: rng.between(1, 3),
    max_rounds: [1, 3, 1000, 1000][rng.below(4)],
  }

  check_divide(any_points(edit rng, size), count, options, seed)
}

test "any division gets the plain answer" (seed: Int) { check_any_division(seed) }

test "everyday data with tight limits gets the plain answer" (seed: Int) {
  var rng = random.new(seed)
  (size, count) = (rng.between(40, 200), rng.between(2, 8))
  var vectors = grid_vectors(edit rng, size, 2, [12, 1_000_000][rng.below(2)])
  for _ in 0..rng.below(4) {
    vectors[rng.below(size)][rng.below(2)] *= any_magnitude(edit rng, 2.0, 9.0)
  }

  (spread, zeros) = ([0.0, 4.0][rng.below(2)], [0.0, 0.02, 0.3][rng.below(3)])
  weights = vectors.map(_ => if rng.chance(zeros) { 0.0 } else { 1.0 + spread * rng.float() })
  options = Options {
    min_size: [1, size / count - rng.below(3)][rng.below(2)],
    max_size: size.ceil_div(count) + rng.below(3),
    attempts: 2,
  }

  check_divide(Points.weighted(vectors, weights), count, options, seed)
}

test "lopsided data with size limits gets the plain answer" (seed: Int) {
  var rng = random.new(seed)
  (size, count) = (rng.between(40, 400), rng.between(2, 8))
  limits = any_limits(edit rng, size, count)
  options = Options { ..within(limits), attempts: 1 }
  check_divide(lopsided_points(edit rng, size), count, options, seed)
}

// With few other points, the wild ones become centers, or make up whole groups.
test "wild values that weigh 0 get the plain answer" (seed: Int) {
  var rng = random.new(seed)
  size = rng.between(3, [12, 300][rng.below(2)])
  count = rng.between(2, min(size, 8))
  var vectors = grid_vectors(edit rng, size, rng.between(1, 2), [3, 1_000_000][rng.below(2)])
  var weights = vectors.map(_ => F64(rng.between(1, 3)))
  wild = any_magnitude(edit rng, 1.0, [20.0, 240.0][rng.below(2)])
  for _ in 0..rng.between(1, [2, 2 * size][rng.below(2)]) {
    point = rng.between(1, size - 1)
    (vectors[point][0], weights[point]) = (wild * [1.0, -1.0, 1.0 + rng.float()][rng.below(3)], 0.0)
  }

  limits = any_limits(edit rng, size, count)
  options = Options { ..within(limits), attempts: 2, max_rounds: [1, 1000][rng.below(2)] }

  points = Points.weighted(vectors, weights)
  check_divide(points, count, options, seed)
  starting_centers = List.filled_by(count, _ => vectors[rng.below(size)])
  check_divide(points, count, Options { ..options, starting_centers }, seed)
}

test "evenly spaced numbers get the plain answer" (seed: Int) {
  var rng = random.new(seed)
  (size, count) = (rng.between(20, 300), rng.between(2, 8))
  (step, weight) = ([1.0, 1.0, 60.0, 0.1][rng.below(4)], [1.0, 1.0, 7.0, 0.1][rng.below(4)])
  var vectors = List<List<F64>>.filled_by(size, at => [step * F64(at)])
  if rng.chance(0.5) { rng.shuffle(edit vectors) }
  var weights = List.filled(size, weight)
  for _ in 0..rng.below(3) { weights[rng.below(size)] = F64(rng.below(3)) }

  limits = any_limits(edit rng, size, count)
  options = Options { ..within(limits), attempts: 2 }
  check_divide(Points.weighted(vectors, weights), count, options, seed)
}

test "the same one of three equal points is sent away as in the plain answer" {
  check_divide(Points.new([[0.0], [0.0], [0.0], [10.0]]), 2, Options { max_size: 2 }, each(1..4))
}

test "any comparison gets the plain answer" (seed: Int) {
  var rng = random.new(seed)
  points = any_points(edit rng, rng.between(2, 70))
  check_compare(points, rng.between(1, 2), rng.between(2, 5), Options { attempts: 2 }, seed)
}

test "measured points get the plain answer" (seed: Int) {
  var rng = random.new(seed)
  (size, dimensions) = (rng.between(12, 90), rng.between(1, 4))
  options = Options {
    max_size: [size, size.ceil_div(4)][rng.below(2)],
    attempts: 2,
    standardize: rng.chance(0.5),
    importances: any_importances(edit rng, dimensions),
  }

  vectors = grid_vectors(edit rng, size, dimensions, [3, 1000][rng.below(2)])
  check_compare(Points.weighted(vectors, small_weights(edit rng, size)), 3, 4, options, seed)
}

test "more attempts than are made at once get the plain answer" {
  check_divide(clumped_points(70, 2), 9, Options { attempts: 70 }, each(1..4))
}

test "attempts that have to repeat a center get the plain answer" {
  points = Points.new(List.filled_by(each(1, 3, 70), point => [F64(point % 2)]))
  check_divide(points, min(points.size(), 3), Options {}, 1)
}

test "several regions of points, in more groups than fit in one mask, get the plain answer" {
  set_time_limit(120s)
  (min_size, max_size) = each((1, 4200), (40, 80))
  options = Options { min_size, max_size, attempts: 1, max_rounds: 3 }
  check_divide(clumped_points(4200, 3), 70, options, 5)
}

// The outlier leads the forecast to prices that are too large for single precision.
test "a stand-in for missing data, with only a lower limit, gets the plain answer" {
  var rng = random.new(each(0..4))
  var vectors = List.filled_by(43, _ => List.filled_by(3, _ => rng.normal()))
  vectors[0][0] = 1e80
  check_divide(Points.new(vectors), 14, Options { min_size: 3, attempts: 2 }, 1)
}

// Some of the points, which may repeat, or spots between, beside or far beyond them.
fn any_start(edit rng: Rng, points: Points, count: Size) -> List<List<F64>> {
  (near, other) = (centers_among(edit rng, points, count), centers_among(edit rng, points, count))
  shares = [
    0.0,
    0.5,
    rng.float(),
    [0.0, 1.0, -3.0, any_magnitude(edit rng, 0.0, 11.0)][rng.below(4)],
  ]
  kinds = rng.between(1, 4)
  List.filled_by(count, group => {
    (a, b) = (points.unscaled(near.at(group)), points.unscaled(other.at(group)))
    share = shares[rng.below(kinds)]
    List.filled_by(a.size, axis => a[axis] + share * (b[axis] - a[axis]))
  })
}

fn check_any_start(seed: Int) {
  var rng = random.new(seed)
  size = rng.between(1, [12, 60, 400][rng.below(3)])
  count = rng.between(1, min(size, [4, 20][rng.below(2)]))
  (points, limits) = (any_points(edit rng, size), any_limits(edit rng, size, count))
  var options = Options {
    ..within(limits),
    max_rounds: [1, 1, 3, 1000][rng.below(4)],
    standardize: rng.chance(0.3),
    starting_centers: any_start(edit rng, points, count),
  }

  if rng.chance(0.3) {
    options.importances = any_importances(edit rng, points.vectors.dimensions)
  }

  if points.has_vanishing_weight {
    expect clusters.divide(points, count, edit rng, options) fails :too_extreme
    return
  }

  // A point at 1e80 makes coordinates near 1e-200 too faint to measure. Any other refusal has to be
  // the measure's own, such as of a spread that's too small.
  check_divide(points, count, options, seed) catch :too_extreme {
    if not points.vectors.coordinates().any(x => 0.0 < x.abs() < 1e-100) {
      expect Space.new(points, options.standardize, options.importances) fails :too_extreme
    }
  }
}

test "any division from starting centers gets the plain answer" (seed: Int) {
  check_any_start(seed)
}

// Nothing is rounded in the first assignment, so its way of measuring can't matter.
test "whole starting centers get the groups that they would if dividing had picked them" (
  seed: Int,
) {
  var rng = random.new(seed)
  (size, dimensions) = (rng.between(6, 120), rng.between(1, 3))
  (count, side) = (rng.between(1, 6), [3, 10, 1000][rng.below(3)])
  vectors = grid_vectors(edit rng, size, dimensions, side)
  centers = grid_vectors(edit rng, count, dimensions, side * rng.between(1, 2))
  (weights, limits) = (small_weights(edit rng, size), any_limits(edit rng, size, count))
  options = Options { ..within(limits), starting_centers: centers }

  points = Points.weighted(vectors, weights)
  start = Vectors.filled_by(count, dimensions, (group, axis) => {
    centers[group][axis] / points.unscaled([1.0])[0]
  })

  expect clusters.divide(points, count, edit rng, options).memberships
    == kmeans.refine(points, start, limits, options.max_rounds).partition.memberships
}

test "a spread that's too small to keep is refused with starting centers too" {
  check_any_start(each(702, 11_582))
}
