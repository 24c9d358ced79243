// Alternates between assigning the points and moving the centers to their groups' means.

import math { ExactSum }
import random { Rng }
import ./balance { balance }
import /core/limits { Limits }
import ./means { group_means, weights_in_groups }
import /core/partition { Partition }
import /core/points { Points }
import ./seeding { picked_centers }
import /core/vectors { Vectors, squared_distance }

pub data Fit { partition: Partition, centers: Vectors, has_settled: Bool }

// Starts afresh `attempts` times, and returns the fit whose points are closest to their centers.
pub fn best_fit(
  points: Points,
  count: Size,
  limits: Limits,
  attempts: Int,
  max_rounds: Int,
  edit rng: Rng,
) -> Fit {
  require limits.allow_count(count, points.size())

  var best = refine(points, picked_centers(points, count, edit rng), limits, max_rounds)
  for _ in 1..attempts {
    fit = refine(points, picked_centers(points, count, edit rng), limits, max_rounds)
    if fit.is_closer_than(best, points) { best = fit }
  }

  best
}

pub fn Fit.unscaled_centers(self, points: Points) -> List<List<F64>> {
  List.filled_by(@centers.size, group => points.unscaled(@centers.at(group)))
}

pub fn refine(points: Points, start: Vectors, limits: Limits, max_rounds: Int) -> Fit {
  require limits.allow_count(start.size, points.size())

  refine_groups(points, assign(points, gaps_to(points, start), limits), limits, max_rounds)
}

pub fn refine_groups(points: Points, first: Partition, limits: Limits, max_rounds: Int) -> Fit {
  var fit = Fit.around_means(points, first)

  // Rounding in the means can send the points around a cycle that gains nothing. Renewing this at
  // rounds 1, 2, 4, 8 and so on finds a cycle of any length.
  var checkpoint = groups_that_matter(points, fit.partition)
  for round in 0..max_rounds {
    next = assign(points, gaps_to(points, fit.centers), limits)
    groups = groups_that_matter(points, next)
    fit.has_settled = groups == groups_that_matter(points, fit.partition) or groups == checkpoint
    if fit.has_settled { break }
    if (round & (round - 1)) == 0 { checkpoint = groups }
    fit = Fit.around_means(points, next)
  }

  if all_have_weight(points, fit.partition) {
    seat_weightless(points, gaps_to(points, fit.centers), limits, edit fit.partition)
  }

  fit
}

// While every group has some weight, the weightless points don't move any center.
fn groups_that_matter(points: Points, partition: Partition) -> List<Int?> {
  ignores_weightless = all_have_weight(points, partition)
  List.filled_by(points.size(), point => {
    if ignores_weightless and points.weights[point] == 0.0 {
      none
    } else {
      some(partition.memberships[point])
    }
  })
}

fn all_have_weight(points: Points, partition: Partition) -> Bool {
  weights_in_groups(points, partition) == points.weights
}

// Checks every distance, and returns a row for each point.
pub fn gaps_to(points: Points, centers: Vectors) -> Vectors {
  Vectors.filled_by(points.size(), centers.size, (point, group) => {
    squared_distance(points.vectors.at(point), centers.at(group))
  })
}

pub fn nearest_centers(points: Points, centers: Vectors) -> List<Int> {
  least_gaps(gaps_to(points, centers))
}

// A tie goes to the center that comes first.
fn least_gaps(gaps: Vectors) -> List<Int> {
  List.filled_by(gaps.size, point => {
    gaps.at(point).find_min_by(gap => gap) else panic("there's a center")
  })
}

pub fn assign(points: Points, gaps: Vectors, limits: Limits) -> Partition {
  var partition = Partition.new(least_gaps(gaps), gaps.dimensions)
  if not limits.allow_sizes(partition.sizes) {
    balance(gaps, limits, points.weights.map(weight => some(weight)), edit partition)
  }

  seat_weightless(points, gaps, limits, edit partition)
  partition
}

// The weightless points share the seats that the others leave, at the least sum of squared
// distances.
fn seat_weightless(points: Points, gaps: Vectors, limits: Limits, edit partition: Partition) {
  for point, group in least_gaps(gaps) {
    if points.weights[point] == 0.0 { partition.move(point, group) }
  }

  if limits.allow_sizes(partition.sizes) { return }
  weights = points.weights.map(weight => if weight == 0.0 { some(1.0) } else { none })
  balance(gaps, limits, weights, edit partition)
}

fn Fit.around_means(points: Points, take partition: Partition) -> Fit {
  Fit { centers: group_means(points, partition), partition, has_settled: false }
}

fn Fit.is_closer_than(self, other: Fit, points: Points) -> Bool {
  var change = CostChange {}
  for point, weight in points.weights {
    change.add(weight, other.squared_gap(points, point), @squared_gap(points, point))
  }

  change.is_saving()
}

fn Fit.squared_gap(self, points: Points, point: Int) -> F64 {
  squared_distance(points.vectors.at(point), @centers.at(@partition.memberships[point]))
}

// A change in the sum of squared distances. It's summed exactly, so that a distant or heavy point
// can't hide the others. The unweighted sum breaks ties, which gives weightless points a say.
type CostChange { weighted: ExactSum = ExactSum.new(), unweighted: ExactSum = ExactSum.new() }

fn CostChange.add(edit self, weight: F64, before: F64, after: F64) {
  @weighted.add_product(weight, after)
  @weighted.add_product(weight, -before)
  @unweighted.add(after)
  @unweighted.add(-before)
}

fn CostChange.is_saving(self) -> Bool {
  weighted = @weighted.value()
  weighted < 0.0 or (weighted == 0.0 and @unweighted.value() < 0.0)
}
