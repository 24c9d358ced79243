// Divides weighted points into groups by k-means.

pub module

import random { Rng }
import ./core/kmeans { Fit }
import ./core/limits { Limits }
import ./core/partition { size_of }
import ./core/points
import ./core/problem

// The points to divide. Make them with `Points.new(vectors)` or
// `Points.weighted(vectors, weights)`.
pub type Points = points.Points

pub type Problem = problem.Problem

pub type Positive = Int where it >= 1

pub data Options {
  // The fewest and the most points in a group, whatever they weigh. No group is ever empty.
  min_size: Int = 1,
  max_size: Int = Int.max_value(),

  // How many sets of starting centers to try for each count. The tightest result is kept.
  attempts: Positive = 10,

  // How many times an attempt may reassign the points before it stops, settled or not.
  max_rounds: Positive = 1000,
}

pub data Grouping {
  // Each point's group, from 0 to count() - 1, in the order of the points.
  memberships: List<Int>,

  // Each group's weighted mean, and how many points it has.
  centers: List<List<F64>>,
  sizes: List<Int>,

  // False if max_rounds ran out first. The sizes and centers are right either way.
  has_settled: Bool,
}

pub fn Grouping.count(self) -> Size { @centers.size }

// Divides the points into `count` groups. It fails if the size limits rule that count out.
pub fn divide(points: Points, count: Int, edit rng: Rng, options: Options = Options {}) -> Grouping
    fails Problem {
  claim succeeds == is_possible(count, points.size(), options)
  claim if succeeds {
    result.count() == count and result.is_valid(points.size(), options)
  }

  if not options.limits().allow_count(count, points.size()) { fail :impossible_count }
  Grouping.of(fit_for(points, count, options, rng.next()), points)
}

fn Options.limits(self) -> Limits { Limits { min_size: max(@min_size, 1), max_size: @max_size } }

// Each count has its own stream of random numbers, so its groups don't depend on what else is
// tried.
fn fit_for(points: Points, count: Size, options: Options, seed: u64) -> Fit {
  var rng = random.stream(seed, count)
  kmeans.best_fit(points, count, options.limits(), options.attempts, options.max_rounds, edit rng)
}

fn Grouping.of(fit: Fit, points: Points) -> Grouping {
  Grouping {
    memberships: fit.partition.memberships,
    centers: fit.unscaled_centers(points),
    sizes: fit.partition.sizes,
    has_settled: fit.has_settled,
  }
}

// The claims above are written in terms of these definitions.

// There are enough points to give each group its least, and few enough to fit in the groups.
pub spec fn is_possible(count: Int, point_count: Int, options: Options) -> Bool {
  1 <= count <= point_count and count * options.min_size <= point_count <= count * options.max_size
}

// Every point is in exactly one group, and no group is empty or outside the size limits.
pub spec fn Grouping.is_valid(self, point_count: Int, options: Options) -> Bool {
  @memberships.size == point_count
    and @sizes.size == @centers.size
    and (every group in @memberships { 0 <= group < @centers.size })
    and every group, size in @sizes {
      size == size_of(@memberships, group)
        and size >= 1
        and options.min_size <= size <= options.max_size
    }
}
