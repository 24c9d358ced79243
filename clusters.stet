// Divides weighted points into groups by k-means, and compares group counts by silhouette.

pub module

import random { Rng }
import ./core/fit { Fit }
import ./core/kmeans { Plan }
import ./core/limits { Limits }
import ./core/measuring/measure { are_importances }
import ./core/measuring/space { Space }
import ./core/opening { are_centers, check_centers, first_groups }
import ./core/partition { size_of }
import ./core/placing/placing { is_batch }
import ./core/points
import ./core/problem
import ./core/scoring/silhouette
import ./core/summary { summary_of }

// The points to divide. Make them with `Points.new(vectors)` or
// `Points.weighted(vectors, weights)`.
pub type Points = points.Points

// What to keep of a grouping, to place newcomers in it. Its fields are plain numbers to store, and
// `Summary.new(centers, sizes, spreads, importances, max_size)` rebuilds it from them.
pub type Summary = summary.Summary

// Each newcomer's group in `memberships`, its measured distance from that group's center in
// `distances`, and the `summary` with its new sizes.
pub type Placement = placing.Placement

pub type Problem = problem.Problem

// From -1, for a point that's closer to another group, to 1 for one that's plainly in the right
// one.
pub type Silhouette = silhouette.Silhouette

pub type Positive = Int where it >= 1

pub data Options {
  // The fewest and the most points in a group, whatever they weigh. No group is ever empty.
  min_size: Int = 1,
  max_size: Int = Int.max_value(),

  // How many times to pick new centers and divide, for each count. The tightest result is kept.
  attempts: Positive = 10,

  // How many times an attempt may reassign the points before it stops, settled or not.
  max_rounds: Positive = 1000,

  // A difference along an axis counts as difference × importance ÷ spread. To standardize is to use
  // each axis's weighted standard deviation as its spread. Otherwise the spreads are all 1, and so
  // are the importances if there are none.
  standardize: Bool = false,
  importances: List<F64>? = none,

  // A center for each group to start from, in the caller's units, such as an earlier summary's.
  // There's then just one attempt, whatever the random numbers. Only `divide` takes them.
  starting_centers: List<List<F64>>? = none,
}

pub data Grouping {
  // Each point's group, from 0 to count() - 1, in the order of the points.
  memberships: List<Int>,

  // Each group's weighted mean, and how many points it has.
  centers: List<List<F64>>,
  sizes: List<Int>,

  // False if max_rounds ran out first. The sizes and centers are right either way.
  has_settled: Bool,

  summary: Summary,
}

pub fn Grouping.count(self) -> Size { @centers.size }

// One count's groups, with each point's silhouette and their weighted average. That's rounded to 12
// decimal places.
pub data Trial { grouping: Grouping, silhouettes: List<Silhouette>, average_silhouette: Silhouette }

pub fn Trial.count(self) -> Size { @grouping.count() }

// `tried` goes from the fewest groups to the most, and includes the recommended trial.
pub data Comparison { recommended: Trial, tried: List<Trial> }

// Divides the points into `count` groups. It fails if the size limits rule that count out, any
// starting centers are malformed, or the points can't be measured as the options ask.
pub fn divide(points: Points, count: Int, edit rng: Rng, options: Options = Options {}) -> Grouping
    fails Problem {
  spec is_fair = is_possible(count, points.size(), options)
    and options.suit(points)
    and if options.starting_centers is some(given) {
      are_centers(given, count, points.dimensions())
    }

  claim if succeeds { is_fair }
  claim if fails and is_fair {
    (options.measure() or options.starting_centers is not none) and fails :too_extreme
  }

  claim if succeeds {
    result.count() == count and result.is_valid(points.size(), options)
  }

  claim if succeeds { result.has_dimensions(points.dimensions()) }

  if not options.limits().allow_count(count, points.size()) { fail :impossible_count }
  if options.starting_centers is some(centers) { check_centers(centers, count, points) }
  space = Space.new(points, options.standardize, options.importances)
  if options.starting_centers is some(centers) {
    first = first_groups(points, centers, space.measure, options.limits())
    fit = kmeans.fit_from(space.measured(points), first, options.plan(rng.next()))
    return grouping_of(fit, points, space, options)
  }

  var fits = kmeans.best_fits(space.measured(points), [count], options.plan(rng.next()))
  grouping_of(fits.remove(0), points, space, options)
}

// Tries each count from `fewest` to `most` that the size limits allow, and fails if there's none.
// Each gets the groups that `divide` would give it. The time grows with the square of the points.
// It refuses starting centers, which suit only one count.
pub fn compare(
  points: Points,
  fewest: Int,
  most: Int,
  edit rng: Rng,
  options: Options = Options {},
) -> Comparison fails Problem {
  claim if options.starting_centers is not none { fails :centers_in_comparison }
  claim if succeeds { options.suit(points) }
  claim if fails and options.suit(points) and options.starting_centers is none {
    (options.measure() and fails :too_extreme)
      or every count in fewest..=most { not is_possible(count, points.size(), options) }
  }

  claim if succeeds {
    every count in fewest..=most {
      if is_possible(count, points.size(), options) {
        any trial in result.tried { trial.count() == count }
      }
    }
  }

  claim if succeeds {
    every trial in result.tried {
      fewest <= trial.count() <= most and trial.grouping.is_valid(points.size(), options)
    }
  }

  claim if succeeds {
    every trial in result.tried {
      trial.silhouettes.size == points.size() and trial.grouping.has_dimensions(points.dimensions())
    }
  }

  // The counts go from fewest to most, and none is repeated.
  claim if succeeds {
    every later, trial in result.tried {
      every earlier in 0..later { result.tried[earlier].count() < trial.count() }
    }
  }

  claim if succeeds {
    any trial in result.tried { identical(trial, result.recommended) }
  }

  claim if succeeds {
    every trial in result.tried { not trial.beats(result.recommended) }
  }

  if options.starting_centers is not none { fail :centers_in_comparison }
  if fewest > most { fail :empty_range }
  counts = possible_counts(fewest, most, points.size(), options)
  if counts.is_empty() { fail :impossible_count }

  space = Space.new(points, options.standardize, options.importances)
  tried = try_counts(points, space, counts, options, rng.next())
  Comparison { recommended: tried[best_index(tried)], tried }
}

// Sends each newcomer to its nearest center, if that leaves every group within the summary's limit.
// Otherwise they take the free seats at the least sum of weight × squared distance. Without
// weights, they all weigh the same.
pub fn place(summary: Summary, newcomers: [List<F64>], weights: [F64]? = none) -> Placement
    fails Problem {
  spec is_well_formed = is_batch(newcomers, summary)
    and if weights is some(given) { placing.are_batch_weights(given, newcomers.size) }

  claim if succeeds { is_well_formed and result.adds_to(summary, newcomers.size) }
  claim if is_well_formed {
    if newcomers.size > summary.free_seats() {
      fails :too_few_seats(free) and free == summary.free_seats()
    } else {
      succeeds or fails :too_extreme
    }
  }

  ones = List.filled(newcomers.size, 1.0)
  placing.place(summary, newcomers, weights else ones)
}

fn possible_counts(fewest: Int, most: Int, point_count: Size, options: Options) -> List<Int> {
  claim every count in result {
    fewest <= count <= most and is_possible(count, point_count, options)
  }

  claim every count in fewest..=most {
    if is_possible(count, point_count, options) { result.has(count) }
  }

  claim every later, count in result {
    every earlier in 0..later { result[earlier] < count }
  }

  var counts = List<Int>()
  for count in max(fewest, 1)..min(most, point_count) + 1 {
    if options.limits().allow_count(count, point_count) { counts.push(count) }
  }

  counts
}

fn try_counts(
  points: Points,
  space: Space,
  counts: [Int],
  options: Options,
  seed: u64,
) -> List<Trial> {
  proved require space.is_for(points)

  claim result.size == counts.size
  claim every index, trial in result {
    trial.count() == counts[index] and trial.grouping.is_valid(points.size(), options)
  }

  claim every trial in result {
    trial.silhouettes.size == points.size() and trial.grouping.has_dimensions(points.dimensions())
  }

  fits = kmeans.best_fits(space.measured(points), counts, options.plan(seed))
  var scores = silhouette.silhouettes(space.measured(points), fits)
  var tried = List<Trial>()
  for index, fit in take fits {
    tried.push(Trial {
      grouping: grouping_of(fit, points, space, options),
      average_silhouette: silhouette.average(points, scores[index]),
      silhouettes: replace(edit scores[index], []),
    })
  }

  tried
}

fn best_index(tried: [Trial]) -> Int {
  require not tried.is_empty()

  claim 0 <= result < tried.size and every trial in tried { not trial.beats(tried[result]) }

  var best = 0
  for index, trial in tried {
    (score, best_score) = (trial.average_silhouette, tried[best].average_silhouette)
    if score > best_score or (score == best_score and trial.count() < tried[best].count()) {
      best = index
    }
  }

  best
}

fn Options.limits(self) -> Limits { Limits { min_size: max(@min_size, 1), max_size: @max_size } }

fn Options.plan(self, seed: u64) -> Plan {
  Plan { limits: @limits(), attempts: @attempts, max_rounds: @max_rounds, seed }
}

fn grouping_of(take fit: Fit, points: Points, space: Space, options: Options) -> Grouping {
  proved require fit.centers.size >= 1
  proved require fit.is_valid(space.measured(points), fit.centers.size, options.limits())

  (centers, has_settled) = (space.centers(points, fit), fit.has_settled)
  (memberships, sizes) = fit.partition.into_parts()
  Grouping {
    summary: summary_of(centers, sizes, space.measure, options.max_size),
    memberships,
    centers,
    sizes,
    has_settled,
  }
}

// The claims above are written in terms of these definitions.

// There are enough points to give each group its least, and few enough to fit in the groups.
pub spec fn is_possible(count: Int, point_count: Int, options: Options) -> Bool {
  1 <= count <= point_count and count * options.min_size <= point_count <= count * options.max_size
}

// Any importances are right for these points.
pub spec fn Options.suit(self, points: Points) -> Bool {
  if @importances is some(importances) { are_importances(importances, points.dimensions()) }
}

// One of the measuring options is given.
pub spec fn Options.measure(self) -> Bool { @standardize or @importances is not none }

// Every point is in exactly one group, and no group is empty or outside the size limits. The
// summary is of the same groups.
pub spec fn Grouping.is_valid(self, point_count: Int, options: Options) -> Bool {
  @memberships.size == point_count
    and @sizes.size == @centers.size
    and identical(@summary.centers, @centers)
    and @summary.sizes == @sizes
    and @summary.max_size == options.max_size
    and (every group in @memberships { 0 <= group < @centers.size })
    and every group, size in @sizes {
      size == size_of(@memberships, group)
        and size >= 1
        and options.min_size <= size <= options.max_size
    }
}

// Each center has this many coordinates.
pub spec fn Grouping.has_dimensions(self, dimensions: Int) -> Bool {
  every center in @centers { center.size == dimensions }
}

// It has a better average silhouette, or the same one with fewer groups.
pub spec fn Trial.beats(self, other: Trial) -> Bool {
  @average_silhouette > other.average_silhouette
    or (@average_silhouette == other.average_silhouette and @count() < other.count())
}
