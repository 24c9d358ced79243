// All that has to be kept of a grouping to place newcomers in it.

import ./measuring/measure { Measure, are_importances, check_importances }
import ./problem { Problem }

pub type Summary {
  // Each group's center, in the caller's units, and how many members it has.
  pub readonly centers: List<List<F64>>,
  pub readonly sizes: List<Int>,

  // A difference along an axis counts as difference × importance ÷ spread.
  pub readonly spreads: List<F64>,
  pub readonly importances: List<F64>,

  // The most members that a group may have. It's `Int.max_value()` if there's no limit.
  pub readonly max_size: Int,
}
  claim @centers.size >= 1 and @sizes.size == @centers.size
  claim every size in @sizes { 1 <= size <= @max_size }

// Rebuilds a summary from its numbers, perhaps with another limit.
pub fn Summary.new(
  centers: [List<F64>],
  sizes: [Int],
  spreads: [F64],
  importances: [F64],
  max_size: Int,
) -> Summary fails Problem {
  claim succeeds == is_summary(centers, sizes, spreads, importances, max_size)
  claim if succeeds {
    identical(result.centers, centers)
      and result.sizes == sizes
      and identical(result.spreads, spreads)
      and identical(result.importances, importances)
      and result.max_size == max_size
  }

  if centers.is_empty() { fail :no_groups }
  if sizes.size != centers.size or centers.any(center => center.size != spreads.size) {
    fail :lengths_disagree
  }

  if centers.find_where(center => not center.all(x => x.is_finite())) is some(group) {
    fail :bad_center(group)
  }

  if spreads.find_where(x => x < 0.0 or not x.is_finite()) is some(axis) { fail :bad_spread(axis) }
  check_importances(importances, spreads.size)
  if sizes.find_where(size => size < 1 or size > max_size) is some(group) { fail :bad_size(group) }
  Summary { centers, sizes, spreads, importances, max_size }
}

// What a format such as JSON writes for a summary. Without it, a caller couldn't save a grouping.
// One that's read back is checked as `Summary.new` checks it.
pub data Numbers {
  centers: List<List<F64>>,
  sizes: List<Int>,
  spreads: List<F64>,
  importances: List<F64>,
  max_size: Int,
}

pub Summary is StandIn {
  fn stand_in(self) -> Numbers {
    Numbers {
      centers: @centers,
      sizes: @sizes,
      spreads: @spreads,
      importances: @importances,
      max_size: @max_size,
    }
  }

  fn from_stand_in(take numbers: Numbers) -> Summary? {
    Numbers { centers, sizes, spreads, importances, max_size } = numbers
    Summary.new(centers, sizes, spreads, importances, max_size) catch _ { return none }
  }
}

// For groups that the package has just made.
pub fn summary_of(centers: [List<F64>], sizes: [Int], measure: Measure, max_size: Int) -> Summary {
  proved require centers.size >= 1 and sizes.size == centers.size
  proved require every size in sizes { 1 <= size <= max_size }

  Summary { centers, sizes, spreads: measure.spreads, importances: measure.importances, max_size }
}

internal fn Summary.measure(self) -> Measure {
  Measure { spreads: @spreads, importances: @importances }
}

pub spec fn Summary.free_seats(self) -> Int { @sizes.sum(size => @max_size - size) }

// The same groups, with this many more members in each.
internal fn Summary.grown(self, more: [Int]) -> Summary {
  proved require more.size == @sizes.size
  proved require every group, size in @sizes { 0 <= more[group] <= @max_size - size }

  Summary { ..self, sizes: List.filled_by(@sizes.size, group => @sizes[group] + more[group]) }
}

pub spec fn is_summary(
  centers: [List<F64>],
  sizes: [Int],
  spreads: [F64],
  importances: [F64],
  max_size: Int,
) -> Bool {
  centers.size >= 1
    and sizes.size == centers.size
    and (every center in centers {
      center.size == spreads.size and every x in center { x.is_finite() }
    })
    and (every spread in spreads { spread.is_finite() and spread >= 0.0 })
    and are_importances(importances, spreads.size)
    and every size in sizes { 1 <= size <= max_size }
}
