// How much each axis counts. A difference along one counts as difference × importance ÷ spread.

import ../lanes/leaf { greater }
import ../points { coordinate_exponent }
import ../problem { Problem }
import ../vectors { Vectors }

pub data Measure { spreads: List<F64>, importances: List<F64> }

pub fn check_importances(importances: [F64], dimensions: Size) fails Problem {
  claim succeeds == are_importances(importances, dimensions)

  if importances.size != dimensions { fail :wrong_importance_count }
  if importances.find_where(x => x < 0.0 or not x.is_finite()) is some(axis) {
    fail :bad_importance(axis)
  }

  if dimensions > 0 and not importances.any(x => x > 0.0) { fail :no_importance }
}

pub spec fn are_importances(importances: [F64], dimensions: Int) -> Bool {
  importances.size == dimensions
    and (every x in importances { x.is_finite() and x >= 0.0 })
    and (dimensions == 0 or any x in importances { x > 0.0 })
}

// It's infinite if it, or a difference along an axis that counts, is too large for an F64.
pub fn Measure.distance(self, a: [F64], b: [F64]) -> F64 {
  var distance = 0.0
  for index, spread in @spreads {
    if not @counts(index) { continue }
    (gap, over, under) =
      ((a[index] - b[index]).frexp(), @importances[index].frexp(), spread.frexp())
    distance = distance.hypot((gap.0 * over.0 / under.0).ldexp(gap.1 + over.1 - under.1))
  }

  distance
}

fn Measure.counts(self, axis: Int) -> Bool { @spreads[axis] > 0.0 and @importances[axis] > 0.0 }

// An axis that counts. Its importance ÷ spread is in proportion to over ÷ under × 2^exponent, which
// may not fit in an F64. The three are kept apart so that rounding splits as few ties as it can.
pub data Axis { index: Size, over: F64, under: F64, exponent: Int }

// It changes the length by less than a factor of 2.
pub inline fn Axis.stretched(self, length: F64) -> F64 { length * @over / @under }

pub fn Measure.axes(self) -> List<Axis> {
  indexes = List.filled_by(@spreads.size, index => index).filter(index => @counts(index))
  axes = indexes.map(index => {
    (importance, spread) = (@importances[index].frexp(), @spreads[index].frexp())
    Axis { index, over: importance.0, under: spread.0, exponent: importance.1 - spread.1 }
  })

  // Stretching them all alike would only add rounding.
  are_alike = axes.all(axis => axis.over == axes[0].over and axis.under == axes[0].under)
  if are_alike { axes.map(axis => Axis { ..axis, over: 1.0, under: 1.0 }) } else { axes }
}

// Keeps the axes that count, and multiplies each by a power of two, which changes no digits. Once
// they're also stretched, distances are in proportion to the measured ones.
pub fn aligned(axes: [Axis], vectors: Vectors) -> Vectors {
  claim result.size == vectors.size

  tops = axes.filter_map(axis => {
    var largest = 0.0
    for at in 0..vectors.size {
      largest = greater(largest, vectors.coordinate(at, axis.index).abs())
    }

    if largest > 0.0 { largest.frexp().1 + axis.exponent } else { none }
  })

  // If every coordinate is 0, any shift will do.
  shift = coordinate_exponent - (tops.max() else 0)
  Vectors.filled_by(vectors.size, axes.size, (at, axis) => {
    vectors.coordinate(at, axes[axis].index).ldexp(axes[axis].exponent + shift)
  })
}

// Finishes measuring vectors that were aligned.
pub fn stretched(axes: [Axis], take vectors: Vectors) -> Vectors {
  claim result.size == old vectors.size

  for at in 0..vectors.size {
    for axis, edit x in vectors.at(at) { x = axes[axis].stretched(x) }
  }

  vectors
}

// About 1e-250 of the largest aligned coordinate. Differences between larger ones can be squared.
const faint_alone = 1e-130

// Such a square also has to keep its digits when it's multiplied by the `lightest` weight.
fn faint_with(lightest: F64) -> F64 { greater(faint_alone, 1e-136 / lightest.sqrt()) }

// Fails if two of the `given` vectors differ, but only in coordinates that became faint when they
// were aligned. They would look the same, or cost the same. `scaled` begins with those vectors, and
// `lightest` is the least weight but 0, as a share of the largest.
pub fn check_apart(axes: [Axis], given: Vectors, scaled: Vectors, lightest: F64) fails Problem {
  claim if fails { fails :too_extreme }

  faint = faint_with(lightest)
  if not has_faint(axes, given, scaled, faint) { return }
  var seen = Map<List<u64>, Size>()
  for at in 0..given.size {
    key = scaled.at(at).map(x => if x.abs() < faint { 0 } else { x.bits() })
    first = seen.get_or_insert(key, at)
    for place, axis in axes {
      differs = given.coordinate(at, axis.index) != given.coordinate(first, axis.index)
      if differs and key[place] == 0 { fail :too_extreme }
    }
  }
}

fn has_faint(axes: [Axis], given: Vectors, scaled: Vectors, faint: F64) -> Bool {
  for at in 0..given.size {
    for place, x in scaled.at(at) {
      if x.abs() < faint and given.coordinate(at, axes[place].index) != 0.0 { return true }
    }
  }

  false
}
