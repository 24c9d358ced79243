// How much each axis counts. A difference along one counts as difference × importance ÷ spread.

import ./leaf { greater }
import ./points { coordinate_exponent }
import ./problem { Problem }
import ./vectors { Vectors }

pub data Measure { spreads: List<F64>, importances: List<F64> }

pub fn check_importances(importances: [F64], dimensions: Size) fails Problem {
  claim succeeds == are_importances(importances, dimensions)

  if importances.size != dimensions { fail :wrong_importance_count }
  if importances.find_where(x => x < 0.0 or not x.is_finite()) is some(axis) {
    fail :bad_importance(axis)
  }

  if dimensions > 0 and not importances.any(x => x > 0.0) { fail :no_importance }
}

pub spec fn are_importances(importances: [F64], dimensions: Int) -> Bool {
  importances.size == dimensions
    and (every x in importances { x.is_finite() and x >= 0.0 })
    and (dimensions == 0 or any x in importances { x > 0.0 })
}

// An axis that counts for something. Its importance ÷ spread may not fit in an F64, so that's kept
// as fraction × 2^exponent.
pub data Axis { index: Size, fraction: F64, exponent: Int }

pub fn Measure.axes(self) -> List<Axis> {
  var axes = List<Axis>()
  for index, spread in @spreads {
    if spread == 0.0 or @importances[index] == 0.0 { continue }
    (over, under) = (@importances[index].frexp(), spread.frexp())
    (fraction, exponent) = (over.0 / under.0).frexp()
    axes.push(Axis { index, fraction, exponent: exponent + over.1 - under.1 })
  }

  axes
}

// Keeps the axes that count, and multiplies each by a power of two, which changes no digits. Once
// they're also multiplied by their `stretches`, distances are in proportion to the measured ones.
pub fn aligned(axes: [Axis], vectors: Vectors) -> Vectors {
  claim result.size == vectors.size

  tops = axes.filter_map(axis => {
    var largest = 0.0
    for at in 0..vectors.size {
      largest = greater(largest, vectors.coordinate(at, axis.index).abs())
    }

    if largest > 0.0 { largest.frexp().1 + axis.exponent } else { none }
  })

  // If every coordinate is 0, any shift will do.
  shift = coordinate_exponent - (tops.max() else 0)
  Vectors.filled_by(vectors.size, axes.size, (at, axis) => {
    vectors.coordinate(at, axes[axis].index).ldexp(axes[axis].exponent + shift)
  })
}

// Each is between a half and two. They're relative to the first, so that axes which count alike get
// exactly 1, and rounding splits none of their ties.
pub fn stretches(axes: [Axis]) -> List<F64> { axes.map(axis => axis.fraction / axes[0].fraction) }

// About 1e-250 of the largest aligned coordinate. Differences between larger ones can be squared.
const faint = 1e-130

// Fails if two of the `given` vectors differ, but only in coordinates that became faint when they
// were aligned. They would look the same. `scaled` begins with those vectors.
pub fn check_apart(axes: [Axis], given: Vectors, scaled: Vectors) fails Problem {
  claim if fails { fails :too_extreme }

  if not has_faint(axes, given, scaled) { return }
  var seen = Map<List<u64>, Size>()
  for at in 0..given.size {
    key = scaled.at(at).map(x => if x.abs() < faint { 0 } else { x.bits() })
    first = seen.get_or_insert(key, at)
    for place, axis in axes {
      differs = given.coordinate(at, axis.index) != given.coordinate(first, axis.index)
      if differs and key[place] == 0 { fail :too_extreme }
    }
  }
}

fn has_faint(axes: [Axis], given: Vectors, scaled: Vectors) -> Bool {
  for at in 0..given.size {
    for place, x in scaled.at(at) {
      if x.abs() < faint and given.coordinate(at, axes[place].index) != 0.0 { return true }
    }
  }

  false
}
