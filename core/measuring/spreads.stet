// Each axis's weighted standard deviation, dividing by the total weight.

import math
import ../points { Points }
import ../problem { Problem }
import ../vectors { Vectors }

// Offsets are taken from the heaviest point. So an axis that doesn't vary gets exactly 0, and one
// that's far from 0 keeps its precision.
pub fn spreads_of(points: Points) -> List<F64> fails Problem {
  claim if fails { fails :too_extreme }

  heaviest = points.weights.find_max_by(weight => weight) else panic("there's a point")
  var spreads = List<F64>()
  for axis, anchor in points.vectors.at(heaviest) {
    // A weightless point may be so far away that it would set the wrong scale.
    offsets = Vectors.filled_by(points.size(), 1, (point, _) => {
      if points.weights[point] > 0.0 {
        points.vectors.coordinate(point, axis) - anchor
      } else {
        0.0
      }
    })

    spreads.push(deviation(points.with_rescaled_vectors(offsets)))
  }

  spreads
}

fn deviation(line: Points) -> F64 fails Problem {
  offsets = line.vectors.coordinates()
  if offsets.all(offset => offset == 0.0) { return 0.0 }

  total = line.weights.sum()
  mean = math.sum_of_pairs(line.weights, offsets, (weight, x) => weight * x) / total
  squares =
    math.sum_of_pairs(line.weights, offsets, (weight, x) => weight * (x - mean) * (x - mean))
  spread = line.unscaled([(squares / total).sqrt()])[0]
  if spread < F64.smallest_normal() or not spread.is_finite() { fail :too_extreme }
  spread
}
