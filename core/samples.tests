// Inputs and plain versions that several modules' tests share.

import random { Rng }
import ./points { Points }
import ./vectors { Vectors }

// Whole coordinates from 0 to side - 1. A small side gives many ties and repeated points.
pub fn grid_vectors(edit rng: Rng, size: Size, dimensions: Size, side: Int) -> List<List<F64>> {
  List.filled_by(size, _ => List.filled_by(dimensions, _ => F64(rng.below(side))))
}

// Whole weights from 0 to 3, of which the first isn't 0.
pub fn small_weights(edit rng: Rng, size: Size) -> List<F64> {
  List.filled_by(size, point => F64(if point == 0 { 1 } else { rng.below(4) }))
}

// Centers at some of the points, which may repeat.
pub fn centers_among(edit rng: Rng, points: Points, count: Size) -> Vectors {
  var centers = Vectors.new(points.vectors.dimensions)
  for _ in 0..count { centers.push(points.vectors.at(rng.below(points.size()))) }
  centers
}

pub fn plain_squared_distance(a: [F64], b: [F64]) -> F64 {
  var total = 0.0
  for axis, x in a { total += (x - b[axis]) * (x - b[axis]) }
  total
}
