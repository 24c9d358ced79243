// Inputs and plain versions that several modules' tests share.

import random { Rng }
import ./points { Points }
import ./vectors { Vectors }

// Whole coordinates from 0 to side - 1. A small side gives many ties and repeated points.
pub fn grid_vectors(edit rng: Rng, size: Size, dimensions: Size, side: Int) -> List<List<F64>> {
  List.filled_by(size, _ => List.filled_by(dimensions, _ => F64(rng.below(side))))
}

// Whole weights from 0 to 3, of which the first isn't 0.
pub fn small_weights(edit rng: Rng, size: Size) -> List<F64> {
  List.filled_by(size, point => F64(if point == 0 { 1 } else { rng.below(4) }))
}

// Centers at some of the points, which may repeat.
pub fn centers_among(edit rng: Rng, points: Points, count: Size) -> Vectors {
  var centers = Vectors.new(points.vectors.dimensions)
  for _ in 0..count { centers.push(points.vectors.at(rng.below(points.size()))) }
  centers
}

pub fn plain_squared_distance(a: [F64], b: [F64]) -> F64 {
  var total = 0.0
  for axis, x in a { total += (x - b[axis]) * (x - b[axis]) }
  total
}

// One point's silhouette, straight from its definition.
pub fn plain_silhouette(
  vectors: [List<F64>],
  weights: [F64],
  memberships: [Int],
  point: Int,
) -> F64 {
  var inside: F64? = none, outside = List<F64>()
  for group in Set.of(memberships) {
    members = List.filled_by(vectors.size, each => each).filter(each => memberships[each] == group)
    is_weightless = members.all(each => weights[each] == 0.0)
    var sum = 0.0, total = 0.0
    for other in members.filter(each => each != point) {
      weight = if is_weightless { 1.0 } else { weights[other] }
      sum += weight * plain_squared_distance(vectors[point], vectors[other]).sqrt()
      total += weight
    }

    if total == 0.0 { continue }
    if group == memberships[point] { inside = sum / total } else { outside.push(sum / total) }
  }

  a = inside else return 0.0
  b = outside.min() else return 0.0
  if a < b { 1.0 - a / b } else if a > b { b / a - 1.0 } else { 0.0 }
}
