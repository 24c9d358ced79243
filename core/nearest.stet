// Finds each point's nearest center.

import ./vectors { Vectors, squared_distance }

// A tie goes to the center that comes first.
pub fn nearest_centers(points: Vectors, centers: Vectors) -> List<Int> {
  claim result.size == points.size

  List.filled_by(points.size, point => {
    var nearest = 0, least = F64.infinity()
    for group in 0..centers.size {
      distance = squared_distance(points.at(point), centers.at(group))
      if distance < least { (nearest, least) = (group, distance) }
    }

    nearest
  })
}
