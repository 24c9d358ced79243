// Picks the centers that an attempt begins with, and spreads them out by greedy k-means++.

import math
import random { Rng }
import /core/points { Points }
import /core/vectors { Vectors, squared_distance }

// Each center is one of the points. After the first, it's the best of a few candidates, which are
// drawn in proportion to their weight times their squared distance from the centers so far.
pub fn picked_centers(points: Points, count: Size, edit rng: Rng) -> Vectors {
  require count >= 1

  first = rng.weighted(points.weights) else panic("some point has weight")
  var centers = Vectors.new(points.vectors.dimensions)
  centers.push(points.vectors.at(first))

  // Each point's squared distance from its nearest center.
  var gaps = gaps_with(points, List.filled(points.size(), F64.infinity()), first)
  while centers.size < count {
    odds = List.filled_by(gaps.size, point => points.weights[point] * gaps[point])
    candidates = List.filled_by(candidate_count(count), _ => {
      // The weight may all be covered already. If there are more groups than distinct points, so
      // may every point, and then a center has to be repeated.
      point = rng.weighted(odds) else rng.weighted(gaps) else rng.below(gaps.size)
      Candidate { point, gaps: gaps_with(points, gaps, point) }
    })

    best = candidates.min_by(each => math.dot(points.weights, each.gaps))
      else panic("there are at least two candidates")
    centers.push(points.vectors.at(best.point))
    gaps = best.gaps
  }

  centers
}

data Candidate { point: Int, gaps: List<F64> }

// The usual choice, 2 + ln(count).
fn candidate_count(count: Size) -> Int {
  2 + (F64(count).ln().to_int() else panic("the count is at least 1"))
}

// Returns what the gaps would be if the point `chosen` became a center too.
fn gaps_with(points: Points, gaps: [F64], chosen: Int) -> List<F64> {
  center = points.vectors.at(chosen)
  List.filled_by(gaps.size, point => {
    min(gaps[point], squared_distance(points.vectors.at(point), center))
  })
}
