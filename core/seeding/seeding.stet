// Picks the centers that an attempt begins with, and spreads them out by greedy k-means++.
//
// Each choice is first made from estimates that come with a bound on their error. Only if that's
// too close to call does it take a pass over all the points.

import math
import random { Rng }
import ../lanes/leaf { lesser }
import ../nearest/layout { Layout }
import ../points { Points }
import ../vectors { Vectors, squared_distance, unrolled }
import ./gaps { Gaps }

// Each center is one of the points. After the first, it's the best of a few candidates, which are
// drawn in proportion to their weight times their squared distance from the centers so far.
pub fn picked_centers(points: Points, layout: Layout, count: Size, edit rng: Rng) -> Vectors {
  require count >= 1

  claim result.size == count

  first = layout.lottery.draw(edit rng, point => points.weights[point])
    else rng.weighted(points.weights)
    else panic("some point has weight")
  var centers = Vectors.new(points.vectors.dimensions)
  centers.push(points.vectors.at(first))

  var gaps = Gaps.new(points, layout, first)
  while centers.size < count and not gaps.are_closed() {
    candidates = List.filled_by(candidate_count(count), _ => {
      gaps.draw(points, layout, edit rng) else draw_exactly(points, layout, gaps, edit rng)
    })

    best = gaps.clear_best(points, layout, candidates)
      else exact_best(points, gaps.all(layout), candidates)
    centers.push(points.vectors.at(best))
    if centers.size < count { gaps.add_center(points, layout, best) }
  }

  // There are more groups than distinct points. No candidate can gain anything, so the first wins.
  while centers.size < count {
    candidates = List.filled_by(candidate_count(count), _ => rng.below(points.size()))
    centers.push(points.vectors.at(candidates[0]))
  }

  centers
}

// Draws as many random numbers as `picked_centers` does, unless it has to repeat a center.
pub fn skip_seeding(count: Size, edit rng: Rng) {
  for _ in 0..1 + (count - 1) * candidate_count(count) { _ = rng.float() }
}

// The usual choice, 2 + ln(count).
fn candidate_count(count: Size) -> Int {
  2 + (F64(count).ln().to_int() else panic("the count is at least 1"))
}

// The weight may all be covered already, which leaves the weightless points.
fn draw_exactly(points: Points, layout: Layout, gaps: Gaps, edit rng: Rng) -> Int {
  rng.weighted(List.filled_by(points.size(), point => gaps.odds(points, layout, point)))
    else rng.weighted(gaps.all(layout))
    else panic("some gap is still open")
}

// Returns the first of the candidates that would leave the least weighted sum of gaps.
fn exact_best(points: Points, gaps: [F64], candidates: [Int]) -> Int {
  var narrowed = copy gaps
  costs = candidates.map(candidate => {
    unrolled(points.vectors.dimensions, dimensions => {
      center = points.vectors.sized(candidate, dimensions)
      for point, edit gap in narrowed {
        gap = lesser(gaps[point], squared_distance(points.vectors.sized(point, dimensions), center))
      }
    })

    math.dot(points.weights, narrowed)
  })

  candidates[costs.find_min_by(cost => cost) else panic("there are at least two candidates")]
}
