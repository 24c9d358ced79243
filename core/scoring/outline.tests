import random { Rng }
import ../lanes/pack { coordinates_of }
import ../partition { Partition }
import ../samples { Site, any_magnitude }
import ../vectors { Vectors, squared_distance }

// A group, and a point to measure it from. Lengths are in an outline's units.
type View { outline: Outline, gap: F64, distances: List<F64>, shares: List<F64> }

fn View.new(members: [List<F64>], weights: [F64], place: fn(Points, Vectors) -> List<F64>) -> View {
  points = Points.weighted(members, weights)
  fit = Fit.around_means(points, Partition.new(List.filled(members.size, 0), 1))
  total = points.weights.sum()
  outline = outlines(points, fit, [0.0], [total])[0]
  vector = place(points, fit.centers)
  View {
    gap: outline.gaps(coordinates_of(Vectors.of([vector], vector.size), [0]))[0][0],
    outline,
    distances: List.filled_by(
      members.size,
      at => squared_distance(vector, points.vectors.at(at)).sqrt() * unit,
    ),
    shares: points.weights.map(weight => weight / total),
  }
}

// The bounds are exact for some groups in two places, seen from along the line through them: from
// one of those places, from midway, or from twice their spread away.
fn View.any(edit rng: Rng) -> View {
  site = Site { ..Site.any(edit rng), origin: [0.0, 1e3][rng.below(2)] }
  var members = if rng.chance(0.5) {
    List<List<F64>>.filled_by(2, end => List.filled(site.dimensions, site.origin + F64(end)))
  } else {
    List.filled_by(rng.between(1, 6), _ => site.vector(edit rng, 1.0))
  }

  // A huge coordinate that they all share makes the distances' sixth powers underflow.
  if rng.chance(0.2) {
    shared = max(members[0][0].abs(), 1.0) * any_magnitude(edit rng, 48.0, 56.0)
    for edit member in members { member.push(shared) }
  }

  is_even = rng.chance(0.3)
  weights = members.map(_ => if is_even { 1.0 } else { any_magnitude(edit rng, -2.0, 0.0) })
  twice_spread = 2.0 * (weights[0] / weights[weights.size - 1]).sqrt()
  anywhere = any_magnitude(edit rng, -3.0, 3.0)
  along = [1.0, -1.0][rng.below(2)] * [0.0, 1.0, twice_spread, anywhere][rng.below(4)]
  View.new(members, weights, (points, centers) => {
    List.filled_by(centers.dimensions, axis => {
      mean = centers.coordinate(0, axis)
      mean + along * (points.vectors.coordinate(0, axis) - mean)
    })
  })
}

fn View.mean_of(self, term: fn(F64) -> F64) -> F64 {
  var sum = 0.0
  for at, distance in @distances { sum += @shares[at] * term(distance) }
  sum
}

// The least margin that `Survey.needs` leaves for rounding.
const margin = 1.0 + 2e-12

test "the mean distance is between its bounds" (seed: Int) {
  var rng = random.new(seed)
  view = View.any(edit rng)
  squared_mean = view.mean_of(distance => distance).powi(2)
  expect squared_mean <= margin * view.outline.reach(view.gap)
  expect not view.outline.is_beyond(view.gap, margin * squared_mean)
}

test "the variance of the squared distances is within its bound" (seed: Int) {
  var rng = random.new(seed)
  view = View.any(edit rng)
  mean = view.mean_of(distance => distance * distance)

  // The skew may have underflowed here, which is why `is_beyond` trusts nothing this small.
  if mean <= 1e-80 { return }
  bound = mean * mean + view.outline.variance_slope * view.gap + view.outline.least_variance
  expect view.mean_of(distance => distance.powi(4)) <= margin * bound
}
