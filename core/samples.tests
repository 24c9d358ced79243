// Inputs and plain versions that several modules' tests share.

import random { Rng }
import ./limits { Limits }
import ./nearest/rivals { Pricing }
import ./partition { Partition }
import ./plain/kmeans { nearest_centers }
import ./points { Points }
import ./solver/choices { Choices }
import ./solver/costs { Distances }
import ./solver/solver { cheapest }
import ./vectors { Vectors }

// Whole coordinates from 0 to side - 1. A small side gives many ties and repeated points.
pub fn grid_vectors(edit rng: Rng, size: Size, dimensions: Size, side: Int) -> List<List<F64>> {
  List.filled_by(size, _ => List.filled_by(dimensions, _ => F64(rng.below(side))))
}

// Whole weights from 0 to 3, of which the first isn't 0.
pub fn small_weights(edit rng: Rng, size: Size) -> List<F64> {
  List.filled_by(size, point => F64(if point == 0 { 1 } else { rng.below(4) }))
}

// Unevenly weighted points, in overlapping clumps of uneven size.
pub fn clumped_points(size: Size, dimensions: Size) -> Points {
  var rng = random.new(size)
  vectors = clumped_vectors(edit rng, size, dimensions)
  Points.weighted(vectors, List.filled_by(size, _ => rng.normal().exp()))
}

fn clumped_vectors(edit rng: Rng, size: Size, dimensions: Size) -> List<List<F64>> {
  middles = grid_vectors(edit rng, 6, dimensions, 12)
  List.filled_by(size, _ => middles[rng.below(rng.between(1, 6))].map(x => x + rng.normal()))
}

// Points with a long tail, a second town or stand-ins for missing data, which size limits drag a
// long way.
pub fn lopsided_points(edit rng: Rng, size: Size) -> Points {
  (shape, share, far) = (rng.below(3), 0.3 * rng.float(), any_magnitude(edit rng, 1.0, 7.0))
  var vectors = List<List<F64>>.filled_by(size, _ => [rng.float(), rng.float()])
  for edit vector in vectors {
    if shape == 0 {
      vector[0] = 1.0 / (1.0 - vector[0])
    } else if rng.chance(share) {
      vector[0] = if shape == 1 { far + vector[0] } else { far }
    }
  }

  spread = [0.0, 4.0][rng.below(2)]
  Points.weighted(vectors, vectors.map(_ => 1.0 + spread * rng.float()))
}

// Favors what a shortcut could get wrong: ties, near ties, repeats, a distant origin, outliers, and
// weights that are equal, missing or wildly different.
pub fn any_points(edit rng: Rng, size: Size) -> Points {
  dimensions = [0, 1, 1, 2, 2, 2, 3, 3, 8, 17][rng.below(10)]
  var vectors = if rng.chance(0.6) {
    clumped_vectors(edit rng, size, dimensions)
  } else {
    grid_vectors(edit rng, size, dimensions, rng.between(1, 30))
  }

  unit = [1.0, 1.0, 0.1, 1e-200][rng.below(4)]
  origin = [0.0, 0.0, 0.0, 1e6, 1e15][rng.below(5)]
  jitter = [0.0, 0.0, 1e-14, 1e-7][rng.below(4)]
  for edit vector in vectors {
    for edit x in vector { x = (x + origin + jitter * rng.float()) * unit }
  }

  if rng.chance(0.15) {
    vectors[rng.below(size)].fill([1e4, 1e22, 1e80][rng.below(3)])
  }

  Points.weighted(vectors, any_weights(edit rng, size))
}

fn any_weights(edit rng: Rng, size: Size) -> List<F64> {
  match rng.below(9) {
    0 => small_weights(edit rng, size)
    1 => List.filled(size, 1.0)
    2 => List.filled_by(size, point => F64(Int(point == 0 or rng.chance(0.1))))
    3 => List.filled_by(size, _ => [1.0, 1e-9, 1e-40, 1e-320][rng.below(4)])
    4 => List.filled_by(size, _ => (5.0 * rng.normal()).exp())
    5 => List.filled_by(size, _ => (1.0 - rng.float()).powi(4))
    else => List.filled_by(size, _ => rng.normal().exp())
  }
}

// Limits that `count` groups can meet, from none to the tightest.
pub fn any_limits(edit rng: Rng, size: Size, count: Size) -> Limits {
  Limits {
    min_size: [1, 1, size / count, rng.between(1, size / count)][rng.below(4)],
    max_size: if rng.chance(0.5) { size } else { size.ceil_div(count) + rng.below(4) },
  }
}

pub fn every_assignment(size: Size, count: Size, limits: Limits) -> List<List<Int>> {
  List
    .filled_by(
      count.pow(size),
      code => List.filled_by(size, point => code / count.pow(point) % count),
    )
    .filter(groups => limits.allow_sizes(Partition.new(groups, count).sizes))
}

// The exact solver's answer, with no help from the market.
pub fn solved_from_scratch(points: Points, centers: Vectors, limits: Limits) -> Partition {
  choices = Choices.all(nearest_centers(points, centers), centers.size)
  cheapest(Distances { points, centers }, limits.rooms(centers.size), choices, :nearest)
}

pub fn centers_at(points: Points, chosen: [Int]) -> Vectors {
  var centers = Vectors.new(points.vectors.dimensions)
  for point in chosen { centers.push(points.vectors.at(point)) }
  centers
}

// Centers at some of the points, which may repeat.
pub fn centers_among(edit rng: Rng, points: Points, count: Size) -> Vectors {
  centers_at(points, List.filled_by(count, _ => rng.below(points.size())))
}

// A neighborhood, in the package's own units, for testing one shortcut by itself.
pub data Site { dimensions: Size, origin: F64, unit: F64 }

// Favors one dimension, where bounds from geometry are exact. The smaller units underflow in single
// precision.
pub fn Site.any(edit rng: Rng) -> Site {
  Site {
    dimensions: [1, 1, 1, 1, 2, 2, 3, 8, 60][rng.below(9)],
    origin: [0.0, 0.0, 1e3, 1e9][rng.below(4)],
    unit: [1e110, 1e110, 1e110, 1e105, 1e99, 1e93][rng.below(6)],
  }
}

// Each coordinate is within `reach` units of the origin.
pub fn Site.vector(self, edit rng: Rng, reach: F64) -> List<F64> {
  List.filled_by(@dimensions, _ => (@origin + reach * (2.0 * rng.float() - 1.0)) * @unit)
}

pub fn Site.vectors(self, edit rng: Rng, size: Size, reach: F64) -> Vectors {
  Vectors.of(List.filled_by(size, _ => @vector(edit rng, reach)), @dimensions)
}

// A number from 10^low to 10^high, whose magnitudes are all as likely.
pub fn any_magnitude(edit rng: Rng, low: F64, high: F64) -> F64 {
  F64(10).pow(low + (high - low) * rng.float())
}

// Only the differences between prices matter, but a surcharge on them all has to be rounded too.
pub fn Site.pricing(self, edit rng: Rng, count: Size) -> Pricing {
  price = any_magnitude(edit rng, -6.0, 2.0) * @unit * @unit
  surcharge = [0.0, 1e4 * price][rng.below(2)]
  Pricing {
    prices: List.filled_by(count, _ => surcharge + price * (rng.float() - 0.5)),
    reach: [0.0, price * rng.float()][rng.below(2)],
  }
}

// Moves about half the centers, by up to `reach` along each axis.
pub fn nudge(edit rng: Rng, edit centers: Vectors, reach: F64) {
  for group in 0..centers.size {
    if rng.chance(0.5) { continue }
    for edit x in centers.at(group) { x += reach * (2.0 * rng.float() - 1.0) }
  }
}

// Puts the second center opposite the first, so that the point is all but tied between them.
pub fn mirror(edit centers: Vectors, point: [F64]) {
  for axis, x in point { centers.at(1)[axis] = 2.0 * x - centers.at(0)[axis] }
}

pub fn plain_squared_distance(a: [F64], b: [F64]) -> F64 {
  var total = 0.0
  for axis, x in a { total += (x - b[axis]) * (x - b[axis]) }
  total
}

// One point's silhouette, straight from its definition.
pub fn plain_silhouette(
  vectors: [List<F64>],
  weights: [F64],
  memberships: [Int],
  point: Int,
) -> F64 {
  var inside: F64? = none, outside = List<F64>()
  for group in Set.of(memberships) {
    members = List.filled_by(vectors.size, each => each).filter(each => memberships[each] == group)
    is_weightless = members.all(each => weights[each] == 0.0)
    var sum = 0.0, total = 0.0
    for other in members.filter(each => each != point) {
      weight = if is_weightless { 1.0 } else { weights[other] }
      sum += weight * plain_squared_distance(vectors[point], vectors[other]).sqrt()
      total += weight
    }

    if total == 0.0 { continue }
    if group == memberships[point] { inside = sum / total } else { outside.push(sum / total) }
  }

  a = inside else return 0.0
  b = outside.min() else return 0.0
  if a < b { 1.0 - a / b } else if a > b { b / a - 1.0 } else { 0.0 }
}

// Each of the ages 20 and 60, with each of four incomes in the given unit.
pub fn customers(unit: F64 = 1.0) -> List<List<F64>> {
  incomes = [33_000.0, 43_000.0, 57_000.0, 67_000.0]
  List.filled_by(8, at => [if at < 4 { 20.0 } else { 60.0 }, incomes[at % 4] / unit])
}

// The vectors, with each coordinate multiplied by importance ÷ spread as a caller would by hand.
pub fn scaled_by_hand(vectors: [List<F64>], spreads: [F64], importances: [F64]) -> List<List<F64>> {
  vectors.map(vector => List.filled_by(vector.size, axis => {
    if spreads[axis] == 0.0 { 0.0 } else { vector[axis] * importances[axis] / spreads[axis] }
  }))
}

// Each axis's weighted standard deviation, straight from its definition.
pub fn plain_spreads(vectors: [List<F64>], weights: [F64]) -> List<F64> {
  (points, total) = (List.filled_by(vectors.size, point => point), weights.sum())
  List.filled_by(vectors[0].size, axis => {
    mean = points.sum(point => weights[point] * vectors[point][axis]) / total
    (points.sum(point => weights[point] * (vectors[point][axis] - mean).powi(2)) / total).sqrt()
  })
}

// Some may be 0, but not the first.
pub fn any_importances(edit rng: Rng, dimensions: Size) -> List<F64> {
  List.filled_by(
    dimensions,
    axis => [1.0, 3.0, 0.1 + rng.float(), F64(Int(axis == 0))][rng.below(4)],
  )
}
