// The caller's points, checked once and scaled so that no later sum can overflow.

import ./lanes/leaf { greater, lesser }
import ./problem { Problem }
import ./vectors { Vectors }

// The largest coordinate is scaled to just under 2^400, and the largest weight to just under 1. A
// weighted sum of squared distances then stays far below 2^1024, and small distances still have
// room to be squared. Scaling by a power of two changes no digits.
pub const coordinate_exponent = 400

// Takes a scaled coordinate to between -1 and 1.
pub const unit = F64(1).ldexp(-coordinate_exponent)

pub type Points {
  internal readonly vectors: Vectors,
  internal readonly weights: List<F64>,
  scale_exponent: Int,

  // Whether a weight was so small beside the largest that scaling may have lost its digits.
  internal readonly has_vanishing_weight: Bool,
}
  claim @vectors.size == @weights.size and @weights.size >= 1

// Makes points that all weigh the same.
pub fn Points.new(vectors: [List<F64>]) -> Points fails Problem {
  claim succeeds == are_vectors(vectors)
  claim if succeeds {
    result.size() == vectors.size and result.dimensions() == vectors[0].size
  }

  Points.weighted(vectors, List.filled(vectors.size, 1.0))
}

// Makes points that each pull on their group's center in proportion to their weight.
pub fn Points.weighted(vectors: [List<F64>], weights: [F64]) -> Points fails Problem {
  claim succeeds == (are_vectors(vectors) and weights.size == vectors.size and are_weights(weights))
  claim if succeeds {
    result.size() == vectors.size and result.dimensions() == vectors[0].size
  }

  check_vectors(vectors)
  if weights.size != vectors.size { fail :wrong_weight_count }
  check_weights(weights)

  var largest = 0.0
  for vector in vectors { largest = greater(largest, largest_magnitude(vector)) }
  scale_exponent = coordinate_exponent - largest.frexp().1

  var scaled = Vectors.of(vectors, vectors[0].size), scaled_weights = copy weights
  scale_by(edit scaled.coordinates(), scale_exponent)
  scale_by(edit scaled_weights, -largest_magnitude(weights).frexp().1)
  var has_vanishing_weight = false
  for point, weight in weights {
    if weight > 0.0 and scaled_weights[point] < F64.smallest_normal() {
      has_vanishing_weight = true
    }
  }

  Points { vectors: scaled, weights: scaled_weights, scale_exponent, has_vanishing_weight }
}

// The same weights on other vectors, which are given in the same units as these points' own.
// They're then scaled to suit their own largest coordinate.
internal fn Points.with_rescaled_vectors(self, take vectors: Vectors) -> Points {
  require vectors.size == @size()

  exponent = coordinate_exponent - largest_magnitude(vectors.coordinates()).frexp().1
  scale_by(edit vectors.coordinates(), exponent)
  Points { ..self, vectors, scale_exponent: @scale_exponent + exponent }
}

// The same weights on vectors that are scaled already. They can't be converted back.
internal fn Points.with_vectors_as_given(self, take vectors: Vectors) -> Points {
  require vectors.size == @size()

  Points { ..self, vectors }
}

// The same vectors, each with a weight of 1.
internal fn Points.unweighted(self) -> Points {
  Points { ..self, weights: List.filled(@size(), 1.0), has_vanishing_weight: false }
}

// Just these points, at the same scale.
internal fn Points.subset(self, chosen: [Size]) -> Points {
  require not chosen.is_empty()

  Points {
    vectors: Vectors.filled_by(chosen.size, @vectors.dimensions, (at, axis) => {
      @vectors.coordinate(chosen[at], axis)
    }),
    weights: chosen.map(point => @weights[point]),
    scale_exponent: @scale_exponent,
    has_vanishing_weight: @has_vanishing_weight,
  }
}

// The points along just one axis, scaled to suit it.
internal fn Points.column(self, axis: Size) -> Points {
  @with_rescaled_vectors(
    Vectors.filled_by(@size(), 1, (point, _) => @vectors.coordinate(point, axis))
  )
}

// Multiplies by a power of two. If that's an F64 itself, a product is quicker and rounds the same
// way.
fn scale_by(edit values: [F64], exponent: Int) {
  if exponent.abs() > 1000 {
    for edit x in values { x = x.ldexp(exponent) }
  } else {
    factor = F64(1).ldexp(exponent)
    for edit x in values { x *= factor }
  }
}

pub fn Points.size(self) -> Size { @weights.size }

// The least weight that isn't 0, as a share of the largest.
internal fn Points.lightest(self) -> F64 {
  var least = F64.infinity()
  for weight in @weights {
    if weight > 0.0 { least = lesser(least, weight) }
  }

  least / largest_magnitude(@weights)
}

// How many coordinates each point has.
pub spec fn Points.dimensions(self) -> Int { @vectors.dimensions }

internal inline fn Points.prefetch(self, point: Size, dimensions: Size) {
  @vectors.prefetch(point, dimensions)
  @weights.prefetch(point)
}

// Whether two points cost the same as each other in every group.
internal inline fn Points.are_alike(self, a: Size, b: Size, dimensions: Size) -> Bool {
  @weights[a] == @weights[b]
    and (@weights[a] == 0.0 or @vectors.sized(a, dimensions) == @vectors.sized(b, dimensions))
}

// Converts a scaled vector, such as a center, back to the caller's units.
internal fn Points.unscaled(self, vector: [F64]) -> List<F64> {
  vector.map(x => x.ldexp(-@scale_exponent))
}

fn check_vectors(vectors: [List<F64>]) fails Problem {
  claim succeeds == are_vectors(vectors)

  if vectors.is_empty() { fail :no_points }
  for point, vector in vectors {
    if vector.size != vectors[0].size { fail :wrong_length(point) }
    if not vector.all(x => x.is_finite()) { fail :not_finite(point) }
  }

  if overwhelming_point(vectors) is some(point) { fail :too_large(point) }
}

// Coordinates over 1e120 are scaled down. If that took others too close to 0 to be squared,
// distinct points would look the same. A stand-in for missing data, such as the largest F64, can do
// that.
fn overwhelming_point(vectors: [List<F64>]) -> Int? {
  point = try vectors.find_max_by(largest_magnitude)
  largest = largest_magnitude(vectors[point])
  if largest <= 1e120 { return none }
  if vectors.any(vector => vector.any(x => 0.0 < x.abs() < largest * 1e-250)) {
    point
  } else {
    none
  }
}

fn check_weights(weights: [F64]) fails Problem {
  claim succeeds == are_weights(weights)

  if weights.find_where(w => w < 0.0 or not w.is_finite()) is some(point) {
    fail :bad_weight(point)
  }

  if not weights.any(w => w > 0.0) { fail :no_weight }
}

internal fn largest_magnitude(values: [F64]) -> F64 {
  var largest = 0.0
  for x in values { largest = greater(largest, x.abs()) }
  largest
}

pub spec fn are_vectors(vectors: [List<F64>]) -> Bool {
  vectors.size >= 1 and overwhelming_point(vectors) is none and every vector in vectors {
    vector.size == vectors[0].size and every x in vector { x.is_finite() }
  }
}

pub spec fn are_weights(weights: [F64]) -> Bool {
  (every w in weights { w.is_finite() and w >= 0.0 }) and any w in weights { w > 0.0 }
}
