// A list of vectors of one length, stored end to end. It holds both points and centers.

import math
import ./lanes/leaf { greater, lesser }

pub type Vectors { pub readonly size: Size, pub readonly dimensions: Size, values: List<F64> }

pub fn Vectors.new(dimensions: Size) -> Vectors { Vectors { size: 0, dimensions, values: [] } }

pub fn Vectors.of(rows: [List<F64>], dimensions: Size) -> Vectors {
  claim result.size == rows.size and result.dimensions == dimensions

  var vectors = Vectors.new(dimensions)
  vectors.values.reserve(rows.size * dimensions)
  for row in rows { vectors.push(row) }
  vectors
}

pub inline fn Vectors.filled_by(
  size: Size,
  dimensions: Size,
  coordinate: fn(Size, Size) -> F64,
) -> Vectors {
  var values = List<F64>()
  values.reserve(size * dimensions)
  for index in 0..size {
    for axis in 0..dimensions { values.push(coordinate(index, axis)) }
  }

  Vectors { size, dimensions, values }
}

pub fn Vectors.coordinates(self) -> edit [F64] { @values[..] }

pub fn Vectors.push(edit self, vector: [F64]) {
  require vector.size == @dimensions

  @values.extend(vector)
  @size += 1
}

pub inline fn Vectors.at(self, index: Int) -> edit [F64] {
  start = index * @dimensions
  @values[start..start + @dimensions]
}

// The same, for a caller inside `unrolled`.
pub inline fn Vectors.sized(self, index: Int, dimensions: Size) -> [F64] {
  @values.chunk(index, dimensions)
}

pub inline fn Vectors.prefetch(self, index: Size, dimensions: Size) {
  @values.prefetch(index * dimensions)
  @values.prefetch((index + 1) * dimensions - 1)
}

// Unlike `==`, this tells 0 from -0.
pub fn Vectors.are_identical(self, a: Int, b: Int) -> Bool {
  @at(a).map(x => x.bits()) == @at(b).map(x => x.bits())
}

pub inline fn squared_distance(a: [F64], b: [F64]) -> F64 {
  math.sum_of_pairs(a, b, (x, y) => (x - y) * (x - y))
}

pub inline fn Vectors.coordinate(self, index: Int, axis: Int) -> F64 {
  @values[index * @dimensions + axis]
}

// The least and the greatest coordinate along an axis.
pub fn Vectors.range(self, axis: Int) -> (F64, F64) {
  var low = F64.infinity(), high = -F64.infinity()
  for at in 0..@size {
    x = @coordinate(at, axis)
    (low, high) = (lesser(low, x), greater(high, x))
  }

  (low, high)
}

// Calls `work` with the number of dimensions. The commonest numbers get their own copies of it, in
// which the compiler can unroll each loop over the axes.
pub inline fn unrolled<T: Any>(dimensions: Size, work: fn(Size) -> T) -> T {
  match dimensions {
    2 => work(2)
    3 => work(3)
    8 => work(8)
    else => work(dimensions)
  }
}

// Centers that may differ a little from the exact ones. Unless `error` is 0, each is off by up to
// that, plus `center_rounding` times its length. The `exact_groups`' centers aren't off at all.
pub data Estimate { centers: Vectors, error: F64, exact_groups: List<Size> = [] }

pub const center_rounding = 4.0 * F64.epsilon()

pub fn Estimate.exact(centers: Vectors) -> Estimate { Estimate { centers, error: 0.0 } }

// The most that a center is off by, if it's within `distance` of the vector.
pub fn Estimate.error_near(self, vector: [F64], distance: F64) -> F64 {
  @error_within(vector.sum(x => x.abs()) + distance)
}

// The same, if it's no longer than `length`.
pub inline fn Estimate.error_within(self, length: F64) -> F64 {
  if @error == 0.0 { 0.0 } else { @error + center_rounding * length }
}

// The most that this group's center is off by.
pub fn Estimate.error_at(self, group: Size) -> F64 {
  if @exact_groups.has(group) { 0.0 } else { @error_near(@centers.at(group), 0.0) }
}
