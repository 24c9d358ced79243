// A list of vectors of one length, stored end to end. It holds both points and centers.

import math

pub type Vectors { pub readonly size: Size, pub readonly dimensions: Size, values: List<F64> }

pub fn Vectors.new(dimensions: Size) -> Vectors { Vectors { size: 0, dimensions, values: [] } }

pub fn Vectors.push(edit self, vector: [F64]) {
  require vector.size == @dimensions

  @values.extend(vector)
  @size += 1
}

pub inline fn Vectors.at(self, index: Int) -> [F64] {
  start = index * @dimensions
  @values[start..start + @dimensions]
}

pub inline fn squared_distance(a: [F64], b: [F64]) -> F64 {
  math.sum_of_pairs(a, b, (x, y) => (x - y) * (x - y))
}
