// A few dozen points side by side, in the shape that vector instructions work on.

import ./vectors { Vectors }

pub const rows = 8
pub const row_size = 8
pub const batch_size = rows * row_size

// One number for each point of a batch.
pub type Batch = [[F64; row_size]; rows]

pub inline fn filled(x: F64) -> Batch { [[x; row_size]; rows] }

// Returns each axis's coordinates for the `chosen` points. Lanes that are left over hold 0.
pub fn coordinates_of(vectors: Vectors, chosen: [Int]) -> List<Batch> {
  var coordinates = List.filled(vectors.dimensions, filled(0.0))
  for lane, point in chosen {
    for axis, x in vectors.at(point) { coordinates[axis][lane / row_size][lane % row_size] = x }
  }

  coordinates
}
