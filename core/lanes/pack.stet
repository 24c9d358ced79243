// A few dozen points side by side, in the shape that vector instructions work on.

import ../vectors { Vectors }
import ./leaf { lesser }

pub const rows = 8
pub const row_size = 8
pub const pack_size = rows * row_size

pub type Row = [F64; row_size]
pub type Lane = Int where 0 <= it < row_size

// One number for each point of a pack.
pub type Pack = [Row; rows]

pub inline fn filled(x: F64) -> Pack { [[x; row_size]; rows] }

// Returns each axis's coordinates for the `chosen` points. Lanes that are left over hold 0.
pub fn coordinates_of(vectors: Vectors, chosen: [Int]) -> List<Pack> {
  var coordinates = List.filled(vectors.dimensions, filled(0.0))
  for lane, point in chosen {
    for axis, x in vectors.at(point) { coordinates[axis][lane / row_size][lane % row_size] = x }
  }

  coordinates
}

// Lays the vectors out in `width` rows, and each row axis by axis. Lanes that are left over hold 0.
pub fn rows_of(vectors: Vectors, width: Size) -> List<Row> {
  var columns = List.filled(width * vectors.dimensions, [0.0; row_size])
  for index in 0..vectors.size {
    edit row = columns.chunk(index / row_size, vectors.dimensions)
    for axis, x in vectors.at(index) { row[axis][index % row_size] = x }
  }

  columns
}

pub inline fn least_in(row: Row) -> F64 {
  var fours = [0.0; row_size], twos = [0.0; row_size], one = [0.0; row_size]
  for lane in 0..row_size { fours[lane] = lesser(row[lane], row[lane ^ 4]) }
  for lane in 0..row_size { twos[lane] = lesser(fours[lane], fours[lane ^ 2]) }
  for lane in 0..row_size { one[lane] = lesser(twos[lane], twos[lane ^ 1]) }
  one[0]
}

pub inline fn row_mask(is_set: fn(Lane) -> Bool) -> u8 {
  var mask: u8 = 0
  for lane in 0..row_size {
    mask |= if is_set(lane) { u8(1) << lane } else { 0 }
  }

  mask
}
