// Sixteen single-precision numbers side by side, which is one vector on a wide processor.

import masks

pub const lanes = 16

pub type Leaf = [F32; lanes]

// These are one instruction each, unlike `min` and `max`, which have to look out for NaNs.
pub inline fn lesser<T: Ordered + Plain>(a: T, b: T) -> T {
  if a < b { a } else { b }
}

pub inline fn greater<T: Ordered + Plain>(a: T, b: T) -> T {
  if a > b { a } else { b }
}

pub inline fn least(leaf: Leaf) -> F32 { fold(leaf, (a, b) => lesser(a, b)) }

pub inline fn most(leaf: Leaf) -> F32 { fold(leaf, (a, b) => greater(a, b)) }

pub inline fn total(leaf: Leaf) -> F32 { fold(leaf, (a, b) => a + b) }

inline fn fold(leaf: Leaf, join: fn(F32, F32) -> F32) -> F32 {
  var eights = [F32(0); lanes]
  var fours = [F32(0); lanes]
  var twos = [F32(0); lanes]
  var one = [F32(0); lanes]
  for lane in 0..lanes { eights[lane] = join(leaf[lane], leaf[lane ^ 8]) }
  for lane in 0..lanes { fours[lane] = join(eights[lane], eights[lane ^ 4]) }
  for lane in 0..lanes { twos[lane] = join(fours[lane], fours[lane ^ 2]) }
  for lane in 0..lanes { one[lane] = join(twos[lane], twos[lane ^ 1]) }
  one[0]
}

// Calls `visit` with the number of each bit that's set, from the lowest up.
pub inline fn each_bit(mask: u64, visit: fn(masks.Lane64)) {
  var left = mask
  while left != 0 {
    visit(masks.first_set_bit(left))
    left = masks.clear_first_set_bit(left)
  }
}

pub inline fn each_lane(mask: u16, visit: fn(masks.Lane16)) { each_bit(mask, bit => visit(bit)) }

// A mask of the first `count` lanes, or of them all if there are fewer.
pub inline fn first_lanes(count: Size) -> u16 { u16((1 << min(count, lanes)) - 1) }
