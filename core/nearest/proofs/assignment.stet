// Why a snapshot's masks hold every bit of each group's number.

part of assignment

proof fn next_bit(group: u32, bit: Int, plane: u16, lane: Int) {
  require 0 <= bit < 64, 0 <= lane < lanes, has_bit(plane, lane) == has_bit(group, bit)

  claim ((u32.wrap(Int(group) >> (bit + 1)) <<% 1) | ((u32(plane) >> lane) & 1))
    == Int(group) >> bit
}
