// The fewest and the most points that a group may have.

pub data Limits { min_size: Int, max_size: Int } where min_size >= 1

// Whether the points can be shared among `count` groups within the limits.
pub fn Limits.allow_count(self, count: Int, point_count: Size) -> Bool {
  claim result == (count >= 1 and count * @min_size <= point_count <= count * @max_size)

  1 <= count <= point_count / @min_size and point_count.ceil_div(count) <= @max_size
}

pub fn Limits.allow_sizes(self, sizes: [Int]) -> Bool {
  sizes.all(size => @min_size <= size <= @max_size)
}

pub fn Limits.quota(self, size: Int, price: F64) -> Int { @room().quota(size, price) }

pub fn Limits.room(self) -> Room { Room { min_size: @min_size, max_size: @max_size } }

pub fn Limits.rooms(self, count: Size) -> List<Room> { List.filled(count, @room()) }

// The limits on how many more points may join a group of this size.
pub fn Limits.room_beyond(self, size: Int) -> Room {
  Room { min_size: max(@min_size - size, 0), max_size: @max_size - size }
}

// The limits of one group, which may let it be empty.
pub data Room { min_size: Int, max_size: Int }

// Whether each group's size is within its own limits.
pub fn all_fit(sizes: [Int], rooms: [Room]) -> Bool {
  claim result == are_within(sizes, rooms)

  if sizes.size != rooms.size { return false }
  for group, room in rooms {
    if not (room.min_size <= sizes[group] <= room.max_size) { return false }
  }

  true
}

pub spec fn are_within(sizes: [Int], rooms: [Room]) -> Bool {
  sizes.size == rooms.size
    and every group, room in rooms { room.min_size <= sizes[group] <= room.max_size }
}

// The size that a group is due at this price. Only one at its lower limit can have a price above 0,
// and only one at its upper limit a price below.
pub fn Room.quota(self, size: Int, price: F64) -> Int {
  if price > 0.0 { return @min_size }
  if price < 0.0 { return @max_size }
  size.clamp(@min_size, @max_size)
}
