// Which group each point is in, with a running size for each group.

pub type Partition { pub readonly memberships: List<Int>, pub readonly sizes: List<Int> }
  claim every group in @memberships { 0 <= group < @sizes.size }
  claim every group, size in @sizes { size == size_of(@memberships, group) }

pub fn Partition.new(take memberships: List<Int>, count: Size) -> Partition {
  require memberships.all(group => 0 <= group < count)

  claim result.memberships == memberships and result.sizes.size == count

  var sizes = List.filled(count, 0)
  for group in memberships { sizes[group] += 1 }

  Partition { memberships, sizes }
}

pub fn Partition.move(edit self, point: Int, to: Int) {
  require 0 <= point < @memberships.size, 0 <= to < @sizes.size

  claim @memberships == (old @memberships).with_item_at(point, to)
  claim @sizes.size == old @sizes.size
  claim every group, size in @sizes {
    size == (old @sizes)[group] + Int(group == to) - Int(group == (old @memberships)[point])
  }

  @sizes[@memberships[point]] -= 1
  @sizes[to] += 1
  @memberships[point] = to
}

// Gives up the memberships and the sizes, without copying them.
pub fn Partition.into_parts(take self) -> (List<Int>, List<Int>) { (@memberships, @sizes) }

pub spec fn size_of(memberships: [Int], group: Int) -> Int {
  memberships.count(each => each == group)
}
