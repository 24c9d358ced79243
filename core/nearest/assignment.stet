// Each point's group during an attempt, by position, with a record of the moves in this round.

part proofs/assignment

import masks
import ../lanes/leaf { each_lane, first_lanes, lanes }
import ../partition { Partition, size_of }
import ./layout { Layout }
import ./numbering { renumbering_permutes }

pub type Groups = [u32; lanes]

pub type Assignment {
  size: Size,
  leaves: List<Groups>,
  pub readonly sizes: List<Int>,

  // Where each point that has moved in this round began it. It may have moved back since.
  pub readonly departures: List<Departure>,

  // For each leaf, a mask of the points whose moves needn't be recorded.
  recorded: List<u16>,

  // The group at each position, now and as this round began. The second is empty until one has.
  pub readonly groups: ProofOnly<List<Int>>,
  pub readonly round_start: ProofOnly<List<Int>> = proof_only([]),
}
  claim @groups.size == @size and @round_start.size <= @size
  claim @leaves.size == @size.ceil_div(lanes) and @recorded.size == @leaves.size
  claim every position, group in @groups { @leaves[position / lanes][position % lanes] == group }
  claim @sizes.size >= 1 and are_sizes_of(@sizes, @groups)
  // The departures are enough to undo the round.
  claim every departure in @departures {
    if departure.position < @round_start.size {
      departure.group == @round_start[departure.position]
    }
  }
  claim every position, group in @round_start {
    if has_bit(@recorded[position / lanes], position % lanes) {
      any departure in @departures { departure.position == position }
    } else {
      @groups[position] == group
    }
  }

// Each item names one of the groups, and `sizes` counts them.
pub spec fn are_sizes_of(sizes: [Int], groups: [Int]) -> Bool {
  (every group in groups { 0 <= group < sizes.size })
    and every group, size in sizes { size == size_of(groups, group) }
}

// The memberships give each point the group at its position.
pub spec fn are_by_point(memberships: [Int], groups: [Int], layout: Layout) -> Bool {
  memberships.size == layout.order.size
    and groups.size == layout.order.size
    and every point, position in layout.positions { memberships[point] == groups[position] }
}

pub proof fn order_keeps_sizes(memberships: [Int], groups: [Int], layout: Layout) {
  require are_by_point(memberships, groups, layout)

  claim every group: Int { size_of(memberships, group) == size_of(groups, group) }

  renumbering_permutes(layout.positions, groups, memberships)
}

pub data Departure { position: Size, group: u32 }

// Every point starts in group 0, and no move is recorded until the first round begins.
pub fn Assignment.new(layout: Layout, count: Size) -> Assignment {
  require count >= 1

  claim result.groups.size == layout.order.size and result.sizes.size == count

  Assignment {
    size: layout.order.size,
    leaves: List.filled(layout.leaf_count(), [u32(0); lanes]),
    sizes: List.filled_by(count, group => if group == 0 { layout.order.size } else { 0 }),
    departures: [],
    recorded: List.filled(layout.leaf_count(), u16.max_value()),
    groups: proof_only(List.filled(layout.order.size, 0)),
  }
}

pub inline fn Assignment.group_at(self, position: Size) -> u32 {
  claim if position < @groups.size { result == @groups[position] }

  @leaves[position / lanes][position % lanes]
}

// Returns each point's group, in the order of the points.
pub fn Assignment.memberships(self, layout: Layout) -> List<Int> {
  claim if @groups.size == layout.order.size { are_by_point(result, @groups, layout) }

  layout.positions.map(position => Int(@group_at(position)))
}

pub fn Assignment.partition(self, layout: Layout) -> Partition {
  proved require @groups.size == layout.order.size

  claim result.memberships.size == layout.order.size and result.sizes == @sizes

  memberships = @memberships(layout)
  proof order_keeps_sizes(memberships, @groups, layout)
  Partition.new(memberships, @sizes.size)
}

// Returns a mask of the leaf's points that aren't in the given groups.
pub inline fn Assignment.differences(self, leaf: Size, groups: Groups) -> u16 {
  own = @leaves[leaf]
  masks.bitmask_x16(lane => own[lane] != groups[lane])
}

pub inline fn Assignment.move(edit self, position: Size, to: u32) {
  claim @groups
    == if position < old @groups.size {
      (old @groups).with_item_at(position, to)
    } else {
      old @groups
    }

  claim @continues(old self)

  (leaf, lane) = (position / lanes, position % lanes)
  from = replace(edit @leaves[leaf][lane], to)

  // The lanes that are left over have groups too, but aren't points.
  if from == to or position >= @size { return }
  @sizes[from] -= 1
  @sizes[to] += 1
  @groups = proof_only(@groups.with_item_at(position, to))
  if ((@recorded[leaf] >> lane) & 1) == 0 {
    @recorded[leaf] |= u16(1) << lane
    @departures.push(Departure { position, group: from })
  }
}

pub fn Assignment.begin_round(edit self) {
  claim @round_start == @groups and @groups == old @groups and @sizes == old @sizes

  @departures.clear()
  @recorded.fill(0)
  @round_start = @groups
}

// It's the same round, of the same points and groups, though points may have moved.
pub spec fn Assignment.continues(self, earlier: Assignment) -> Bool {
  @groups.size == earlier.groups.size
    and @sizes.size == earlier.sizes.size
    and @round_start == earlier.round_start
}

// Looks only at the positions that matter.
pub fn Assignment.has_changed(self, matters: fn(Size) -> Bool) -> Bool {
  @departures.any(each => @group_at(each.position) != each.group and matters(each.position))
}

// A small copy of an assignment. Each leaf has a mask for each bit of a group's number.
pub type Snapshot {
  pub readonly sizes: List<Int>,
  planes: List<u16>,
  pub readonly groups: ProofOnly<List<Int>>,
}
  claim are_sizes_of(@sizes, @groups)
  claim every group in @groups { group < 1 << 32 }
  claim @sizes.size >= 1
  claim every bit in 0..bits_for(@sizes.size) {
    has_plane(@planes, bits_for(@sizes.size), bit, @groups)
  }

fn bits_for(count: Size) -> Size {
  require count >= 1

  64 - u64(count - 1).leading_zeros()
}

// Each leaf's mask for this bit says which of its points' groups have it.
spec fn has_plane(planes: [u16], bits: Int, bit: Int, groups: [Int]) -> Bool {
  every position, group in groups {
    planes.get(position / lanes * bits + bit) is some(plane)
      and has_bit(plane, position % lanes) == has_bit(u64.wrap(group), bit)
  }
}

pub simd fn Assignment.snapshot(self) -> Snapshot {
  claim result.groups == @groups and result.sizes == @sizes

  bits = bits_for(@sizes.size)
  var planes = List.filled(@leaves.size * bits, u16(0))
  for bit in 0..bits {
    for leaf, groups in @leaves {
      invariant every earlier in 0..bit { has_plane(planes, bits, earlier, @groups) }
      invariant has_plane(planes, bits, bit, @groups[..min(leaf * lanes, @size)])

      planes[leaf * bits + bit] = plane_of(groups, bit)
    }

    last = @leaves.size - 1
    planes[last * bits + bit] &= first_lanes(@size - last * lanes)
  }

  Snapshot { sizes: @sizes, planes, groups: @groups }
}

inline fn plane_of(groups: Groups, bit: Size) -> u16 {
  claim every lane in 0..lanes { has_bit(result, lane) == has_bit(groups[lane], bit) }

  value = u32(1) << bit
  var set = [u32(0); lanes]
  for lane in 0..lanes { set[lane] = groups[lane] & value }
  prove every lane in 0..lanes { (set[lane] == value) == has_bit(groups[lane], bit) }

  masks.bitmask_x16(lane => set[lane] == value)
}

// Looks only at the positions that matter.
pub simd fn Assignment.matches(self, snapshot: Snapshot, matters: fn(Size) -> Bool) -> Bool {
  for leaf in 0..@leaves.size {
    var differs = false
    each_lane(@differences(leaf, snapshot.leaf(leaf)) & first_lanes(@size - leaf * lanes), lane => {
      if matters(leaf * lanes + lane) { differs = true }
    })

    if differs { return false }
  }

  true
}

inline fn Snapshot.leaf(self, leaf: Size) -> Groups {
  claim every lane in 0..lanes {
    if leaf * lanes + lane < @groups.size { result[lane] == @groups[leaf * lanes + lane] }
  }

  var groups = [u32(0); lanes]
  for bit, plane in reverse @planes.chunk(leaf, bits_for(@sizes.size)) {
    invariant every lane in 0..lanes {
      if leaf * lanes + lane < @groups.size { groups[lane] == @groups[leaf * lanes + lane] >> bit }
    }

    spec before = groups
    prove every lane in 0..lanes {
      if leaf * lanes + lane < @groups.size {
        ((before[lane] <<% 1) | ((u32(plane) >> lane) & 1)) == @groups[leaf * lanes + lane] >> bit
      }
    } by {
      prove has_plane(@planes, bits_for(@sizes.size), bit, @groups)
      next_bit(u32(@groups[leaf * lanes + lane]), bit, plane, lane)
    }

    for lane in 0..lanes {
      groups[lane] = (groups[lane] <<% 1) | ((u32(plane) >> lane) & 1)
    }
  }

  groups
}

// Returns each point's group, in the order of the points.
pub simd fn Snapshot.memberships(self, layout: Layout) -> List<Int> {
  claim if @groups.size == layout.order.size { are_by_point(result, @groups, layout) }

  var memberships = List.filled(layout.order.size, 0)
  for leaf in 0..layout.leaf_count() {
    invariant if @groups.size == layout.order.size {
      every position in 0..min(leaf * lanes, @groups.size) {
        memberships[layout.order[position]] == @groups[position]
      }
    }

    groups = @leaf(leaf)
    for lane, point in layout.order.chunk_up_to(leaf, lanes) { memberships[point] = groups[lane] }
  }

  memberships
}

// Whether the two have the same groups, however they're numbered. No group may be empty.
pub simd fn Snapshot.has_same_groups(self, other: Snapshot) -> Bool {
  require @sizes.size == other.sizes.size

  if @sizes.sorted() != other.sizes.sorted() { return false }

  size = @sizes.sum()
  var twins = List.filled(@sizes.size, -1)
  for leaf in 0..size.ceil_div(lanes) {
    (ours, theirs) = (@leaf(leaf), other.leaf(leaf))
    for lane in 0..min(lanes, size - leaf * lanes) {
      edit twin = twins[ours[lane]]
      if twin == theirs[lane] { continue }
      if twin >= 0 { return false }
      twin = theirs[lane]
    }
  }

  true
}
