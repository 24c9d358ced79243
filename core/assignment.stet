// Each point's group during an attempt, by position, with a record of the moves in this round.

import masks
import ./layout { Layout }
import ./leaf { each_lane, first_lanes, lanes }

pub type Groups = [u32; lanes]

pub type Assignment {
  size: Size,
  leaves: List<Groups>,
  pub readonly sizes: List<Int>,

  // Where each point that has moved in this round began it. It may have moved back since.
  pub readonly departures: List<Departure>,

  // For each leaf, a mask of the points whose moves needn't be recorded.
  recorded: List<u16>,
}

pub data Departure { position: Size, group: u32 }

// Every point starts in group 0, and no move is recorded until the first round begins.
pub fn Assignment.new(layout: Layout, count: Size) -> Assignment {
  Assignment {
    size: layout.order.size,
    leaves: List.filled(layout.leaf_count(), [u32(0); lanes]),
    sizes: List.filled_by(count, group => if group == 0 { layout.order.size } else { 0 }),
    departures: [],
    recorded: List.filled(layout.leaf_count(), u16.max_value()),
  }
}

pub inline fn Assignment.group_at(self, position: Size) -> u32 {
  @leaves[position / lanes][position % lanes]
}

// Returns each point's group, in the order of the points.
pub fn Assignment.memberships(self, layout: Layout) -> List<Int> {
  layout.positions.map(position => Int(@group_at(position)))
}

// Returns a mask of the leaf's points that aren't in the given groups.
pub inline fn Assignment.differences(self, leaf: Size, groups: Groups) -> u16 {
  own = @leaves[leaf]
  masks.bitmask_x16(lane => own[lane] != groups[lane])
}

pub inline fn Assignment.move(edit self, position: Size, to: u32) {
  (leaf, lane) = (position / lanes, position % lanes)
  from = replace(edit @leaves[leaf][lane], to)

  // The lanes that are left over have groups too, but aren't points.
  if from == to or position >= @size { return }
  @sizes[from] -= 1
  @sizes[to] += 1
  if ((@recorded[leaf] >> lane) & 1) == 0 {
    @recorded[leaf] |= u16(1) << lane
    @departures.push(Departure { position, group: from })
  }
}

pub fn Assignment.begin_round(edit self) {
  @departures.clear()
  @recorded.fill(0)
}

pub fn Assignment.has_changed(self) -> Bool {
  @departures.any(departure => @group_at(departure.position) != departure.group)
}

// A small copy of an assignment. Each leaf has a mask for each bit of a group's number.
pub type Snapshot { pub readonly sizes: List<Int>, planes: List<u16> }

fn bits_for(count: Size) -> Size { 64 - u64(count - 1).leading_zeros() }

pub simd fn Assignment.snapshot(self) -> Snapshot {
  bits = bits_for(@sizes.size)
  var planes = List.filled(@leaves.size * bits, u16(0))
  for bit in 0..bits {
    value = u32(1) << bit
    for leaf, groups in @leaves {
      var set = [u32(0); lanes]
      for lane in 0..lanes { set[lane] = groups[lane] & value }
      planes[leaf * bits + bit] = masks.bitmask_x16(lane => set[lane] == value)
    }

    last = @leaves.size - 1
    planes[last * bits + bit] &= first_lanes(@size - last * lanes)
  }

  Snapshot { sizes: @sizes, planes }
}

pub fn Assignment.matches(self, snapshot: Snapshot) -> Bool {
  @sizes == snapshot.sizes and @snapshot() == snapshot
}

inline fn Snapshot.leaf(self, leaf: Size) -> Groups {
  var groups = [u32(0); lanes]
  for plane in reverse @planes.chunk(leaf, bits_for(@sizes.size)) {
    for lane in 0..lanes {
      groups[lane] = (groups[lane] <<% 1) | ((u32(plane) >> lane) & 1)
    }
  }

  groups
}

// Returns each point's group, in the order of the points.
pub simd fn Snapshot.memberships(self, layout: Layout) -> List<Int> {
  var memberships = List.filled(layout.order.size, 0)
  for leaf in 0..layout.leaf_count() {
    groups = @leaf(leaf)
    for lane, point in layout.order.chunk_up_to(leaf, lanes) { memberships[point] = groups[lane] }
  }

  memberships
}

// Whether the two have the same groups, however they're numbered. No group may be empty.
pub simd fn Snapshot.has_same_groups(self, other: Snapshot) -> Bool {
  require @sizes.size == other.sizes.size

  if @sizes.sorted() != other.sizes.sorted() { return false }

  size = @sizes.sum()
  var twins = List.filled(@sizes.size, -1)
  for leaf in 0..size.ceil_div(lanes) {
    (ours, theirs) = (@leaf(leaf), other.leaf(leaf))
    for lane in 0..min(lanes, size - leaf * lanes) {
      edit twin = twins[ours[lane]]
      if twin == theirs[lane] { continue }
      if twin >= 0 { return false }
      twin = theirs[lane]
    }
  }

  true
}
