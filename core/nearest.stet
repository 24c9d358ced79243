// Follows each point's nearest center as the centers move, and skips needless distance checks.
//
// A block is only checked against the few centers that could win one of its points. Each leaf keeps
// the least lead that any of its points' centers has over the next best, which shrinks as the
// centers move. While some of that lead is left, the leaf isn't checked at all. Checks are made in
// single precision, and a point that's too close to call is checked again in double.

import masks { Lane16 }
import ./layout { Block, Layout }
import ./leaf { Leaf, each_lane, first_lanes, lanes, least }
import ./rivals { Rivals, abreast }
import ./vectors { Vectors, squared_distance, unrolled }

pub type Tracker {
  // By position, what checking every distance would give. A tie goes to the first center.
  groups: List<[u32; lanes]>,

  // For each block, the lead of each of its leaves, and the rivals that those were measured
  // against.
  leads: List<Leaf>,
  known_rivals: List<[u32; lanes]>,
  rivals: Rivals,
}

// Every point starts in group 0.
pub fn Tracker.new(layout: Layout, count: Size, dimensions: Size) -> Tracker {
  rivals = Rivals.new(count, dimensions)
  Tracker {
    groups: List.filled(layout.leaf_count(), [u32(0); lanes]),
    leads: List.filled(layout.block_count(), [F32(0); lanes]),
    known_rivals: List.filled(layout.regions.size * rivals.words.size, [u32(0); lanes]),
    rivals,
  }
}

pub inline fn Tracker.group_at(self, position: Size) -> Int {
  @groups[position / lanes][position % lanes]
}

// Returns each point's group, in the order of the points.
pub fn Tracker.memberships(self, layout: Layout) -> List<Int> {
  layout.positions.map(position => @group_at(position))
}

// Moves the centers, and returns how many distances had to be checked.
pub simd fn Tracker.follow(
  edit self,
  points: Vectors,
  layout: Layout,
  centers: Vectors,
) -> ignorable Int {
  @rivals.move_to(centers)
  var checked = 0, due = [u16(0); lanes]
  unrolled(points.dimensions, dimensions => {
    for number, region in layout.regions {
      @rivals.find(region, dimensions)
      upset = @note_rivals(number)
      for index, block in region.blocks {
        expired =
          @spend_leads(number * lanes + index, @rivals.drifts[index], @rivals.margins[index])
        due[index] = (expired | (((upset >> index) & 1) * 0xffff)) & first_lanes(block.leaf_count())
      }

      for index, block in region.blocks {
        margin = @rivals.margins[index]
        first_leaf = (number * lanes + index) * lanes
        var left = u64(due[index])
        checked += left.count_ones() * lanes * @rivals.count(index)
        while left != 0 {
          leaves = next_leaves(edit left)
          ranking = @rivals.rank(index, block, leaves, dimensions)
          var close = [u16(0); abreast]
          for at in 0..abreast {
            @leads[number * lanes + index][leaves[at]] = least(ranking.leads[at]) - margin
            close[at] = masks.bitmask_x16(lane => ranking.leads[at][lane] <= margin)
            edit groups = @groups[first_leaf + leaves[at]]
            for lane in 0..lanes { groups[lane] = ranking.winners[at][lane] }
          }

          if (close[0] | close[1] | close[2] | close[3]) == 0 { continue }
          for at in 0..abreast {
            each_lane(
              close[at],
              lane => @recheck(points, layout, centers, first_leaf + leaves[at], lane),
            )
          }
        }
      }
    }
  })

  checked
}

// Takes the first few leaves out of a mask. If there are too few, the first is repeated.
inline fn next_leaves(edit left: u64) -> [Lane16; abreast] {
  var leaves: [Lane16; abreast] = [masks.first_set_bit(left); abreast]
  for at in 0..abreast {
    leaves[at] = if left != 0 { masks.first_set_bit(left) } else { leaves[0] }
    left = masks.clear_first_set_bit(left)
  }

  leaves
}

// Returns a mask of the region's blocks whose rivals have changed, so that their leads mean
// nothing.
inline fn Tracker.note_rivals(edit self, region: Size) -> u16 {
  var upset: u16 = 0
  for at, edit known in @known_rivals.chunk(region, @rivals.words.size) {
    word = @rivals.words[at]
    upset |= masks.bitmask_x16(lane => known[lane] != word[lane])
    for lane in 0..lanes { known[lane] = word[lane] }
  }

  upset
}

// Shrinks a block's leads, and returns a mask of the leaves that have too little left.
inline fn Tracker.spend_leads(edit self, block: Size, drift: F32, margin: F32) -> u16 {
  edit leads = @leads[block]
  for lane in 0..lanes { leads[lane] -= drift }
  masks.bitmask_x16(lane => leads[lane] <= margin)
}

fn Tracker.recheck(
  edit self,
  points: Vectors,
  layout: Layout,
  centers: Vectors,
  leaf: Size,
  lane: Lane16,
) {
  point = layout.order.get(leaf * lanes + lane) else return
  var nearest = 0, best = F64.infinity()
  @rivals.each(leaf / lanes % lanes, group => {
    squared = squared_distance(points.at(point), centers.at(group))
    if squared < best { (nearest, best) = (group, squared) }
  })

  @groups[leaf][lane] = u32(nearest)
}
