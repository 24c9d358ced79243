// Follows each point's nearest center as the centers move, and skips needless distance checks.
//
// A block is only checked against the few centers that could win one of its points. Each leaf keeps
// the least lead that any of its points' centers has over the next best, which shrinks as the
// centers move. While some of that lead is left, the leaf isn't checked at all. Checks are made in
// single precision, and a point that's too close to call is checked again in double.

import masks { Lane16 }
import ../lanes/leaf { Leaf, each_bit, first_lanes, greater, lanes, least, lesser }
import ../points { Points }
import ../vectors { Estimate, Vectors, squared_distance, unrolled }
import ./assignment { Assignment, Groups }
import ./layout { Block, Layout, block_size }
import ./rivals { Pricing, Ranking, Rivals, abreast }

pub type Tracker {
  // After `follow`, this is what checking every distance would give. A tie goes to the first
  // center. Strays may be in any group.
  pub readonly assignment: Assignment,

  // Whether `follow` found a tie, or a call so close that the exact centers could reverse it.
  pub readonly has_doubts: Bool = false,

  // After `follow_at_prices`, the positions of the points that may be movable.
  pub readonly movable: List<Size> = [],

  // For each block, the lead of each of its leaves, and the rivals that those were measured
  // against.
  leads: List<Leaf>,
  known_rivals: List<[u32; lanes]>,
  rivals: Rivals,

  // The last point that this scan has rechecked, and its group, in case the next is just like it.
  last_call: (Size, u32)? = none,
}

pub fn Tracker.new(layout: Layout, count: Size, dimensions: Size) -> Tracker {
  claim result.assignment.groups.size == layout.order.size and result.assignment.sizes.size == count

  rivals = Rivals.new(count, dimensions, layout.scale)
  Tracker {
    assignment: Assignment.new(layout, count),
    leads: List.filled(layout.block_count(), [F32(0); lanes]),
    known_rivals: List.filled(layout.regions.size * rivals.words.size, [u32(0); lanes]),
    rivals,
  }
}

// Whether it last followed the centers at prices.
pub fn Tracker.is_priced(self) -> Bool { @rivals.is_priced }

pub fn Tracker.begin_round(edit self) { @assignment.begin_round() }

pub fn Tracker.undo_round(edit self) {
  claim @assignment.continues(old @assignment)
  claim every position, group in @assignment.round_start { @assignment.groups[position] == group }

  spec departures = @assignment.departures
  for at, departure in copy @assignment.departures {
    invariant every position, group in @assignment.round_start {
      @assignment.groups[position] == group
        or any later in at..departures.size { departures[later].position == position }
    }

    @place(departure.position, departure.group)
  }
}

// Puts a point in any group, until the next `follow`.
pub fn Tracker.place(edit self, position: Size, group: u32) {
  claim @assignment.continues(old @assignment)
  claim if position < @assignment.groups.size {
    @assignment.groups == (old @assignment.groups).with_item_at(position, group)
  } else {
    @assignment.groups == old @assignment.groups
  }

  if @assignment.group_at(position) == group { return }
  @assignment.move(position, group)
  @forget_lead(position)
}

fn Tracker.forget_leads(edit self) { @leads.fill([F32(0); lanes]) }

fn Tracker.forget_lead(edit self, position: Size) {
  leaf = position / lanes
  @leads[leaf / lanes][leaf % lanes] = 0.0
}

// Moves the centers, and returns how many distances had to be checked.
pub fn Tracker.follow(
  edit self,
  points: Vectors,
  layout: Layout,
  estimate: Estimate,
) -> ignorable Int {
  claim @assignment.continues(old @assignment)

  if not layout.can_score(estimate.centers.coordinates()) {
    @follow_plainly(points, layout, estimate.centers)
    return points.size * estimate.centers.size
  }

  if not @rivals.remote.is_empty() { @forget_leads() }
  if @rivals.is_priced {
    for position in layout.fillers { @forget_lead(position) }
  }

  @rivals.reprice(none)
  @scan(Scene { points, layout, estimate, weights: [], prices: [] })
}

fn Tracker.follow_plainly(edit self, points: Vectors, layout: Layout, centers: Vectors) {
  claim @assignment.continues(old @assignment)

  groups = List.filled_by(centers.size, group => group)
  for position, point in layout.order {
    nearest = groups.min_by(group => squared_distance(points.at(point), centers.at(group)))
    @assignment.move(position, u32(nearest else panic("there's a center")))
  }

  @forget_leads()
  @has_doubts = true
}

// Puts each point where its weighted squared distance less the group's price is lowest. Rounding
// may get that wrong for a point with almost no lead, but such a point is movable. Fillers are
// left where they are, and aren't listed as movable. The layout has to be able to score the
// centers.
pub fn Tracker.follow_at_prices(
  edit self,
  points: Points,
  layout: Layout,
  estimate: Estimate,
  pricing: Pricing,
) {
  claim @assignment.continues(old @assignment)

  // A lead isn't shrunk for the moves of a remote group, so it doesn't last.
  if not (@rivals.remote.is_empty() and pricing.remote.is_empty()) { @forget_leads() }
  @rivals.reprice(pricing)
  _ = @scan(Scene {
    points: points.vectors,
    layout,
    estimate,
    weights: points.weights,
    prices: pricing.prices,
  })
}

// Without prices, the last two are empty.
data Scene {
  points: read Vectors,
  layout: read Layout,
  estimate: read Estimate,
  weights: [F64],
  prices: [F64],
}

inline fn Scene.are_alike(self, a: Size, b: Size) -> Bool {
  (@weights.is_empty() or @weights[a] == @weights[b]) and @points.at(a) == @points.at(b)
}

simd fn Tracker.scan(edit self, scene: Scene) -> Int {
  claim @assignment.continues(old @assignment)

  @rivals.move_to(scene.estimate)
  @has_doubts = false
  @last_call = none
  @movable.clear()
  var checked = 0, due = [u16(0); lanes], winners = [[u32(0); lanes]; abreast]
  unrolled(scene.points.dimensions, dimensions => {
    for number, region in scene.layout.regions {
      @rivals.find(region, dimensions)
      upset = @note_rivals(number)
      for index, block in region.blocks {
        expired = @spend_leads(number * lanes + index, block)
        due[index] = (expired | (((upset >> index) & 1) * 0xffff)) & first_lanes(block.leaf_count())
      }

      for index, block in region.blocks {
        var left = u64(due[index])
        checked += left.count_ones() * lanes * @rivals.count(index)
        while left != 0 {
          leaves = next_leaves(edit left)
          ranking = @rivals.rank(index, block, leaves, dimensions)
          if @rivals.is_priced {
            @note_movable(scene, number * lanes + index, leaves, ranking)
          }

          @apply(scene, number * lanes + index, leaves, ranking, edit winners)
        }
      }
    }
  })

  checked
}

// Renews the leaves' leads, and moves their points. `winners` is scratch space, which lets the
// ranking stay in registers.
inline fn Tracker.apply(
  edit self,
  scene: Scene,
  block: Size,
  leaves: [Lane16; abreast],
  ranking: Ranking,
  edit winners: [Groups; abreast],
) {
  claim @assignment.continues(old @assignment)

  margin = @rivals.margins[block % lanes]
  var close: u64 = 0, moved: u64 = 0
  for at in 0..abreast {
    @leads[block][leaves[at]] = least(ranking.leads[at]) - margin
    unsure = ranking.within(at, margin, @rivals.price_margin)
    different = @assignment.differences(block * lanes + leaves[at], ranking.winners[at])
    followed = if @rivals.is_priced { ranking.priced(at) } else { u16.max_value() }
    close |= u64(unsure & followed) << (at * lanes)
    moved |= u64(different & followed) << (at * lanes)
    for lane in 0..lanes { winners[at][lane] = ranking.winners[at][lane] }
  }

  each_bit(close | moved, bit => {
    position = position_of(block, leaves, bit)
    if ((close >> bit) & 1) == 0 {
      @assignment.move(position, winners[bit / lanes][bit % lanes])
    } else {
      @recheck(scene, position)
    }
  })
}

inline fn Tracker.note_movable(
  edit self,
  scene: Scene,
  block: Size,
  leaves: [Lane16; abreast],
  ranking: Ranking,
) {
  (margin, reach) = (@rivals.margins[block % lanes], @rivals.reach)
  var near: u64 = 0
  for at in 0..abreast {
    mask = ranking.within(at, margin, reach) & ranking.priced(at)
    is_repeat = at > 0 and leaves[at] == leaves[0]
    near |= if is_repeat { 0 } else { u64(mask) << (at * lanes) }
  }

  each_bit(near, bit => {
    position = position_of(block, leaves, bit)
    if position < scene.points.size { @movable.push(position) }
  })
}

inline fn position_of(block: Size, leaves: [Lane16; abreast], bit: masks.Lane64) -> Size {
  (block * lanes + leaves[bit / lanes]) * lanes + bit % lanes
}

// Takes the first few leaves out of a mask. If there are too few, the first is repeated.
inline fn next_leaves(edit left: u64) -> [Lane16; abreast] {
  var leaves: [Lane16; abreast] = [masks.first_set_bit(left); abreast]
  for at in 0..abreast {
    leaves[at] = if left != 0 { masks.first_set_bit(left) } else { leaves[0] }
    left = masks.clear_first_set_bit(left)
  }

  leaves
}

// Returns a mask of the region's blocks whose rivals have changed, so that their leads mean
// nothing.
inline fn Tracker.note_rivals(edit self, region: Size) -> u16 {
  var upset: u16 = 0
  for at, edit known in @known_rivals.chunk(region, @rivals.words.size) {
    word = @rivals.words[at]
    upset |= masks.bitmask_x16(lane => known[lane] != word[lane])
    for lane in 0..lanes { known[lane] = word[lane] }
  }

  upset
}

// Shrinks a block's leads, and returns a mask of the leaves that have too little left.
inline fn Tracker.spend_leads(edit self, number: Size, block: Block) -> u16 {
  index = number % lanes
  (drift, swing) = (@rivals.drifts[index], @rivals.swings[index])
  (margin, reach) = (@rivals.margins[index], @rivals.reach)
  edit leads = @leads[number]
  for lane in 0..lanes { leads[lane] -= block.leverages[lane].mul_add(swing, drift) }
  masks.bitmask_x16(lane => leads[lane] <= block.leverages[lane].mul_add(reach, margin))
}

fn Tracker.recheck(edit self, scene: Scene, position: Size) {
  claim @assignment.continues(old @assignment)

  point = scene.layout.order.get(position) else return
  if @last_call is some((other, group)) and scene.are_alike(point, other) {
    @assignment.move(position, group)
    return
  }

  (vector, estimate) = (scene.points.at(point), scene.estimate)
  var nearest = 0, best = F64.infinity(), second = F64.infinity()
  unrolled(vector.size, dimensions => {
    @rivals.each(position / block_size % lanes, group => {
      var squared =
        squared_distance(vector[..dimensions], estimate.centers.sized(group, dimensions))
      if @rivals.is_priced { squared -= scene.prices[group] / scene.weights[point] }
      second = lesser(second, greater(squared, best))
      nearest = if squared < best { group } else { nearest }
      best = lesser(squared, best)
    })
  })

  for group in @rivals.remote {
    squared = squared_distance(vector, estimate.centers.at(group))
      - scene.prices[group] / scene.weights[point]
    if squared < best { (nearest, best) = (group, squared) }
  }

  @assignment.move(position, u32(nearest))
  @last_call = (point, u32(nearest))
  if not @rivals.is_priced {
    far = second.sqrt()
    error = estimate.error_near(vector, far) + F64(vector.size + 4) * F64.epsilon() * far
    is_close = far - best.sqrt() <= 2.0 * error + 1e-150
    if is_close and not scene.layout.is_stray(point) { @has_doubts = true }
  }
}
