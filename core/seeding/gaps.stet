// Each point's squared distance from the nearest of the centers that have been picked so far.
//
// The gaps are exact. Single precision only finds the points that a center could come closer to,
// and estimates how much it would gain.

import masks
import random { Rng }
import ../lanes/leaf { Leaf, each_lane, first_lanes, greater, lanes, lesser, most, total }
import ../nearest/layout { Block, Layout, Region, block_size, region_size }
import ../points { Points }
import ../vectors { squared_distance, unrolled }
import ./lottery { Lottery }

pub type Gaps {
  // By position, with a list for each region, since the allocator reuses small lists more readily.
  gaps: List<List<[F64; lanes]>>,

  // For each region, the widest gap in each of its blocks, in the layout's units.
  widest: List<Leaf>,

  // A point's odds are its weight times its gap.
  lottery: Lottery,

  // The strays' gaps, which are 0 in `gaps` so as not to blur the others.
  stray_gaps: List<F64> = [],

  // The layout's.
  scale: F64,
}

pub simd fn Gaps.new(points: Points, layout: Layout, first: Int) -> Gaps {
  var gaps = layout.regions.map(region => List.filled(region.leaf_count(), [0.0; lanes]))
  lottery = unrolled(points.vectors.dimensions, dimensions => {
    center = points.vectors.sized(first, dimensions)
    Lottery.new(points.size(), point => {
      gap = squared_distance(points.vectors.sized(point, dimensions), center)
      position = layout.positions[point]
      gaps[position / region_size][position % region_size / lanes][position % lanes] = gap
      points.weights[point] * gap
    })
  })

  var all = Gaps {
    gaps,
    widest: List.filled(layout.regions.size, [F32(0); lanes]),
    lottery,
    scale: layout.scale,
  }

  for point in layout.strays {
    position = layout.positions[point]
    edit gap = all.gaps[position / region_size][position % region_size / lanes][position % lanes]
    all.stray_gaps.push(replace(edit gap, 0.0))
  }

  for block in 0..layout.block_count() { all.find_widest(block) }
  all
}

// In the order of the points.
pub fn Gaps.all(self, layout: Layout) -> List<F64> {
  var all = layout.positions.map(position => @at(position))
  for at, point in layout.strays { all[point] = @stray_gaps[at] }
  all
}

// Whether every point has a center right on it.
pub fn Gaps.are_closed(self) -> Bool {
  @gaps.all(region => region.all(leaf => leaf.all(gap => gap == 0.0)))
    and @stray_gaps.all(gap => gap == 0.0)
}

inline fn Gaps.at(self, position: Size) -> F64 {
  @gaps[position / region_size][position % region_size / lanes][position % lanes]
}

pub inline fn Gaps.odds(self, points: Points, layout: Layout, point: Size) -> F64 {
  points.weights[point] * @at(layout.positions[point])
}

// Returns none if the draw is too close to call.
pub fn Gaps.draw(self, points: Points, layout: Layout, edit rng: Rng) -> Int? {
  @lottery.draw(edit rng, point => @odds(points, layout, point))
}

// Returns the candidate that would lower the weighted sum of the gaps the most, or none if that's
// too close to call.
pub simd fn Gaps.clear_best(self, points: Points, layout: Layout, candidates: [Int]) -> Int? {
  if not candidates.all(point => layout.can_score(points.vectors.at(point))) { return none }

  var gains = List.filled(candidates.size, 0.0)
  var errors = List.filled(candidates.size, @lottery.error() * @scale * @scale)
  var reached = List.filled(candidates.size, u16(0)), stakes = [[F32(0); lanes]; lanes]
  var offset = List.filled(points.vectors.dimensions, F32(0))
  unrolled(points.vectors.dimensions, dimensions => {
    for number, region in layout.regions {
      var any_reached: u16 = 0
      for at, candidate in candidates {
        reached[at] = blocks_in_reach(
          region,
          @widest[number],
          points.vectors.sized(candidate, dimensions),
          @scale,
        )
        any_reached |= reached[at]
      }

      each_lane(any_reached, index => {
        block = region.blocks[index]
        @find_stakes(number * lanes + index, block, dimensions, edit stakes)
        for at, candidate in candidates {
          if ((reached[at] >> index) & 1) == 0 { continue }
          edit v = offset[..dimensions]
          base = place(points.vectors.sized(candidate, dimensions), @scale, region, index, edit v)
          gains[at] += 2.0 * F64(block_gain(block, stakes, v, base))
          margin = margin_for(base, region.radii[index], @widest[number][index], dimensions)
          errors[at] += 2.0 * F64(margin) * (block.total_weight + 1e-25) + 1e-35
        }
      })
    }
  })

  best = gains.find_max_by(gain => gain) else panic("there are at least two candidates")
  for at, candidate in candidates {
    is_beaten = gains[at] + errors[at] < gains[best] - errors[best]
    if not is_beaten and not points.vectors.are_identical(candidate, candidates[best]) {
      return none
    }
  }

  candidates[best]
}

pub simd fn Gaps.add_center(edit self, points: Points, layout: Layout, chosen: Int) {
  for at, edit gap in @stray_gaps {
    gap = lesser(
      squared_distance(points.vectors.at(layout.strays[at]), points.vectors.at(chosen)),
      gap,
    )
  }

  // So distant a center comes closer to no other point than the first did.
  if not layout.can_score(points.vectors.at(chosen)) { return }

  var stakes = [[F32(0); lanes]; lanes], offset = List.filled(points.vectors.dimensions, F32(0))
  var closer = List<Size>()
  unrolled(points.vectors.dimensions, dimensions => {
    center = points.vectors.sized(chosen, dimensions)
    for number, region in layout.regions {
      reached = blocks_in_reach(region, @widest[number], center, @scale)
      closer.clear()
      each_lane(reached, index => {
        (block, block_number) = (region.blocks[index], number * lanes + index)
        @find_stakes(block_number, block, dimensions, edit stakes)
        edit v = offset[..dimensions]
        base = place(center, @scale, region, index, edit v)
        margin = margin_for(base, region.radii[index], @widest[number][index], dimensions)

        for leaf in 0..block.leaf_count() {
          gains = leaf_gains(block.offsets.chunk(leaf, dimensions), stakes[leaf], v, base)
          first = block_number * block_size + leaf * lanes
          gaining = masks.bitmask_x16(lane => gains[lane] >= -margin)
          each_lane(gaining & first_lanes(points.size() - first), lane => closer.push(first + lane))
        }
      })

      layout.visit(
        points,
        dimensions,
        closer,
        position => position,
        (position, point) => {
          edit gap = @gaps[number][position % region_size / lanes][position % lanes]
          narrowed = lesser(squared_distance(points.vectors.sized(point, dimensions), center), gap)
          @lottery.lower(point, points.weights[point] * (gap - narrowed))
          gap = narrowed
        },
      )

      each_lane(reached, index => @find_widest(number * lanes + index))
    }
  })

  @lottery.recount()
  if @lottery.is_worn() {
    @lottery = Lottery.new(points.size(), point => @odds(points, layout, point))
  }
}

inline fn Gaps.find_widest(edit self, block: Size) {
  var widest = [0.0; lanes], rounded = [F32(0); lanes]
  for gaps in @gaps[block / lanes].chunk_up_to(block % lanes, lanes) {
    for lane in 0..lanes { widest[lane] = greater(widest[lane], gaps[lane]) }
  }

  for lane in 0..lanes { rounded[lane] = F32(widest[lane] * (@scale * @scale)) }
  @widest[block / lanes][block % lanes] = most(rounded)
}

// Returns a mask of the blocks whose boxes are closer to the center than their widest gaps.
inline fn blocks_in_reach(region: Region, widest: Leaf, center: [F64], scale: F64) -> u16 {
  var outside = [F32(0); lanes], squares = [F32(0); lanes]
  for axis, x in center {
    (middles, half_widths) = (region.middles[axis], region.half_widths[axis])
    for lane in 0..lanes {
      v = F32(x * scale - middles[lane])
      beyond = greater(v.abs() - half_widths[lane], 0.0)
      outside[lane] = beyond.mul_add(beyond, outside[lane])
      squares[lane] = v.mul_add(v, squares[lane])
    }
  }

  first_lanes(region.blocks.size) & masks.bitmask_x16(lane => {
    outside[lane]
      <= widest[lane] + margin_for(squares[lane], region.radii[lane], widest[lane], center.size)
  })
}

// If x and v are the offsets of a point and a center from the middle of their block, half of what
// the center would take off the gap is (gap - |x|^2) / 2 + v·x - |v|^2 / 2. The first term is the
// point's stake, and the last is the center's base.
inline fn Gaps.find_stakes(
  self,
  number: Size,
  block: Block,
  dimensions: Size,
  edit stakes: [Leaf; lanes],
) {
  for leaf, gaps in @gaps[number / lanes].chunk_up_to(number % lanes, lanes) {
    var stake = [F32(0); lanes]
    for lane in 0..lanes { stake[lane] = F32(gaps[lane] * (@scale * @scale)) }
    for x in block.offsets.chunk(leaf, dimensions) {
      for lane in 0..lanes { stake[lane] = (-x[lane]).mul_add(x[lane], stake[lane]) }
    }

    edit halved = stakes[leaf]
    for lane in 0..lanes { halved[lane] = 0.5 * stake[lane] }
  }
}

// Works out a center's v for one of the region's blocks, and returns its base.
inline fn place(
  center: [F64],
  scale: F64,
  region: Region,
  index: masks.Lane16,
  edit v: [F32],
) -> F32 {
  var squared = F32(0)
  for axis, x in center {
    v[axis] = F32(x * scale - region.middles[axis][index])
    squared += v[axis] * v[axis]
  }

  0.5 * squared
}

inline fn leaf_gains(offsets: [Leaf], stake: Leaf, v: [F32], base: F32) -> Leaf {
  var gains = [F32(0); lanes]
  for lane in 0..lanes { gains[lane] = stake[lane] - base }
  for axis, along in v {
    x = offsets[axis]
    for lane in 0..lanes { gains[lane] = x[lane].mul_add(along, gains[lane]) }
  }

  gains
}

inline fn block_gain(block: Block, stakes: [Leaf; lanes], v: [F32], base: F32) -> F32 {
  var sums = [F32(0); lanes]
  for at, weights in block.weights {
    gains = leaf_gains(block.offsets.chunk(at, v.size), stakes[at], v, base)
    for lane in 0..lanes {
      sums[lane] = weights[lane].mul_add(greater(gains[lane], 0.0), sums[lane])
    }
  }

  total(sums)
}

// The most that rounding can change a point's gain, counting its share of the error in a block's
// sum.
inline fn margin_for(base: F32, radius: F32, widest: F32, dimensions: Size) -> F32 {
  F32(2 * dimensions + 24) * F32.epsilon() * (base + radius * radius + widest) + 1e-30
}
