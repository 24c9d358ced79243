// Finds the centers that could be nearest to some point of a block, and scores points against them.
//
// If x and v are the offsets of a point and a center from the middle of the block, the score is
// |v|^2 / 2 - v·x. That's half their squared distance, less an amount that's the same for every
// center. It's linear in x, so one corner of a box is enough to compare two centers all over it.
// If the groups have prices, a score is also lowered by half the price over the point's weight.

import masks { Lane16 }
import ../lanes/leaf { Leaf, first_lanes, greater, lanes, lesser }
import ../vectors { Estimate, center_rounding }
import ./layout { Block, Region, leverage_on }

// A point is movable if a swing of `reach` in the prices could send it to another group.
pub data Pricing {
  prices: List<F64>,
  reach: F64,

  // Groups whose scores round far more coarsely than the rest. They'd widen the margins, so they're
  // never rivals, and are scored for every point instead. At least one group has to be left out.
  remote: List<Size> = [],
}

// Whether every price, over the least weight that can be priced, gives a score that fits in an F32.
pub fn are_usable(prices: [F64], scale: F64) -> Bool {
  prices.all(price => price.abs() * scale * scale < 1e18)
}

// This works on one region at a time, and each Leaf here has a lane for each of its blocks.
pub type Rivals {
  // The layout's.
  scale: F64,

  // Each center's coordinates, how they last changed, and how far that took it.
  coordinates: List<F64>,
  shifts: List<F32>,
  strides: List<F32>,

  // A center is off by up to `error`, plus `relative_error` times its length.
  error: F32 = 0.0,
  relative_error: F32 = 0.0,

  // In the units of a score: each price, how it last changed, and the most that rounding can change
  // the difference between two. The reach allows for that.
  pub readonly is_priced: Bool = false,
  prices: List<F32>,
  markups: List<F32>,
  pub readonly price_margin: F32 = 0.0,
  pub readonly reach: F32 = 0.0,
  pub readonly remote: List<Size> = [],

  // Each center's v, and its |v|^2 / 2. The last v is that of the block's leader.
  offsets: List<Leaf>,
  bases: List<Leaf>,

  // A bit for each center that's a rival, in words of 32.
  pub readonly words: List<[u32; lanes]>,

  // The most that rounding can change the difference between two rivals' scores, here or in double
  // precision, and the most that their last move changed it.
  pub readonly margins: Leaf = [0.0; lanes],
  pub readonly drifts: Leaf = [0.0; lanes],

  // The most that the difference between two rivals' prices changed.
  pub readonly swings: Leaf = [0.0; lanes],
}

pub fn Rivals.new(count: Size, dimensions: Size, scale: F64) -> Rivals {
  Rivals {
    scale,
    coordinates: List.filled(count * dimensions, 0.0),
    shifts: List.filled(count * dimensions, F32(0)),
    strides: List.filled(count, F32(0)),
    prices: List.filled(count, F32(0)),
    markups: List.filled(count, F32(0)),
    offsets: List.filled((count + 1) * dimensions, [F32(0); lanes]),
    bases: List.filled(count, [F32(0); lanes]),
    words: List.filled(2 * count.ceil_div(64), [u32(0); lanes]),
  }
}

pub fn Rivals.move_to(edit self, estimate: Estimate) {
  centers = estimate.centers
  @error = F32(estimate.error * @scale)
  @relative_error = if estimate.error == 0.0 { 0.0 } else { F32(center_rounding) }
  for group, edit stride in @strides {
    var squared = 0.0
    for axis, x in centers.at(group) {
      at = group * centers.dimensions + axis
      shift = x * @scale - @coordinates[at]
      (@coordinates[at], @shifts[at]) = (x * @scale, F32(shift))
      squared += shift * shift
    }

    stride = F32(squared.sqrt())
  }
}

pub fn Rivals.reprice(edit self, pricing: Pricing?) {
  require if pricing is some(given) { are_usable(given.prices, @scale) }

  to_score = 0.5 * @scale * @scale
  was_priced = replace(edit @is_priced, pricing is not none)
  @remote = pricing?.remote else []
  var greatest = F32(0)
  for group, edit price in @prices {
    next = if pricing is some(given) { F32(given.prices[group] * to_score) } else { 0.0 }
    if not @remote.has(group) {
      greatest = greater(greatest, greater(price.abs(), next.abs()))
    }

    (@markups[group], price) = (next - price, next)
  }

  underflow = if @is_priced or was_priced { F32.smallest_normal() } else { 0.0 }
  @price_margin = 16.0 * F32.epsilon() * greatest + underflow
  @reach = F32((pricing?.reach else 0.0) * to_score * 1.001) + @price_margin
}

inline fn score_rounding(dimensions: Size) -> F32 { F32(2 * dimensions + 20) * F32.epsilon() }

// A block's leader is the center that scores best at its middle. Any other is a rival too, unless
// the leader beats it all over the box.
pub inline fn Rivals.find(edit self, region: Region, dimensions: Size) {
  (lowest, leading_prices) = @measure(region, dimensions)
  half_widths = region.half_widths[..dimensions]

  // Two scores are off by less than `rounding` times the sum of their bases, plus a floor. An error
  // e in a center at a distance d changes its score by e d, and twice that is under epsilon d^2 +
  // e^2 / epsilon.
  rounding = score_rounding(dimensions)
  var floors = [F32(0); lanes], bars = [F32(0); lanes]
  for lane in 0..lanes {
    floors[lane] = rounding * F32(dimensions) * region.radii[lane] * region.radii[lane] + 1e-30
    misplaced = @error + @relative_error * region.lengths[lane]
    floors[lane] += misplaced * misplaced * (4.0 / F32.epsilon())

    bars[lane] = (1.0 + rounding) * lowest[lane] + floors[lane]
  }

  in_use = first_lanes(region.blocks.size)
  var farthest = [F32(0); lanes], rises = [-F32.infinity(); lanes], falls = [F32.infinity(); lanes]
  var raised = [-F32.infinity(); lanes], lowered = [F32.infinity(); lanes]
  for edit word in @words {
    for lane in 0..lanes { word[lane] = 0 }
  }

  leader = @offsets.chunk(@bases.size, dimensions)
  for group, base in @bases {
    if @remote.has(group) { continue }
    offsets = @offsets.chunk(group, dimensions)
    var best_case = [F32(0); lanes]
    for lane in 0..lanes { best_case[lane] = (1.0 - rounding) * base[lane] }
    for axis in 0..dimensions {
      for lane in 0..lanes {
        apart = (offsets[axis][lane] - leader[axis][lane]).abs()
        best_case[lane] = (-apart).mul_add(half_widths[axis][lane], best_case[lane])
      }
    }

    if @is_priced {
      price = @prices[group] + @reach
      for lane in 0..lanes {
        edge = price - leading_prices[lane]
        best_case[lane] -= greater(
          edge * region.low_leverages[lane],
          edge * region.high_leverages[lane],
        )
      }
    }

    if (masks.bitmask_x16(lane => best_case[lane] <= bars[lane]) & in_use) == 0 { continue }

    (stride, markup) = (@strides[group], @markups[group])
    var change = [-0.5 * stride * stride; lanes]
    for axis, shift in @shifts.chunk(group, dimensions) {
      for lane in 0..lanes {
        change[lane] = offsets[axis][lane].mul_add(shift, change[lane])
      }
    }

    bit = u32(1) << (group % 32)
    edit word = @words[group / 32]
    for lane in 0..lanes {
      is_rival = best_case[lane] <= bars[lane]
      word[lane] |= if is_rival { bit } else { 0 }
      rise = greater(rises[lane], region.radii[lane].mul_add(stride, change[lane]))
      fall = lesser(falls[lane], region.radii[lane].mul_add(-stride, change[lane]))
      far = greater(farthest[lane], base[lane] + stride * stride)
      rises[lane] = if is_rival { rise } else { rises[lane] }
      falls[lane] = if is_rival { fall } else { falls[lane] }
      farthest[lane] = if is_rival { far } else { farthest[lane] }
      raised[lane] = if is_rival { greater(raised[lane], markup) } else { raised[lane] }
      lowered[lane] = if is_rival { lesser(lowered[lane], markup) } else { lowered[lane] }
    }
  }

  // The drift is rounded too, by less than the margin.
  for lane in 0..lanes {
    @margins[lane] = 2.0 * rounding * farthest[lane] + floors[lane]
  }

  for lane in 0..lanes { @drifts[lane] = rises[lane] - falls[lane] + @margins[lane] }
  for lane in 0..lanes { @swings[lane] = raised[lane] - lowered[lane] + @price_margin }
}

// Works out the offsets and the bases, and returns the base and the price of each block's leader.
inline fn Rivals.measure(edit self, region: Region, dimensions: Size) -> (Leaf, Leaf) {
  middles = region.middles[..dimensions]
  var lowest = [F32.infinity(); lanes], leaders = [u32(0); lanes]
  for group, edit base in @bases {
    edit offsets = @offsets.chunk(group, dimensions)
    var squares = [F32(0); lanes]
    for axis, x in @coordinates.chunk(group, dimensions) {
      // Adding 0 makes the compiler join the two converted halves once, and not again to store
      // them.
      var offset = [F32(0); lanes]
      for lane in 0..lanes { offset[lane] = F32(x - middles[axis][lane]) + 0.0 }
      for lane in 0..lanes { offsets[axis][lane] = offset[lane] }
      for lane in 0..lanes {
        squares[lane] = offset[lane].mul_add(offset[lane], squares[lane])
      }
    }

    (number, price) = (u32(group), @prices[group])
    for lane in 0..lanes { squares[lane] *= 0.5 }
    for lane in 0..lanes { base[lane] = squares[lane] }
    if @remote.has(group) { continue }
    for lane in 0..lanes {
      score = region.low_leverages[lane].mul_add(-price, squares[lane])
      leaders[lane] = if score < lowest[lane] { number } else { leaders[lane] }
      lowest[lane] = lesser(score, lowest[lane])
    }
  }

  var bases = [F32(0); lanes], prices = [F32(0); lanes]
  for block in 0..region.blocks.size {
    leader = leaders[block]
    (bases[block], prices[block]) = (@bases[leader][block], @prices[leader])
    for axis in 0..dimensions {
      @offsets[@bases.size * dimensions + axis][block] = @offsets[leader * dimensions + axis][block]
    }
  }

  (bases, prices)
}

pub inline fn Rivals.count(self, block: Lane16) -> Int {
  @words.sum(word => word[block].count_ones())
}

// Calls `visit` with each of a block's rivals, in order.
pub inline fn Rivals.each(self, block: Lane16, visit: fn(Size)) {
  for pair in 0..@words.size / 2 {
    var left = u64(@words[2 * pair][block]) | (u64(@words[2 * pair + 1][block]) << 32)
    while left != 0 {
      visit(64 * pair + masks.first_set_bit(left))
      left = masks.clear_first_set_bit(left)
    }
  }
}

// How many leaves are scored at once, so that no instruction has to wait for the one before.
pub const abreast = 4

// Each point's best rival, and how far the next one's score is behind.
pub data Ranking {
  winners: [[u32; lanes]; abreast],
  leads: [Leaf; abreast],
  leverages: [Leaf; abreast],
}

// Returns a mask of a leaf's points whose leads could be lost to this margin, and swing in prices.
pub inline fn Ranking.within(self, leaf: Size, margin: F32, swing: F32) -> u16 {
  masks.bitmask_x16(lane => @leads[leaf][lane] <= @leverages[leaf][lane].mul_add(swing, margin))
}

// Returns a mask of a leaf's points whose scores took in the prices.
pub inline fn Ranking.priced(self, leaf: Size) -> u16 {
  masks.bitmask_x16(lane => @leverages[leaf][lane] > 0.0)
}

pub inline fn Rivals.rank(
  self,
  index: Lane16,
  block: Block,
  leaves: [Lane16; abreast],
  dimensions: Size,
) -> Ranking {
  var best = [[F32.infinity(); lanes]; abreast], second = [[F32.infinity(); lanes]; abreast]
  var winners = [[u32(0); lanes]; abreast]
  a = block.offsets.chunk(leaves[0], dimensions)
  b = block.offsets.chunk(leaves[1], dimensions)
  c = block.offsets.chunk(leaves[2], dimensions)
  d = block.offsets.chunk(leaves[3], dimensions)
  var leverages = [[F32(0); lanes]; abreast]
  if @is_priced {
    for leaf in 0..abreast {
      weights = block.weights[leaves[leaf]]
      for lane in 0..lanes { leverages[leaf][lane] = leverage_on(weights[lane]) }
    }
  }

  @each(index, group => {
    offsets = @offsets.chunk(group, dimensions)
    var scores = [[@bases[group][index]; lanes]; abreast]
    for axis in 0..dimensions {
      v = offsets[axis][index]
      for lane in 0..lanes {
        scores[0][lane] = (-a[axis][lane]).mul_add(v, scores[0][lane])
        scores[1][lane] = (-b[axis][lane]).mul_add(v, scores[1][lane])
        scores[2][lane] = (-c[axis][lane]).mul_add(v, scores[2][lane])
        scores[3][lane] = (-d[axis][lane]).mul_add(v, scores[3][lane])
      }
    }

    if @is_priced {
      price = @prices[group]
      for leaf in 0..abreast {
        for lane in 0..lanes {
          scores[leaf][lane] = (-leverages[leaf][lane]).mul_add(price, scores[leaf][lane])
        }
      }
    }

    number = u32(group)
    for leaf in 0..abreast {
      for lane in 0..lanes {
        score = scores[leaf][lane]
        winners[leaf][lane] = if score < best[leaf][lane] { number } else { winners[leaf][lane] }
        second[leaf][lane] = lesser(second[leaf][lane], greater(score, best[leaf][lane]))
        best[leaf][lane] = lesser(score, best[leaf][lane])
      }
    }
  })

  for leaf in 0..abreast {
    for lane in 0..lanes { second[leaf][lane] -= best[leaf][lane] }
  }

  ranking = Ranking { winners, leads: second, leverages }
  if @remote.is_empty() {
    ranking
  } else {
    @with_remote(ranking, best, index, block, leaves, dimensions)
  }
}

// Takes in the remote groups. Each has an error of its own, which comes off any lead that it's part
// of.
inline fn Rivals.with_remote(
  self,
  take ranking: Ranking,
  take best: [Leaf; abreast],
  index: Lane16,
  block: Block,
  leaves: [Lane16; abreast],
  dimensions: Size,
) -> Ranking {
  rounding = score_rounding(dimensions)
  var errors = [[F32(0); lanes]; abreast]
  for group in @remote {
    (number, base, price) = (u32(group), @bases[group][index], @prices[group])
    offsets = @offsets.chunk(group, dimensions)
    for leaf in 0..abreast {
      var scores = [base; lanes]
      for axis, along in block.offsets.chunk(leaves[leaf], dimensions) {
        v = offsets[axis][index]
        for lane in 0..lanes { scores[lane] = (-along[lane]).mul_add(v, scores[lane]) }
      }

      for lane in 0..lanes {
        discount = ranking.leverages[leaf][lane] * price
        (score, error) = (scores[lane] - discount, rounding * (base + discount.abs()))
        (wins, gap) = (score < best[leaf][lane], (score - best[leaf][lane]).abs())
        clear = gap - error - errors[leaf][lane]
        lead = ranking.leads[leaf][lane]
        ranking.leads[leaf][lane] = lesser(clear, if wins { clear + lead } else { lead })
        ranking.winners[leaf][lane] = if wins { number } else { ranking.winners[leaf][lane] }
        errors[leaf][lane] = if wins { error } else { errors[leaf][lane] }
        best[leaf][lane] = lesser(score, best[leaf][lane])
      }
    }
  }

  ranking
}
