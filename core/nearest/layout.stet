// The points again, sorted so that neighbors are together, and rounded to single precision.
//
// A point's place in this order is its position. Every 16 positions are a leaf, 16 leaves are a
// block, and 16 blocks are a region. Coordinates are kept as offsets from the middle of their
// block, so rounding loses little, wherever the block is. They're only used with a margin for that
// loss. A stray (see strays.stet) isn't where the layout has it, so nothing here bounds its
// distances.

part proofs/layout

import parallel
import ../lanes/leaf { Leaf, greater, lanes, lesser, most }
import ../points { Points, largest_magnitude, unit }
import ../seeding/lottery { Lottery }
import ../vectors { Vectors }
import ./numbering { is_numbering, renumbering_permutes }
import ./strays { tamed }

pub const block_size = lanes * lanes
pub const region_size = lanes * block_size

// A layout's scale takes the largest coordinate to just under this, which leaves room in an F32 to
// square lengths. Without strays, the points' own scaling has left that coordinate in a known
// place.
const top_exponent = 20
pub const usual_scale = unit * F64(1 << top_exponent)

// At a greater scale, squares that underflow in double precision would be above the margins'
// floors.
const greatest_scale = F64(1).ldexp(380)

// A filler weighs so little, if anything, that a price divided by its weight might not fit in an
// F32.
pub inline fn is_filler(weight: F32) -> Bool { weight <= 1e-19 }

// How much a price counts for, in a point's squared distance. Fillers aren't priced this way.
pub inline fn leverage_on(weight: F32) -> F32 {
  if is_filler(weight) { 0.0 } else { 1.0 / weight }
}

pub type Layout {
  // The point at each position, and each point's position.
  pub readonly order: List<Size>,
  pub readonly positions: List<Size>,
  pub readonly regions: List<Region>,

  // For drawing a point by its weight.
  pub readonly lottery: Lottery,

  // The positions of the fillers, in order.
  pub readonly fillers: List<Size>,

  // The points that are strays, in order, and what lengths are multiplied by.
  pub readonly strays: List<Size>,
  pub readonly scale: F64,
}
  // Every point has one position, and every position has one point.
  claim @positions.size == @order.size
  claim every position, point in @order {
    point < @positions.size and @positions[point] == position
  }
  claim every point, position in @positions { position < @order.size and @order[position] == point }

pub data Region {
  blocks: List<Block>,

  // These have a lane for each block. They give a box around it, axis by axis, and the greatest
  // distance from the box's middle to a point.
  middles: List<[F64; lanes]>,
  half_widths: List<Leaf>,
  radii: Leaf,

  // At least the distance from 0 to each middle.
  lengths: Leaf,

  // The least and the most leverage that a price has on a point that isn't a filler.
  low_leverages: Leaf,
  high_leverages: Leaf,
}

pub data Block {
  // Each leaf's offsets along each axis, and its weights. Spare lanes repeat the last point.
  offsets: List<Leaf>,
  weights: List<Leaf>,
  total_weight: F64,

  // The most leverage in each leaf.
  leverages: Leaf,
}

pub inline fn Block.leaf_count(self) -> Size { @weights.size }

pub fn Layout.new(vectors: Vectors, weights: [F64]) -> Layout {
  claim result.order.size == vectors.size

  found = tamed(vectors, weights) else return Layout.of(vectors, weights, [], usual_scale)
  exponent = top_exponent - largest_magnitude(found.vectors.coordinates()).frexp().1
  Layout.of(found.vectors, weights, found.strays, min(F64(1).ldexp(exponent), greatest_scale))
}

fn Layout.of(vectors: Vectors, weights: [F64], take strays: List<Size>, scale: F64) -> Layout {
  claim result.order.size == vectors.size

  var order = List<Size>.filled_by(vectors.size, point => point)
  var spare = List<Size>.filled(vectors.size, 0)
  if vectors.dimensions > 0 { arrange(vectors, edit order, edit spare) }
  for position, point in order { spare[point] = position }
  regions = parallel.filled_by(order.size.ceil_div(region_size), region => {
    Region.new(vectors, weights, order.chunk_up_to(region, region_size), scale)
  })

  lottery = Lottery.new(weights.size, point => weights[point])
  var fillers = List<Size>()
  for point, weight in weights {
    if is_filler(F32(weight)) { fillers.push(spare[point]) }
  }

  fillers.sort_by_int(position => position)
  Layout { order, positions: spare, regions, lottery, fillers, strays, scale }
}

pub fn Layout.is_stray(self, point: Size) -> Bool {
  @strays.get(@strays.partition_point(stray => stray < point)) == point
}

// This keeps the answers right, and has a limit on each side. The squares of scaled coordinates up
// to it can be summed in an F32, which ends at about 1e38. And it's so far beyond 2^top_exponent
// that a center past it is farther from every point in the layout than any other such point is.
const farthest_scored = 1e14

// Whether a center with these coordinates can be scored in single precision. One among strays may
// not.
pub fn Layout.can_score(self, coordinates: [F64]) -> Bool {
  @strays.is_empty() or largest_magnitude(coordinates) * @scale < farthest_scored
}

pub fn Layout.mean_weight(self) -> F64 { @lottery.total() / F64(@order.size) }

pub fn Layout.leaf_count(self) -> Size { @order.size.ceil_div(lanes) }

pub fn Layout.block_count(self) -> Size { @order.size.ceil_div(block_size) }

// Calls `work` with each item, and the point at its position. Those points are scattered through
// memory, so each is fetched well before it's needed.
pub inline fn Layout.visit<T: Plain>(
  self,
  points: Points,
  dimensions: Size,
  items: [T],
  position_of: fn(T) -> Size,
  work: fn(T, Size),
) {
  ahead = 12
  for at in 0..items.size + ahead {
    if at < items.size { points.prefetch(@order[position_of(items[at])], dimensions) }
    if at >= ahead {
      work(items[at - ahead], @order[position_of(items[at - ahead])])
    }
  }
}

pub fn Region.leaf_count(self) -> Size { @blocks.sum(block => block.leaf_count()) }

fn Region.new(vectors: Vectors, weights: [F64], members: [Size], scale: F64) -> Region {
  var region = Region {
    blocks: [],
    middles: List.filled(vectors.dimensions, [0.0; lanes]),
    half_widths: List.filled(vectors.dimensions, [F32(0); lanes]),
    radii: [F32(0); lanes],
    lengths: [F32(0); lanes],
    low_leverages: [F32(0); lanes],
    high_leverages: [F32(0); lanes],
  }

  for block in members.chunks(block_size) { region.add_block(vectors, weights, block, scale) }
  region
}

simd fn Region.add_block(edit self, vectors: Vectors, weights: [F64], members: [Size], scale: F64) {
  dimensions = vectors.dimensions
  leaf_count = members.size.ceil_div(lanes)
  var exact = List.filled(leaf_count * dimensions, [0.0; lanes])
  var rounded = List.filled(leaf_count, [F32(0); lanes]), total_weight = 0.0
  for at in 0..leaf_count * lanes {
    point = members[min(at, members.size - 1)]
    edit columns = exact.chunk(at / lanes, dimensions)
    for axis, x in vectors.at(point) { columns[axis][at % lanes] = x * scale }
    rounded[at / lanes][at % lanes] = F32(weights[point])
    total_weight += weights[point]
  }

  var offsets = List.filled(exact.size, [F32(0); lanes])
  var squares = List.filled(leaf_count, [F32(0); lanes])
  for axis in 0..dimensions {
    (low, high) = extent(exact, axis, dimensions)
    middle = 0.5 * (low + high)
    @middles[axis][@blocks.size] = middle
    @lengths[@blocks.size] += F32(middle.abs())
    @half_widths[axis][@blocks.size] = F32(max(middle - low, high - middle))
    for leaf, edit square in squares {
      along = exact[leaf * dimensions + axis]
      edit offset = offsets[leaf * dimensions + axis]
      for lane in 0..lanes { offset[lane] = F32(along[lane] - middle) }
      for lane in 0..lanes { square[lane] += offset[lane] * offset[lane] }
    }
  }

  var widest = F32(0)
  for square in squares { widest = greater(widest, most(square)) }
  @radii[@blocks.size] = widest.sqrt()

  var leverages = [F32(0); lanes], heaviest = F32(0)
  for leaf, each in rounded {
    var own = [F32(0); lanes]
    for lane in 0..lanes { own[lane] = leverage_on(each[lane]) }
    leverages[leaf] = most(own)
    heaviest = greater(heaviest, most(each))
  }

  @low_leverages[@blocks.size] = leverage_on(heaviest)
  @high_leverages[@blocks.size] = most(leverages)
  @blocks.push(Block { offsets, weights: rounded, total_weight, leverages })
}

inline fn extent(columns: [[F64; lanes]], axis: Size, dimensions: Size) -> (F64, F64) {
  var lows = [F64.infinity(); lanes], highs = [-F64.infinity(); lanes]
  for leaf in columns.chunks(dimensions) {
    along = leaf[axis]
    for lane in 0..lanes { lows[lane] = lesser(lows[lane], along[lane]) }
    for lane in 0..lanes { highs[lane] = greater(highs[lane], along[lane]) }
  }

  var low = lows[0], high = highs[0]
  for lane in 1..lanes {
    (low, high) = (lesser(low, lows[lane]), greater(high, highs[lane]))
  }

  (low, high)
}

// Orders the points as a k-d tree would: along their widest axis, and then each half in the same
// way. A rough order will do, since a poor one only costs time.
// allow(may-not-terminate): each part is smaller than the whole, and about half of it.
fn arrange(vectors: Vectors, edit order: [Size], edit spare: [Size]) {
  require order.size == spare.size

  claim is_permutation(order, old order)

  if order.size <= lanes { return }
  sort_roughly(vectors, widest_span(vectors, order), edit order, edit spare)

  grain = if order.size > region_size {
    region_size
  } else if order.size > block_size {
    block_size
  } else {
    lanes
  }

  half = order.size.ceil_div(2).round_up(grain)
  if grain == region_size {
    parallel.each_index(2, side => {
      arrange(vectors, edit order.chunk_up_to(side, half), edit spare.chunk_up_to(side, half))
    })
  } else {
    arrange(vectors, edit order[..half], edit spare[..half])
    arrange(vectors, edit order[half..], edit spare[half..])
  }
}

data Span { axis: Int, low: F64, width: F64 }

// Judges by a sample of the points.
fn widest_span(vectors: Vectors, order: [Size]) -> Span {
  var widest = Span { axis: 0, low: 0.0, width: 0.0 }
  step = 1 + order.size.isqrt() / 2
  for axis in 0..vectors.dimensions {
    var low = F64.infinity(), high = -F64.infinity(), at = 0
    while at < order.size {
      x = vectors.coordinate(order[at], axis)
      (low, high, at) = (lesser(low, x), greater(high, x), at + step)
    }

    if high - low > widest.width { widest = Span { axis, low, width: high - low } }
  }

  widest
}

const bucket_count = 64

// A counting sort. Points outside the span go in its first or last bucket.
fn sort_roughly(vectors: Vectors, span: Span, edit order: [Size], edit spare: [Size]) {
  require order.size == spare.size

  claim is_permutation(order, old order)

  var starts = [0; bucket_count + 1]
  per_length = F64(bucket_count) / span.width
  for at, point in order {
    invariant every earlier in 0..at { spare[earlier] / bucket_count == order[earlier] }
    invariant starts[0] == 0
    invariant every each in 0..bucket_count { starts[each + 1] == in_bucket(spare[..at], each) }

    place = (vectors.coordinate(point, span.axis) - span.low) * per_length
    bucket = place.to_int_clamped(0, bucket_count - 1)
    spare[at] = point * bucket_count + bucket
    starts[bucket + 1] += 1
  }

  for bucket in 1..bucket_count {
    invariant every each in 0..bucket { starts[each] == before_bucket(spare, each) }

    proof next_bucket(spare, bucket - 1)
    starts[bucket] += starts[bucket - 1]
  }

  spec slots = range_list(0, spare.size).map(at => slot_of(spare, at))
  proof slots_differ(spare, slots)
  for at, tagged in spare {
    invariant every each in 0..bucket_count {
      starts[each] == before_bucket(spare, each) + in_bucket(spare[..at], each)
    }

    invariant every earlier in 0..at { order[slots[earlier]] == (old order)[earlier] }

    order[starts[tagged % bucket_count]] = tagged / bucket_count
    starts[tagged % bucket_count] += 1
  }

  proof renumbering_permutes(slots, order, old order)
}
