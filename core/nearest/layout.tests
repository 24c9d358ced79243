import random
import ../rounding { exactly }
import ../samples { any_points, clumped_points }

fn check_layout(points: Points) {
  layout = Layout.new(points.vectors, points.weights)
  vectors = tamed(points.vectors, points.weights)?.vectors else points.vectors
  fillers = Set.of(layout.fillers)
  expect layout.order.sorted() == List.filled_by(vectors.size, point => point)
  for position, point in layout.order {
    expect layout.positions[point] == position

    region = layout.regions[position / region_size]
    block = position / block_size % lanes
    offsets = region.blocks[block].offsets.chunk(position % block_size / lanes, vectors.dimensions)
    for axis in 0..vectors.dimensions {
      offset = offsets[axis][position % lanes]
      expect offset == F32(vectors.at(point)[axis] * layout.scale - region.middles[axis][block])
      expect offset.abs() <= region.half_widths[axis][block]
    }

    check_bounds(region, block, offsets.map(offset => F64(offset[position % lanes])))
    weight = points.weights[point]
    expect fillers.has(position) == (F32(weight) <= 1e-19)
    if fillers.has(position) { continue }
    leverage = region.blocks[block].leverages[position % block_size / lanes]
    expect is_at_most(F64(region.low_leverages[block]), 1.0 / weight, 2)
    expect is_at_most(1.0 / weight, F64(leverage), 2) and leverage <= region.high_leverages[block]
  }

  for number, members in layout.order.chunks(block_size).list() {
    total = layout.regions[number / lanes].blocks[number % lanes].total_weight
    expect total >= members.sum(point => points.weights[point])
  }
}

fn check_bounds(region: Region, block: Size, offset: [F64]) {
  radius = F64(region.radii[block])
  expect is_at_most(offset.sum(x => x * x), radius * radius, offset.size + 2)

  length = region.middles.sum(middles => middles[block] * middles[block]).sqrt()
  expect is_at_most(length, F64(region.lengths[block]), offset.size + 1)
}

// Allows for this many roundings to single precision.
fn is_at_most(x: F64, bound: F64, roundings: Int) -> Bool {
  var fuzzy = exactly(x)
  for _ in 0..roundings { fuzzy = fuzzy.single() }
  fuzzy.low() <= bound
}

test "every point has one position, inside its block's box" (seed: Int) {
  var rng = random.new(seed)
  check_layout(any_points(edit rng, rng.between(1, 2 * block_size + 20)))
}

test "so does every point of a layout that's large enough to be shared among cores" {
  check_layout(clumped_points(region_size + 1, 2))
}

test "a stray leaves the other points as much precision as they have without it" {
  wild = each(1e3, -1e12, 1e30, 1e200)
  points = Points.weighted([[0.0], [1.0], [2.0], [wild]], [1.0, 1.0, 0.0, 0.0])
  layout = Layout.new(points.vectors, points.weights)
  expect layout.strays == [3] and 1e5 < layout.regions[0].radii[0] < 1e6
}
