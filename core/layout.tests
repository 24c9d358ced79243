import random
import ./samples { any_points, clumped_points }

fn check_layout(vectors: Vectors) {
  layout = Layout.new(vectors, List.filled(vectors.size, 1.0))
  expect layout.order.sorted() == List.filled_by(vectors.size, point => point)
  for position, point in layout.order {
    expect layout.positions[point] == position

    region = layout.regions[position / region_size]
    block = position / block_size % lanes
    offsets = region.blocks[block].offsets.chunk(position % block_size / lanes, vectors.dimensions)
    for axis in 0..vectors.dimensions {
      offset = offsets[axis][position % lanes]
      expect offset == F32(vectors.at(point)[axis] * scale - region.middles[axis][block])
      expect offset.abs() <= region.half_widths[axis][block]
    }
  }
}

test "every point has one position, inside its block's box" (seed: Int) {
  var rng = random.new(seed)
  check_layout(any_points(edit rng, rng.between(1, 2 * block_size + 20)).vectors)
}

test "so does every point of a layout that's large enough to be shared among cores" {
  check_layout(clumped_points(region_size + 1, 2).vectors)
}
