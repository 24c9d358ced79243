import random { Rng }
import ../rounding { Fuzzy, exactly, fuzzy_squared_distance, last_where }
import ../samples { Site, any_magnitude }

// One block of points, of which the first is the only center so far.
type Field { points: Points, layout: Layout, gaps: Gaps }

fn Field.new(vectors: [List<F64>], weights: [F64]) -> Field {
  points = Points.weighted(vectors, weights)
  layout = Layout.new(points.vectors, points.weights)
  Field { gaps: Gaps.new(points, layout, 0), points, layout }
}

// A huge coordinate that all the points share makes their distances underflow in single precision.
fn any_vectors(edit rng: Rng) -> List<List<F64>> {
  site = Site.any(edit rng)
  shared: List<F64> = if rng.chance(0.2) { [1e27 * site.unit] } else { [] }
  List.filled_by(rng.between(3, 6), _ => site.vector(edit rng, 1.0) + shared)
}

fn Field.any(edit rng: Rng) -> Field {
  vectors = any_vectors(edit rng)
  Field.new(vectors, vectors.map(_ => 1.0))
}

fn Field.offsets(self, vector: [F64]) -> List<Fuzzy> {
  middles = @layout.regions[0].middles
  List.filled_by(
    vector.size,
    axis => exactly(vector[axis] * @layout.scale - middles[axis][0]).double().single(),
  )
}

// Half of what a center would take off a point's gap, with the steps and the roundings that
// `find_stakes`, `place` and `leaf_gains` take.
fn Field.gain(self, point: Size, center: [F64]) -> Fuzzy {
  (x, v) = (@offsets(@points.vectors.at(point)), @offsets(center))
  var stake = exactly(@gaps.at(@layout.positions[point]) * @layout.scale * @layout.scale).single()
  var base = exactly(0.0)
  for along in x { stake = stake.minus(along.times(along)).single() }
  for along in v { base = base.plus(along.times(along).single()).single() }

  var gain = stake.scaled(0.5).single().minus(base.scaled(0.5).single()).single()
  for axis, along in v { gain = gain.plus(x[axis].times(along)).single() }
  gain.widened(
    fuzzy_squared_distance(@points.vectors.at(point), center).error * @layout.scale * @layout.scale
  )
}

// What a center would take off the weighted sum of the gaps, as `block_gain` adds it up.
fn Field.total_gain(self, center: [F64]) -> Fuzzy {
  var sum = exactly(0.0)
  for point, weight in @points.weights {
    gain = @gain(point, center)
    sum = sum.plus(Fuzzy { ..gain, value: max(gain.value, 0.0) }.times(exactly(weight).single()))
  }

  // A full block has this many leaves, and its lanes are then joined in four steps.
  for _ in 0..lanes + 4 { sum = sum.single() }
  sum
}

// The second point, carried this share of its distance from the first further on.
fn Field.beyond_second(self, share: F64) -> List<F64> {
  (first, second) = (@points.vectors.at(0), @points.vectors.at(1))
  List.filled_by(first.size, axis => second[axis] + share * (second[axis] - first[axis]))
}

test "a real gain is within its worst case, and the margin covers that" (seed: Int) {
  var rng = random.new(seed)
  field = Field.any(edit rng)
  center = field.beyond_second([-1.0, 1.0][rng.below(2)] * any_magnitude(edit rng, -2.0, 3.0))
  region = field.layout.regions[0]
  var stakes = [[F32(0); lanes]; lanes], v = List.filled(center.size, F32(0))
  field.gaps.find_stakes(0, region.blocks[0], center.size, edit stakes)
  base = place(center, field.layout.scale, region, 0, edit v)
  gains = leaf_gains(region.blocks[0].offsets, stakes[0], v, base)
  margin = F64(margin_for(base, region.radii[0], field.gaps.widest[0][0], center.size))
  for lane, point in field.layout.order {
    gain = field.gain(point, center)
    expect gain.allows(F64(gains[lane])) and gain.error <= margin
  }

  expect field.total_gain(center).error <= margin * field.points.weights.sum()
}

test "a center that's only just out of a block's reach comes closer to none of its points" (
  seed: Int,
) {
  var rng = random.new(seed)
  field = Field.any(edit rng)
  if not field.is_out_of_reach(1e6) { return }
  center = field.beyond_second(last_where(1e6, 0.0, share => field.is_out_of_reach(share)))
  for point in 0..field.points.size() { expect field.gain(point, center).high() < 0.0 }
}

fn Field.is_out_of_reach(self, share: F64) -> Bool {
  blocks_in_reach(@layout.regions[0], @gaps.widest[0], @beyond_second(share), @layout.scale) == 0
}

test "a new center narrows a gap however little closer it is" (seed: Int) {
  var rng = random.new(seed)
  var vectors = any_vectors(edit rng)
  closer = 1.0 - any_magnitude(edit rng, -16.0, -5.0)
  vectors[2] = List.filled_by(vectors[0].size, axis => {
    vectors[1][axis] + closer * (vectors[1][axis] - vectors[0][axis])
  })

  var field = Field.new(vectors, vectors.map(_ => 1.0))
  field.gaps.add_center(field.points, field.layout, 2)
  for point, gap in field.gaps.all(field.layout) {
    distances = [0, 2].map(
      center => squared_distance(field.points.vectors.at(point), field.points.vectors.at(center))
    )
    expect gap == distances.min()
  }
}

test "a candidate that's only just the clear best is the best however the gains round" (seed: Int) {
  var rng = random.new(seed)
  vectors = any_vectors(edit rng)
  others = vectors.map(_ => 1.0 - rng.float())

  // The candidates are points 1 and 2, and the second gains as it gets heavier.
  if not prefers_first(vectors, others, 0.0) or prefers_first(vectors, others, 1e3) { return }
  field =
    weighed(vectors, others, last_where(0.0, 1e3, weight => prefers_first(vectors, others, weight)))
  gains = [1, 2].map(candidate => field.total_gain(field.points.vectors.at(candidate)))
  expect gains[0].low() > gains[1].high()
}

fn weighed(vectors: [List<F64>], take weights: List<F64>, second: F64) -> Field {
  weights[2] = second
  Field.new(vectors, weights)
}

fn prefers_first(vectors: [List<F64>], weights: [F64], second: F64) -> Bool {
  field = weighed(vectors, weights, second)
  field.gaps.clear_best(field.points, field.layout, [1, 2]) == 1
}
