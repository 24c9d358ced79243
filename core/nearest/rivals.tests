import random { Rng }
import ../rounding { Fuzzy, exactly, fuzzy_squared_distance, last_where }
import ../samples { Site, any_magnitude, mirror, nudge }
import ../vectors { Vectors, squared_distance }
import ./layout { Layout, usual_scale }

const to_score = 0.5 * usual_scale * usual_scale

// One block of points, and the centers that compete for them.
type Arena {
  points: Vectors,
  weights: List<F64>,
  layout: Layout,
  estimate: Estimate,
  pricing: Pricing?,
}

fn Arena.any(edit rng: Rng, site: Site, count: Size) -> Arena {
  points = site.vectors(edit rng, rng.between(1, 6), 1.0)
  lightest = [-2.0, -2.0, -18.0][rng.below(3)]
  weights = List.filled_by(points.size, _ => any_magnitude(edit rng, lightest, 0.0))
  var centers = site.vectors(edit rng, count, any_magnitude(edit rng, -3.0, 3.0))
  if rng.chance(0.5) { mirror(edit centers, points.at(0)) }
  error = [0.0, 0.0, 1e-150, any_magnitude(edit rng, -8.0, 0.0) * site.unit][rng.below(4)]
  Arena {
    layout: Layout.new(points, weights),
    points,
    weights,
    estimate: Estimate { centers, error },
    pricing: if rng.chance(0.6) { none } else { site.pricing(edit rng, count) },
  }
}

fn Arena.update(self, edit rivals: Rivals) {
  rivals.reprice(@pricing)
  rivals.move_to(@estimate)
  rivals.find(@layout.regions[0], @points.dimensions)
}

// The centers have stood still for a round, since a move widens the margin.
fn Arena.rivals(self) -> Rivals {
  var rivals = Rivals.new(@estimate.centers.size, @points.dimensions, usual_scale)
  for _ in 0..2 { @update(edit rivals) }
  rivals
}

fn Rivals.numbers(self) -> List<Size> {
  var numbers = List<Size>()
  @each(0, group => numbers.push(group))
  numbers
}

fn Rivals.pairs(self) -> List<(Size, Size)> {
  numbers = @numbers()
  numbers.flat_map(group => numbers.filter(other => other != group).map(other => (group, other)))
}

// A point's score, with the steps and the roundings that `measure` and `rank` take.
fn Arena.score(self, point: Size, group: Size) -> Fuzzy {
  (x, v) = (@offsets(@points.at(point)), @offsets(@estimate.centers.at(group)))
  var score = exactly(0.0)
  for along in v { score = score.plus(along.times(along)).single() }
  score = score.scaled(0.5).single()
  for axis, along in v { score = score.minus(x[axis].times(along)).single() }

  pricing = @pricing else return score
  leverage = exactly(1.0).over(exactly(@weights[point]).single()).single()
  score.minus(leverage.times(exactly(pricing.prices[group] * to_score).single())).single()
}

fn Arena.offsets(self, vector: [F64]) -> List<Fuzzy> {
  middles = @layout.regions[0].middles
  List.filled_by(
    vector.size,
    axis => exactly(vector[axis] * usual_scale - middles[axis][0]).double().single(),
  )
}

// How far `other` is behind `group`. The error covers our rounding, the center's error, and the
// rounding in a plain check of the distances.
fn Arena.lead(self, point: Size, group: Size, other: Size) -> Fuzzy {
  lead = @score(point, other).minus(@score(point, group)).single()
  lead.widened(@plain_error(point, group) + @plain_error(point, other))
}

fn Arena.plain_error(self, point: Size, group: Size) -> F64 {
  center = @estimate.centers.at(group)
  length = center.sum(x => x * x).sqrt()
  error = if @estimate.error == 0.0 { 0.0 } else { @estimate.error + center_rounding * length }
  fuzzy_squared_distance(@points.at(point), center, error).error * to_score
}

test "the margin covers the worst that rounding and the centers' errors can do to a lead" (
  seed: Int,
) {
  var rng = random.new(seed)
  arena = Arena.any(edit rng, Site.any(edit rng), rng.between(2, 4))
  rivals = arena.rivals()
  for point, weight in arena.weights {
    allowed = F64(rivals.margins[0]) + F64(rivals.price_margin) / weight
    for (group, other) in rivals.pairs() { expect arena.lead(point, group, other).error <= allowed }
  }
}

// This ties the steps in `Arena.score` to the real ones.
test "a real lead is within that worst case" (seed: Int) {
  var rng = random.new(seed)
  arena = Arena.any(edit rng, Site.any(edit rng), 2)
  rivals = arena.rivals()
  if rivals.count(0) < 2 { return }
  ranking = rivals.rank(0, arena.layout.regions[0].blocks[0], [0; abreast], arena.points.dimensions)
  for lane, point in arena.layout.order {
    winner = Int(ranking.winners[0][lane])
    lead = arena.score(point, 1 - winner).minus(arena.score(point, winner)).single()
    expect lead.allows(F64(ranking.leads[0][lane]))
  }
}

test "a lead allows for the worst that rounding can do to a remote group's score" (seed: Int) {
  var rng = random.new(seed)
  (site, count) = (Site.any(edit rng), rng.between(2, 4))
  var arena = Arena.any(edit rng, site, count), pricing = site.pricing(edit rng, count)
  arena.estimate.error = 0.0

  // Each remote group's price nearly makes up for its distance from the first point.
  for group in rng.between(1, count - 1)..count {
    arena.estimate.centers.at(group)[0] += any_magnitude(edit rng, 0.0, 5.0) * site.unit
    gap = squared_distance(arena.points.at(0), arena.estimate.centers.at(group))
    pricing.prices[group] += arena.weights[0] * gap * (1.0 + 1e-5 * rng.normal())
    pricing.remote.push(group)
  }

  arena.pricing = pricing
  rivals = arena.rivals()
  ranking = rivals.rank(0, arena.layout.regions[0].blocks[0], [0; abreast], site.dimensions)
  for lane, point in arena.layout.order {
    winner = Int(ranking.winners[0][lane])
    allowed = F64(rivals.margins[0]) + F64(rivals.price_margin) / arena.weights[point]
    for other in (rivals.numbers() + copy rivals.remote).filter(group => group != winner) {
      // The real lead can be as far above the fuzzy one as the true lead can be below.
      lead = arena.lead(point, winner, other)
      expect F64(ranking.leads[0][lane]) - 2.0 * allowed <= lead.low()
    }
  }
}

// Puts the last center `distance` along the first axis from where it was.
fn Arena.with_last_moved(take self, distance: F64) -> Arena {
  @estimate.centers.at(@estimate.centers.size - 1)[0] += distance
  self
}

test "a center that's only just ruled out is still beyond the reach of every point" (seed: Int) {
  var rng = random.new(seed)
  (site, last) = (Site.any(edit rng), rng.between(1, 3))
  start = Arena.any(edit rng, site, last + 1)
  far = [-1e5, 1e5][rng.below(2)] * site.unit
  arena = start.with_last_moved(last_where(far, 0.0, distance => {
    not start.with_last_moved(distance).rivals().numbers().has(last)
  }))

  numbers = arena.rivals().numbers()
  for point, weight in arena.weights {
    reach = (arena.pricing?.reach else 0.0) * to_score / weight
    for other in 0..=last {
      expect numbers.has(other)
        or numbers.any(group => arena.lead(point, group, other).low() > reach)
    }
  }
}

// The most that a center's move could add to a score, with the steps that `find` takes.
fn Arena.rise_since(self, before: Arena, group: Size) -> Fuzzy {
  (from, to) = (before.estimate.centers.at(group), @estimate.centers.at(group))
  stride = exactly(squared_distance(from, to).sqrt() * usual_scale).single()
  var rise = stride.scaled(-0.5).times(stride).single()
  for axis, along in @offsets(to) {
    rise = rise.plus(
      along.times(exactly(to[axis] * usual_scale - from[axis] * usual_scale).single())
    ).single()
  }

  var radius = exactly(F64(@layout.regions[0].radii[0]))
  for _ in 0..to.size / 2 + 3 { radius = radius.single() }
  rise.plus(radius.times(stride)).single()
}

test "no lead changes by more than the drift and the swing, however they round" (seed: Int) {
  var rng = random.new(seed)
  site = Site.any(edit rng)
  var after = Arena.any(edit rng, site, rng.between(2, 4))
  var before = copy after
  nudge(edit rng, edit before.estimate.centers, any_magnitude(edit rng, -8.0, 4.0) * site.unit)
  if edit before.pricing is some(pricing) {
    change = any_magnitude(edit rng, -8.0, 0.0)
    for edit price in pricing.prices { price *= 1.0 + change * rng.float() }
  }

  if rng.chance(0.1) { after.pricing = none }
  var rivals = before.rivals()
  after.update(edit rivals)
  for point, weight in after.weights {
    allowed = F64(rivals.drifts[0]) + F64(rivals.swings[0]) / weight
    for (group, other) in rivals.pairs() {
      lost = before.lead(point, group, other).value - after.lead(point, group, other).value
      drift = after.rise_since(before, group).minus(after.rise_since(before, other)).single()
      expect lost + drift.error <= allowed
    }
  }
}
