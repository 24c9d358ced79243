import random { Rng }
import ../means { group_means }
import ../partition { Partition }
import ../plain/seeding { picked_centers }
import ../points { Points }
import ../rounding { Fuzzy, exactly, fuzzy_squared_distance, last_where }
import ../samples { Site, any_magnitude, any_points, centers_among, grid_vectors, mirror, nudge }
import ../vectors { center_rounding }
import ./rivals { are_usable }

// Checks every distance. It rounds them as the package does, since near ties have to agree too.
fn plain_nearest(points: Vectors, centers: Vectors) -> List<Int> {
  List.filled_by(points.size, point => {
    distances =
      List.filled_by(centers.size, group => squared_distance(points.at(point), centers.at(group)))
    distances.find_min_by(squared => squared) else panic("there's a center")
  })
}

fn vectors_of(rows: [List<F64>], unit: F64) -> Vectors {
  var vectors = Vectors.new(rows[0].size)
  for row in rows { vectors.push(row.map(x => x * unit)) }
  vectors
}

// A tracker, together with what it follows.
type Follower { points: Vectors, layout: Layout, tracker: Tracker }

fn Follower.new(points: Vectors, centers: Vectors) -> Follower {
  layout = Layout.new(points, List.filled(points.size, 1.0))
  var follower = Follower {
    points,
    tracker: Tracker.new(layout, centers.size, points.dimensions),
    layout,
  }

  follower.follow(centers)
  follower
}

fn Follower.follow(edit self, centers: Vectors) -> ignorable Int {
  @tracker.follow(@points, @layout, Estimate.exact(centers))
}

fn Follower.nearest(self) -> List<Int> { @tracker.assignment.memberships(@layout) }

// Tenths turn ties into near ties. Squares underflow from 1e90 down in single precision, and for
// the smallest units in double.
const units = [
  1.0,
  0.1,
  1.0 / 3.0,
  1e119,
  F64(1).ldexp(380),
  1e105,
  1e97,
  1e90,
  1e-150,
  1e-161,
  3e-163,
]

test "skipping changes nothing as centers wander over a grid full of ties" (seed: Int) {
  var rng = random.new(seed)
  unit = units[rng.below(units.size)]
  dimensions = [1, 1, 2, 3, 20][rng.below(5)]
  side = rng.between(2, 12)
  points = vectors_of(grid_vectors(edit rng, 25, dimensions, side), unit)
  var rows = grid_vectors(edit rng, rng.between(1, 5), dimensions, side)
  var tracker = Follower.new(points, vectors_of(rows, unit))
  expect tracker.nearest() == plain_nearest(points, vectors_of(rows, unit))

  for _ in 0..20 {
    for _ in 0..rng.below(3) {
      rows[rng.below(rows.size)][rng.below(dimensions)] += F64(rng.between(-2, 2))
    }

    centers = vectors_of(rows, unit)
    tracker.follow(centers)
    expect tracker.nearest() == plain_nearest(points, centers)
  }
}

// Moving straight at a point makes the triangle inequality exact, so only the margin is left.
test "skipping changes nothing as a center creeps up to a tie, and past it" {
  direction = each([1.0, 0.0], [0.3, 0.7], [1.0 / 3.0, 0.1])
  unit = each(units)
  steps = each(1, 7, 100)
  points = vectors_of([[0.0, 0.0]], unit)
  resting = copy direction.map(x => -x)
  var tracker = Follower.new(points, vectors_of([direction.map(x => 2.0 * x), resting], unit))
  for step in 1..=steps + 1 {
    away = 2.0 - F64(step) / F64(steps)
    centers = vectors_of([direction.map(x => away * x), resting], unit)
    tracker.follow(centers)
    expect tracker.nearest() == plain_nearest(points, centers)
  }
}

test "over a run of k-means, most distances are skipped and no point is misplaced" {
  var rng = random.new(3)
  points = Points.new(grid_vectors(edit rng, 5000, 2, 1000))
  var tracker = Follower.new(points.vectors, picked_centers(points, 8, edit rng))
  var checked = 0
  for _ in 0..20 {
    centers = group_means(points, Partition.new(tracker.nearest(), 8))
    checked += tracker.follow(centers)
    expect tracker.nearest() == plain_nearest(points.vectors, centers)
  }

  expect checked < 20 * 5000 * 8 / 5
}

test "a point that's within the centers' error of a tie raises a doubt" {
  (unit, error) = (1e119, each(1e-13, 1e-3))
  var follower = Follower.new(vectors_of([[0.0], [5.0]], unit), vectors_of([[-1.0], [9.0]], unit))
  for (lead, is_doubtful) in [(1.9 * error, true), (2.5 * error, false), (0.0, true)] {
    estimate = Estimate { centers: vectors_of([[-1.0], [1.0 + lead]], unit), error: error * unit }
    follower.tracker.follow(follower.points, follower.layout, estimate)
    expect follower.tracker.has_doubts == is_doubtful
  }
}

test "a lead that only just raises no doubt is more than the errors could take away" (seed: Int) {
  var rng = random.new(seed)
  site = Site { ..Site.any(edit rng), unit: [1e110, 1e90, 1e-140, 1e-158][rng.below(4)] }
  error = [1e-300, any_magnitude(edit rng, -18.0, -1.0) * site.unit][rng.below(2)]
  (point, rival) = (site.vector(edit rng, 0.1), site.vector(edit rng, 1.0))
  var follower = Follower.new(vectors_of([point], 1.0), vectors_of([rival, rival], 1.0))
  share = last_where(0.0, 1.0, each => {
    centers = vectors_of([part_way(point, rival, each), rival], 1.0)
    follower.tracker.follow(follower.points, follower.layout, Estimate { centers, error })
    not follower.tracker.has_doubts
  })

  if share == 0.0 { return }
  own = part_way(point, rival, share)
  misplaced = [own, rival].sum(center => error + center_rounding * center.sum(x => x * x).sqrt())
  expect fuzzy_squared_distance(point, own).high().sqrt() + misplaced
    < fuzzy_squared_distance(point, rival).low().sqrt()
}

fn part_way(from: [F64], to: [F64], share: F64) -> List<F64> {
  List.filled_by(from.size, axis => from[axis] + share * (to[axis] - from[axis]))
}

// How much further the vector is from `other` than from `own`, in squared distance. Unlike the
// difference of the two, this keeps its precision near a tie.
fn excess_distance(vector: [F64], own: [F64], other: [F64]) -> F64 {
  var excess = 0.0
  for axis, x in vector {
    excess += (own[axis] - other[axis]) * ((x - own[axis]) + (x - other[axis]))
  }

  excess
}

// Checks what later rounds will rely on, so that a slip shows before it has misplaced any point.
fn Tracker.check_leads(self, points: Points, layout: Layout, centers: Vectors, pricing: Pricing) {
  movable = Set.of(@movable)
  for position, point in layout.order {
    if layout.is_stray(point) or (@is_priced() and layout.fillers.has(position)) { continue }
    (own, weight) = (Int(@assignment.group_at(position)), points.weights[point])
    (block, leaf) = (position / block_size, position / lanes % lanes)
    leads = List.filled_by(centers.size, other => {
      excess = excess_distance(points.vectors.at(point), centers.at(own), centers.at(other))
      if @rivals.is_priced {
        excess + (pricing.prices[own] - pricing.prices[other]) / weight
      } else {
        excess
      }
    })

    if @rivals.is_priced and not movable.has(position) {
      for other, lead in leads { expect other == own or lead * weight > pricing.reach }
    }

    leverage = layout.regions[0].blocks[block].leverages[leaf]
    kept = F64(@leads[block][leaf]) - F64(leverage) * F64(@rivals.price_margin)
    @rivals.each(
      block,
      other => expect other == own or kept <= 0.5 * layout.scale * layout.scale * leads[other],
    )
  }
}

test "no leaf keeps more lead than it has, and every point within reach is movable" (seed: Int) {
  var rng = random.new(seed)
  points = any_points(edit rng, rng.between(2, [4, 40, 300][rng.below(3)]))
  layout = Layout.new(points.vectors, points.weights)
  var centers = centers_among(edit rng, points, rng.between(2, 4))
  if rng.chance(0.5) { mirror(edit centers, points.vectors.at(0)) }
  span = squared_distance(points.vectors.at(0), points.vectors.at(1)).sqrt()
  var pricing =
    Site { dimensions: 0, origin: 0.0, unit: 0.1 * span }.pricing(edit rng, centers.size)
  is_priced = are_usable(pricing.prices, layout.scale) and rng.chance(0.5)

  var tracker = Tracker.new(layout, centers.size, centers.dimensions)
  for _ in 0..4 {
    pricing.remote = if rng.chance(0.2) { [rng.below(centers.size)] } else { [] }
    if is_priced and layout.can_score(centers.coordinates()) {
      tracker.follow_at_prices(points, layout, Estimate.exact(centers), pricing)
    } else {
      tracker.follow(points.vectors, layout, Estimate.exact(centers))
      groups = tracker.assignment.memberships(layout)
      for point, nearest in plain_nearest(points.vectors, centers) {
        expect groups[point] == nearest or layout.is_stray(point)
      }
    }

    tracker.check_leads(points, layout, centers, pricing)
    nudge(edit rng, edit centers, any_magnitude(edit rng, -8.0, 0.0) * span)
    change = any_magnitude(edit rng, -8.0, 0.0)
    for edit price in pricing.prices { price *= 1.0 - change * rng.float() }
  }
}

test "prices leave a filler where it is, and it finds its center again without them" {
  points = Points.weighted([[0.0], [1.0], [9.0]], [1.0, each(0.0, 1e-30), 1.0])
  layout = Layout.new(points.vectors, points.weights)
  estimate = Estimate.exact(vectors_of([copy points.vectors.at(2), copy points.vectors.at(0)], 1.0))
  var tracker = Tracker.new(layout, 2, 1)
  tracker.follow_at_prices(points, layout, estimate, Pricing { prices: [0.0, 0.0], reach: 1.0 })
  expect tracker.assignment.memberships(layout) == [1, 0, 0] and tracker.movable.is_empty()

  tracker.follow(points.vectors, layout, estimate)
  expect tracker.assignment.memberships(layout) == [1, 1, 0]
}

// A few points, and a tracker that has followed two centers to where they are, at these prices.
type Duel { points: Points, layout: Layout, centers: Vectors, pricing: Pricing?, tracker: Tracker }

// The first point starts in group 0.
fn Duel.any(edit rng: Rng, is_priced: Bool) -> Duel {
  site = Site.any(edit rng)
  vectors = List.filled_by(rng.between(1, 4), _ => site.vector(edit rng, 1.0))
  points = Points.weighted(vectors, vectors.map(_ => any_magnitude(edit rng, -1.0, 0.0)))
  first = points.vectors.at(0)
  unit = first[0].abs() / max(site.origin, 1.0)
  var centers = Vectors.new(site.dimensions)
  for reach in [0.5, 2.0] {
    centers.push(first.map(x => x + [-1.0, 1.0][rng.below(2)] * (reach + rng.float()) * unit))
  }

  price = [0.0, 1e3 * unit * unit][rng.below(2)]
  pricing = Pricing {
    prices: [price, price],
    reach: [0.05, 0.05, 1e-9][rng.below(3)] * rng.float() * unit * unit,
  }

  layout = Layout.new(points.vectors, points.weights)
  var duel = Duel {
    tracker: Tracker.new(layout, 2, site.dimensions),
    points,
    layout,
    centers,
    pricing: if is_priced { pricing } else { none },
  }

  duel.follow()
  duel
}

fn Duel.follow(edit self) {
  if @pricing is some(pricing) {
    @tracker.follow_at_prices(@points, @layout, Estimate.exact(@centers), pricing)
  } else {
    @tracker.follow(@points.vectors, @layout, Estimate.exact(@centers))
  }
}

fn Duel.holds_first(self) -> Bool { @tracker.assignment.memberships(@layout)[0] == 0 }

// Brings center 1 this share of the way to the first point.
fn Duel.approached(take self, share: F64) -> Duel {
  for axis, edit x in @centers.at(1) { x += share * (@points.vectors.at(0)[axis] - x) }
  @follow()
  self
}

// Offers the first point this share of what would tempt it to group 1.
fn Duel.outbid(take self, share: F64) -> Duel {
  lead = @first_lead().value
  if edit @pricing is some(pricing) { pricing.prices[1] += share * lead }
  @follow()
  self
}

// What moving the first point to group 1 would cost, with the roundings that `recheck` takes.
fn Duel.first_lead(self) -> Fuzzy {
  weight = exactly(@points.weights[0])
  costs = [0, 1].map(group => {
    discount = exactly(@pricing?.prices[group] else 0.0).over(weight).double()
    fuzzy_squared_distance(@points.vectors.at(0), @centers.at(group)).minus(discount).double()
  })

  costs[1].minus(costs[0]).times(weight)
}

fn check_approach(seed: Int) {
  var rng = random.new(seed)
  start = Duel.any(edit rng, is_priced: false)
  last = start.approached(last_where(0.0, 1.0, share => start.approached(share).holds_first()))
  expect last.holds_first() and plain_nearest(last.points.vectors, last.centers)[0] == 0
}

test "a point stays with its center for not a moment longer than a plain check says" (seed: Int) {
  check_approach(seed)
}

fn check_outbidding(seed: Int) {
  var rng = random.new(seed)
  start = Duel.any(edit rng, is_priced: true)
  position = start.layout.positions[0]
  fixed = last_where(0.0, 1.0, share => not start.outbid(share).tracker.movable.has(position))
  if fixed > 0.0 {
    expect start.outbid(fixed).first_lead().low() > (start.pricing?.reach else 0.0)
  }

  last = start.outbid(last_where(0.0, 2.0, share => start.outbid(share).holds_first()))
  expect last.holds_first() and last.first_lead().high() >= 0.0
}

test "as a price rises, a point becomes movable in time, and then moves in time" (seed: Int) {
  check_outbidding(seed)
}

// Few duels come within 1% of the bounds on a leaf's lead, and these two do.
test "a lead is spent in time when its bounds are all but exact" {
  check_approach(17_179_869_439)
  check_outbidding(8_590_000_127)
}
