import random { Rng }
import ../means { group_means }
import ../partition { Partition }
import ../plain/kmeans
import ../plain/seeding { picked_centers }
import ../rounding { exactly, fuzzy_squared_distance, last_where }
import ../samples {
  Site, any_limits, any_magnitude, any_points, centers_among, centers_at, clumped_points,
  every_assignment, solved_from_scratch,
}
import ../solver/costs { Distances }
import ../solver/solver { decide }
import ../vectors { Vectors, center_rounding, squared_distance }
import ./exchange { Exchange }
import ./flow { Flow }

// Runs some rounds, and returns how many of them the market was sure of. It has to be right in
// those, and its close calls have to lead to the right answer.
fn count_sure_rounds(points: Points, take centers: Vectors, limits: Limits, rounds: Size) -> Int {
  layout = Layout.new(points.vectors, points.weights)
  var market = Market.new(limits), tracker = Tracker.new(layout, centers.size, centers.dimensions)
  var sure = 0
  for _ in 0..rounds {
    expected = solved_from_scratch(points, centers, limits)
    verdict = market.assign(points, layout, Estimate.exact(centers), edit tracker)
    homes = tracker.assignment.memberships(layout)
    if verdict is :sure {
      expect_same_weighted(points, homes, expected.memberships)
      sure += 1
    } else if verdict is :close(calls) {
      var decided = copy homes
      costs = Distances { points: points.subset(calls.movers), centers }
      for at, group in decide(costs, limits, tracker.assignment.sizes, calls) {
        decided[calls.movers[at]] = group
      }

      expect limits.allow_sizes(Partition.new(decided, centers.size).sizes)
      expect_same_weighted(points, decided, expected.memberships)
    }

    centers = group_means(points, expected)
  }

  sure
}

// Weightless points are as cheap in one seat as in another.
fn expect_same_weighted(points: Points, groups: [Int], expected: [Int]) {
  for point, weight in points.weights { expect weight == 0.0 or groups[point] == expected[point] }
}

test "when it's sure, it agrees with balancing from scratch" (seed: Int) {
  var rng = random.new(seed)
  points = any_points(edit rng, rng.between(2, [20, 300][rng.below(2)]))
  count = rng.between(2, min(points.size(), 10))
  limits = any_limits(edit rng, points.size(), count)
  _ = count_sure_rounds(points, picked_centers(points, count, edit rng), limits, 4)
}

test "it's sure of every round of ordinary points" {
  var rng = random.new(1)
  (count, min_size, max_size) = each((2, 250, 250), (5, 80, 500), (8, 1, 70), (20, 23, 27))
  points = clumped_points(500, 2)
  centers = picked_centers(points, count, edit rng)
  expect count_sure_rounds(points, centers, Limits { min_size, max_size }, 8) == 8
}

test "it's sure of every round, however many points are weightless" {
  var rng = random.new(1)
  (count, min_size, max_size) = each((2, 250, 250), (5, 80, 500), (8, 1, 70), (20, 23, 27))
  (clean, weightless) = (clumped_points(500, 2), each(1, 50, 400))
  points = Points.weighted(
    List.filled_by(500, point => clean.unscaled(clean.vectors.at(point))),
    List.filled(weightless, 0.0) + clean.weights[weightless..],
  )

  centers = picked_centers(points, count, edit rng)
  expect count_sure_rounds(points, centers, Limits { min_size, max_size }, 8) == 8
}

test "an outlier's group is remote, and leaves most points beyond the reach" {
  var rng = random.new(1)
  clean = clumped_points(1500, 2)
  var vectors = List.filled_by(1500, point => clean.unscaled(clean.vectors.at(point)))
  vectors[9].fill(1e6)
  points = Points.weighted(vectors, clean.weights)
  layout = Layout.new(points.vectors, points.weights)
  (min_size, max_size) = each((140, 160), (1, 151))
  var market = Market.new(Limits { min_size, max_size }), tracker = Tracker.new(layout, 10, 2)
  var centers = picked_centers(points, 10, edit rng)
  for _ in 0..12 {
    expect market.assign(points, layout, Estimate.exact(centers), edit tracker) is not :unknown
    centers = group_means(points, Partition.new(tracker.assignment.memberships(layout), 10))
  }

  expect (market.pricing?.remote else []) == [tracker.assignment.memberships(layout)[9]]
  expect tracker.movable.size < 500
}

// The stand-ins fill one group, and the rest of them share another with some of the town.
fn town_with_stand_ins(stand_in: F64) -> Points {
  clean = clumped_points(1500, 2)
  var vectors = List.filled_by(1500, point => clean.unscaled(clean.vectors.at(point)))
  for edit vector in vectors[..200] { vector[0] = stand_in }
  Points.weighted(vectors, clean.weights)
}

test "a full group of stand-ins is remote too, and leaves most points beyond the reach" {
  var rng = random.new(1)
  points = town_with_stand_ins(1e6)
  layout = Layout.new(points.vectors, points.weights)
  var market = Market.new(Limits { min_size: 140, max_size: 160 })
  var tracker = Tracker.new(layout, 10, 2), centers = picked_centers(points, 10, edit rng)
  for _ in 0..20 {
    expect market.assign(points, layout, Estimate.exact(centers), edit tracker) is not :unknown
    centers = group_means(points, Partition.new(tracker.assignment.memberships(layout), 10))
  }

  groups = tracker.assignment.memberships(layout)
  expect (market.pricing?.remote else []) == Set.of(groups[..200]).keys().sorted()
  expect market.hollow.map(((group, _)) => groups[200..].has(group)) == [true]
  expect tracker.movable.size < 500
}

test "the rounding in a remote group's costs doesn't make close calls in the town" {
  var rng = random.new(1)
  (points, limits) = (town_with_stand_ins(1e7), Limits { min_size: 140, max_size: 160 })
  start = kmeans.refine(points, picked_centers(points, 10, edit rng), limits, 5).centers

  // In the first round, the town's own prices are as far from 0 as the remote ones.
  expect count_sure_rounds(points, start, limits, 8) - count_sure_rounds(points, start, limits, 1)
    == 7
}

test "it isn't sure which of two equal points to move, unless one is lighter" {
  (weight, sure) = each((1.0, 0), (0.9, 1))
  points = Points.weighted([[0.0], [2.0], [2.0], [9.0]], [1.0, 1.0, weight, 1.0])
  limits = Limits { min_size: 1, max_size: 2 }
  expect count_sure_rounds(points, centers_at(points, [0, 3]), limits, 1) == sure
}

test "it isn't sure of fillers that it has put the wrong way round" {
  points = Points.weighted([[0.0], [1.0], [2.0], [9.0]], [1.0, 1e-30, 1e-30, 1.0])
  limits = Limits { min_size: 1, max_size: 2 }
  expect count_sure_rounds(points, centers_at(points, [3, 0]), limits, 1) == 0
}

test "it isn't sure which of two equally good groups to fill" {
  points = Points.new([[0.0], [-1.0], [1.0], [-9.0], [9.0]])
  limits = Limits { min_size: 1, max_size: 2 }
  expect count_sure_rounds(points, centers_at(points, [0, 3, 4]), limits, 1) == 0
}

// Some of the points are at the origin, which may have several of the centers too.
fn crowded_points(edit rng: Rng, size: Size) -> Points {
  (share, spread) = (rng.float(), [0.0, 0.0, 4.0][rng.below(3)])
  vectors = List<List<F64>>.filled_by(size, _ => {
    if rng.chance(share) { [0.0, 0.0] } else { [rng.float(), rng.float()] }
  })

  Points.weighted(vectors, vectors.map(_ => 1.0 + spread * rng.float()))
}

test "it shares out a crowd at one spot as balancing from scratch does" (seed: Int) {
  var rng = random.new(seed)
  points = crowded_points(edit rng, rng.between(8, 200))
  count = rng.between(2, 8)
  limits = Limits { min_size: 1, max_size: points.size().ceil_div(count) + rng.below(4) }
  _ = count_sure_rounds(points, centers_among(edit rng, points, count), limits, 4)
}

test "it doesn't give up when groups share a center" {
  points = Points.new([[0.0], [0.0], [0.0], [1.0], [2.0], [9.0]])
  layout = Layout.new(points.vectors, points.weights)
  estimate = Estimate.exact(centers_at(points, each([0, 0, 5], [4, 4, 4])))
  var market = Market.new(Limits { min_size: 1, max_size: 2 }), tracker = Tracker.new(layout, 3, 1)
  expect market.assign(points, layout, estimate, edit tracker) is :close(_)
}

test "the flow moves a crowd in a few steps" {
  points = Points.new(List.filled(600, [0.0]) + [[1.0], [2.0]])
  (layout, centers) = (Layout.new(points.vectors, points.weights), centers_at(points, [0, 0, 601]))
  var exchange = Exchange.new(points, centers)
  for point in layout.order {
    exchange.enroll(point, if point == 601 { 2 } else { 0 }, 1)
  }

  exchange.gather_offers()

  var flow = Flow.new(exchange, Limits { min_size: 1, max_size: 201 }, [601, 0, 1], [0.0; 3])
  expect flow.solve(F64.infinity(), 1) and flow.exchange.members.size < 10
}

test "haggling leaves the flow little to do" {
  var rng = random.new(each(1..4))
  points = clumped_points(1500, 2)
  layout = Layout.new(points.vectors, points.weights)
  estimate = Estimate.exact(picked_centers(points, 6, edit rng))
  limits = Limits { min_size: 240, max_size: 260 }
  var tracker = Tracker.new(layout, 6, 2)
  var pricing = Pricing {
    prices: List.filled(6, 0.0),
    reach: first_reach(points, layout, estimate.centers),
  }

  tracker.follow(points.vectors, layout, estimate)
  expect excess_of(limits, tracker.assignment.sizes, pricing.prices) > 100

  Market.new(limits).haggle(points, layout, estimate, edit tracker, edit pricing)
  expect excess_of(limits, tracker.assignment.sizes, pricing.prices) < 20
}

test "it leaves just the tied points to the exact solver, round after round" {
  points = Points.new([[0.0], [2.0], [2.0], [9.0]])
  layout = Layout.new(points.vectors, points.weights)
  estimate = Estimate.exact(centers_at(points, [0, 3]))
  var market = Market.new(Limits { min_size: 1, max_size: 2 }), tracker = Tracker.new(layout, 2, 1)
  for _ in 0..3 {
    expect market.assign(points, layout, estimate, edit tracker) is :close(calls)
      and calls.movers == [1, 2]
      and calls.destinations == [[0, 1], [0, 1]]
  }
}

// A few points, with the tightest limits that they can meet.
type Auction { vectors: List<List<F64>>, weights: List<F64>, centers: List<List<F64>>, error: F64 }

fn Auction.any(edit rng: Rng) -> Auction {
  site = Site.any(edit rng)
  count = rng.between(2, 3)
  vectors = List.filled_by(rng.between(count, 4), _ => site.vector(edit rng, 1.0))
  Auction {
    weights: vectors.map(_ => 0.1 + rng.float()),
    centers: List.filled_by(count, _ => site.vector(edit rng, [1.0, 30.0][rng.below(2)])),
    error: [0.0, any_magnitude(edit rng, -16.0, -3.0)][rng.below(2)],
    vectors,
  }
}

fn Auction.limits(self) -> Limits {
  Limits { min_size: 1, max_size: @vectors.size.ceil_div(@centers.size) }
}

// The points and the centers in the package's units, with the first point's weight changed.
fn Auction.with_first_weight(self, weight: F64) -> (Points, Estimate) {
  points = Points.weighted(@vectors, [weight] + @weights[1..])
  factor = points.vectors.at(0)[0] / @vectors[0][0]
  centers = Vectors.of(@centers.map(center => center.map(x => x * factor)), @centers[0].size)
  (
    points,
    Estimate {
      error: @error * squared_distance(points.vectors.at(0), points.vectors.at(1)).sqrt(),
      centers,
    },
  )
}

fn Auction.sure_groups(self, weight: F64) -> List<Int>? {
  (points, estimate) = @with_first_weight(weight)
  layout = Layout.new(points.vectors, points.weights)
  var tracker = Tracker.new(layout, @centers.size, estimate.centers.dimensions)
  var market = Market.new(@limits())
  if market.assign(points, layout, estimate, edit tracker) is not :sure { return none }
  tracker.assignment.memberships(layout)
}

// The least that `other` could cost beyond `groups`, whatever the errors.
fn least_extra_cost(points: Points, estimate: Estimate, groups: [Int], other: [Int]) -> F64 {
  var extra = exactly(0.0)
  for point, weight in points.weights {
    if groups[point] == other[point] { continue }
    distances = [groups[point], other[point]].map(group => {
      center = estimate.centers.at(group)
      error = estimate.error + center_rounding * center.sum(x => x * x).sqrt()
      fuzzy_squared_distance(
        points.vectors.at(point),
        center,
        if estimate.error == 0.0 { 0.0 } else { error },
      )
    })

    extra = extra.plus(distances[1].minus(distances[0]).double().scaled(weight).double()).double()
  }

  extra.low()
}

test "when it's only just sure, no error could make another assignment as cheap" (seed: Int) {
  var rng = random.new(seed)
  auction = Auction.any(edit rng)
  groups = auction.sure_groups(0.01) else return
  if auction.sure_groups(100.0) == groups { return }
  weight = last_where(0.01, 100.0, each => auction.sure_groups(each) == groups)

  (points, estimate) = auction.with_first_weight(weight)
  for other in every_assignment(points.size(), auction.centers.size, auction.limits()) {
    expect other == groups or least_extra_cost(points, estimate, groups, other) > 0.0
  }

  expect solved_from_scratch(points, estimate.centers, auction.limits()).memberships == groups
}

// Points beyond the reach aren't offered to the flow, so the prices mustn't swing past it.
test "whatever reach it starts with, a sure answer is the one from scratch" (seed: Int) {
  var rng = random.new(seed)
  points = any_points(edit rng, rng.between(4, 16))
  count = rng.between(3, min(points.size(), 6))
  centers = picked_centers(points, count, edit rng)
  limits = Limits { min_size: points.size() / count, max_size: points.size().ceil_div(count) }
  layout = Layout.new(points.vectors, points.weights)
  reach = first_reach(points, layout, centers) * any_magnitude(edit rng, -3.0, 0.0)
  if reach < least_reach { return }

  var market = Market { limits, pricing: Pricing { prices: List.filled(count, 0.0), reach } }
  var tracker = Tracker.new(layout, count, centers.dimensions)
  if market.assign(points, layout, Estimate.exact(centers), edit tracker) is not :sure { return }
  expected = solved_from_scratch(points, centers, limits)
  expect_same_weighted(points, tracker.assignment.memberships(layout), expected.memberships)

  // The prices that it ends with mustn't tempt any point to leave, movable or not.
  prices = market.pricing?.prices else return
  for point, own in expected.memberships {
    costs = List.filled_by(
      count,
      group => points.weights[point]
        * squared_distance(points.vectors.at(point), centers.at(group)),
    )
    rounding = 1e-12 * (costs[own] + prices.sum(price => price.abs()))

    // A filler is placed as if it cost nothing.
    own_cost = if layout.fillers.has(layout.positions[point]) { 0.0 } else { costs[own] }
    for other, cost in costs {
      expect own_cost - prices[own] <= cost - prices[other] + rounding
    }
  }
}
