import random
import ./fit { within_limits }
import ./means { group_means }
import ./plain/kmeans { nearest_centers }
import ./plain/seeding { starting_centers }
import ./samples { any_limits, any_points, clumped_points }

// Runs some rounds, and returns how many of them the market was sure of. It has to be right in
// those.
fn count_sure_rounds(points: Points, take centers: Vectors, limits: Limits, rounds: Size) -> Int {
  layout = Layout.new(points.vectors, points.weights)
  var market = Market.new(limits), tracker = Tracker.new(layout, centers.size, centers.dimensions)
  var sure = 0
  for _ in 0..rounds {
    expected = within_limits(points, centers, limits, nearest_centers(points, centers))
    if market.assign(points, layout, Estimate.exact(centers), edit tracker) {
      expect tracker.assignment.memberships(layout) == expected.memberships
      sure += 1
    }

    centers = group_means(points, expected)
  }

  sure
}

fn centers_at(points: Points, chosen: [Int]) -> Vectors {
  var centers = Vectors.new(points.vectors.dimensions)
  for point in chosen { centers.push(points.vectors.at(point)) }
  centers
}

test "when it's sure, it agrees with balancing from scratch" (seed: Int) {
  var rng = random.new(seed)
  points = any_points(edit rng, rng.between(2, [20, 300][rng.below(2)]))
  count = rng.between(2, min(points.size(), 10))
  limits = any_limits(edit rng, points.size(), count)
  _ = count_sure_rounds(points, starting_centers(points, count, edit rng), limits, 4)
}

test "it's sure of every round of ordinary points" {
  var rng = random.new(1)
  (count, min_size, max_size) = each((2, 250, 250), (5, 80, 500), (8, 1, 70), (20, 23, 27))
  points = clumped_points(500, 2)
  centers = starting_centers(points, count, edit rng)
  expect count_sure_rounds(points, centers, Limits { min_size, max_size }, 8) == 8
}

test "it isn't sure which of two equal points to move, unless one is lighter" {
  (weight, sure) = each((1.0, 0), (0.9, 1))
  points = Points.weighted([[0.0], [2.0], [2.0], [9.0]], [1.0, 1.0, weight, 1.0])
  limits = Limits { min_size: 1, max_size: 2 }
  expect count_sure_rounds(points, centers_at(points, [0, 3]), limits, 1) == sure
}

test "it isn't sure which of two equally good groups to fill" {
  points = Points.new([[0.0], [-1.0], [1.0], [-9.0], [9.0]])
  limits = Limits { min_size: 1, max_size: 2 }
  expect count_sure_rounds(points, centers_at(points, [0, 3, 4]), limits, 1) == 0
}

test "haggling leaves the flow little to do" {
  var rng = random.new(each(1..4))
  points = clumped_points(1500, 2)
  layout = Layout.new(points.vectors, points.weights)
  estimate = Estimate.exact(starting_centers(points, 6, edit rng))
  limits = Limits { min_size: 240, max_size: 260 }
  var tracker = Tracker.new(layout, 6, 2)
  var pricing = Pricing {
    prices: List.filled(6, 0.0),
    reach: first_reach(layout, estimate.centers),
  }

  tracker.follow(points.vectors, layout, estimate)
  expect excess_of(limits, tracker.assignment.sizes, pricing.prices) > 100

  Market.new(limits).haggle(points, layout, estimate, edit tracker, edit pricing)
  expect excess_of(limits, tracker.assignment.sizes, pricing.prices) < 20
}

test "it stops pricing points that tie round after round" {
  points = Points.new([[0.0], [2.0], [2.0], [9.0]])
  layout = Layout.new(points.vectors, points.weights)
  estimate = Estimate.exact(centers_at(points, [0, 3]))
  var market = Market.new(Limits { min_size: 1, max_size: 2 }), tracker = Tracker.new(layout, 2, 1)
  for _ in 0..most_ties + 1 {
    expect not market.assign(points, layout, estimate, edit tracker)
  }

  expect market.pricing is none and market.ties_in_a_row == most_ties
}
