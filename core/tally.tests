import math { ExactSum }
import random
import ./means { group_means }
import ./partition { Partition }
import ./samples { any_points, centers_among, clumped_points }
import ./vectors { squared_distance }

// Group g always has the point at position g, so that none is ever empty.
fn dealt(layout: Layout, count: Size) -> Assignment {
  var assignment = Assignment.new(layout, count)
  for position in 0..layout.order.size { assignment.move(position, u32(position % count)) }
  assignment
}

test "the exact centers and cost stay within the bounds as points move" (seed: Int) {
  var rng = random.new(seed)
  count = rng.between(1, 4)
  points = any_points(edit rng, rng.between(count + 1, 50))
  layout = Layout.new(points.vectors, points.weights)
  var assignment = dealt(layout, count)
  var tally = Tally.new(points, layout, assignment, centers_among(edit rng, points, count))
  for _ in 0..6 {
    assignment.begin_round()
    for _ in 0..10 {
      assignment.move(rng.between(count, points.size() - 1), u32(rng.below(count)))
    }

    tally.update(points, layout, assignment)

    memberships = assignment.memberships(layout)
    exact = group_means(points, Partition.new(memberships, count))
    if tally.means() is some(estimate) {
      for group in 0..count {
        center = estimate.centers.at(group)
        expect squared_distance(center, exact.at(group)).sqrt() <= estimate.error_near(center, 0.0)
      }
    }

    var cost = ExactSum.new()
    for point, group in memberships {
      cost.add_product(
        points.weights[point],
        squared_distance(points.vectors.at(point), exact.at(group)),
      )
    }

    expect tally.cost().low <= cost.value() <= tally.cost().high
  }
}

test "the bounds on an ordinary cost are tight" {
  var rng = random.new(1)
  points = clumped_points(300, 3)
  layout = Layout.new(points.vectors, points.weights)
  cost = Tally.new(points, layout, dealt(layout, 3), centers_among(edit rng, points, 3)).cost()
  expect cost.high < cost.low * (1.0 + 1e-9)
}
