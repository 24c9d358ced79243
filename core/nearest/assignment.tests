import random
import ../samples { clumped_points }

fn layout_of(size: Size) -> Layout {
  points = clumped_points(size, 1)
  Layout.new(points.vectors, points.weights)
}

fn assigned(memberships: [Int], count: Size) -> Assignment {
  layout = layout_of(memberships.size)
  var assignment = Assignment.new(layout, count)
  for point, group in memberships { assignment.move(layout.positions[point], u32(group)) }
  assignment
}

test "a snapshot keeps every membership" (seed: Int) {
  var rng = random.new(seed)
  count = [1, 2, 3, 256, 257, 70_000][rng.below(6)]
  memberships = List.filled_by(rng.between(1, 50), _ => rng.below(count))
  expect assigned(memberships, count).snapshot().memberships(layout_of(memberships.size))
    == memberships
}

test "groups are the same however they're numbered, but not just because their sizes are" {
  snapshot = assigned([0, 0, 1, 1], 2).snapshot()
  expect snapshot.has_same_groups(assigned([1, 1, 0, 0], 2).snapshot())
  expect not snapshot.has_same_groups(assigned([0, 1, 0, 1], 2).snapshot())
  expect not assigned([1, 1, 0, 0], 2).matches(snapshot, _ => true)
}

test "a point that has moved back hasn't changed" {
  var assignment = assigned([0, 0, 0], 3)
  assignment.begin_round()
  for group in [1, 2] { assignment.move(1, u32(group)) }
  expect assignment.has_changed(_ => true) and assignment.sizes == [2, 0, 1]
  assignment.move(1, 0)
  expect not assignment.has_changed(_ => true)
}

test "a move only counts at a position that matters" {
  var assignment = assigned(List.filled(20, 0), 2)
  snapshot = assignment.snapshot()
  assignment.begin_round()
  assignment.move(18, 1)
  ignored = each(17, 18)
  expect assignment.has_changed(position => position != ignored) == (ignored != 18)
  expect assignment.matches(snapshot, position => position != ignored) == (ignored == 18)
}
