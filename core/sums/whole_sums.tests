import random
import ../means { group_means }
import ../samples { any_points }

// Some are just small enough to be summed exactly, and some just too large.
fn any_whole_points(edit rng: random.Rng, size: Size) -> Points {
  (side, heaviest) = (1 << rng.between(1, 52), 1 << [0, 0, 2, 20][rng.below(4)])
  (dimensions, origin) = (rng.between(1, 3), F64([0, -side / 2, 1 << 40][rng.below(3)]))
  unit = [1.0, 0.25, F64(1).ldexp(-900)][rng.below(3)]
  vectors = List.filled_by(size, _ => {
    List.filled_by(dimensions, _ => unit * (origin + F64(rng.below(side))))
  })

  lightest = rng.below(2)
  weights = List.filled_by(size - 1, _ => F64(rng.between(lightest, heaviest)))
  Points.weighted(vectors, weights + [1.0])
}

test "as points move, any centers that it gives are just those of the plain means" (seed: Int) {
  var rng = random.new(seed)
  count = rng.between(1, 4)
  size = rng.between(count, 40)
  points = if rng.chance(0.7) {
    any_whole_points(edit rng, size)
  } else {
    any_points(edit rng, size)
  }

  layout = Layout.new(points.vectors, points.weights)
  var assignment = Assignment.new(layout, count)
  for position in 0..size { assignment.move(position, u32(position % count)) }

  var sums = WholeSums.new(points, Partition.new(assignment.memberships(layout), count)) else return
  for _ in 0..8 {
    assignment.begin_round()
    for _ in 0..rng.below(12) {
      position = rng.below(size)
      if assignment.sizes[assignment.group_at(position)] > 1 {
        assignment.move(position, u32(rng.below(count)))
      }
    }

    sums.update(points, layout, assignment)
    means = sums.means(points, count) else continue
    expect means == group_means(points, Partition.new(assignment.memberships(layout), count))
  }
}

test "seconds and halves are whole enough, even beside a weightless tenth" {
  expect are_whole(Points.new(List.filled_by(1000, at => [1.7e9 + F64(at), 0.1])))
  expect are_whole(Points.weighted([[0.5], [-2.0], [0.1]], [3.0, 0.5, 0.0]))
  expect not are_whole(Points.new([[0.5], [-2.0], [0.1]]))
  expect not are_whole(Points.weighted([[1.0], [2.0], [9.0]], [0.1, 0.1, 0.1]))
}

expect [1.0, -12.0, 0.375, 5e-324].map(last_digit) == [1.0, 4.0, 0.125, 5e-324]
