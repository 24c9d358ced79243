import random
import ../samples { any_magnitude }

test "starting from a sample's prices never changes a placement" (seed: Int) {
  var rng = random.new(seed)
  (count, size) = (rng.between(2, 5), rng.between(20, 150))

  // Ties, near ties, and gaps and weights of wildly different sizes.
  (side, jitter) = ([2, 5, 1000][rng.below(3)], [0.0, 1e-15, 1.0][rng.below(3)])
  (widest, lightest) = ([0.0, 0.0, 30.0][rng.below(3)], [0.0, -1.0, -60.0][rng.below(3)])
  units = List.filled_by(count, _ => 0.1 * any_magnitude(edit rng, 0.0, widest))
  gaps = Vectors.of(
    List.filled_by(
      size,
      _ => units.map(unit => unit * (F64(rng.below(side)) + jitter * rng.float())),
    ),
    count,
  )

  weights = List.filled_by(size, _ => any_magnitude(edit rng, lightest, 0.0))
  var rooms = List.filled(count, Room { min_size: 0, max_size: 0 })
  for _ in 0..size + [0, 1, 30][rng.below(3)] {
    rooms[rng.below(rng.between(1, count))].max_size += 1
  }

  table = Table.weighted(gaps, List.filled_by(size, row => row), weights)
  expect table.seats(rooms).memberships
    == cheapest(table, rooms, table.choices(count), :prices(rooms.map(_ => 0.0))).memberships
}

// The solver would start by trying to fill such a group, one seat at a time.
test "a sample doesn't price a group as full if it has more seats than there are newcomers" (
  seed: Int,
) {
  var rng = random.new(seed)
  (count, size) = (rng.between(3, 6), rng.between(100, 400))
  farness = List.filled_by(count, _ => [0.0, 0.3, 50.0][rng.below(3)])
  gaps = Vectors.filled_by(size, count, (_, group) => farness[group] + rng.float())
  rooms = List.filled_by(count, group => {
    Room {
      min_size: 0,
      max_size: if group == 0 or rng.chance(0.4) { 100_000 } else { rng.below(60) },
    }
  })

  table = Table.weighted(gaps, List.filled_by(size, row => row), List.filled(size, 1.0))
  for group, price in likely_prices(table, rooms) {
    expect price == 0.0 or rooms[group].max_size <= size
  }
}
