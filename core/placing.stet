// Places a batch of newcomers in a summary's groups.

import ./limits { Room, all_fit }
import ./newcomers { Newcomers }
import ./partition { Partition }
import ./problem { Problem }
import ./seating { seated }
import ./summary { Summary }

pub data Placement {
  // Each newcomer's group, and its measured distance from that group's center.
  memberships: List<Int>,
  distances: List<F64>,

  // The summary with its new sizes, for the next batch.
  summary: Summary,
}

pub fn place(summary: Summary, batch: [List<F64>], weights: [F64]) -> Placement fails Problem {
  check_batch(batch, weights, summary.spreads.size)
  rooms = free_rooms(summary, batch.size)

  measure = summary.measure()
  newcomers = Newcomers.new(measure.axes(), summary.centers, batch)
  nearest = newcomers.nearest()
  var partition = Partition.new(nearest, rooms.size)
  if not all_fit(partition.sizes, rooms) {
    partition = seated(newcomers.gaps(nearest), weights, rooms)
  }

  distances = List.filled_by(batch.size, newcomer => {
    measure.distance(batch[newcomer], summary.centers[partition.memberships[newcomer]])
  })

  if not distances.all(distance => distance.is_finite()) { fail :too_extreme }
  Placement {
    memberships: partition.memberships,
    distances,
    summary: summary.grown(partition.sizes),
  }
}

fn check_batch(batch: [List<F64>], weights: [F64], dimensions: Size) fails Problem {
  if weights.size != batch.size { fail :wrong_weight_count }
  for point, vector in batch {
    if vector.size != dimensions { fail :wrong_axis_count(point) }
    if not vector.all(x => x.is_finite()) { fail :not_finite(point) }
    if weights[point] < 0.0 or not weights[point].is_finite() { fail :bad_weight(point) }
  }
}

// How many newcomers each group can take. It fails if that's fewer than `wanted` in all.
fn free_rooms(summary: Summary, wanted: Size) -> List<Room> fails Problem {
  var free: i128 = 0
  for size in summary.sizes { free += summary.max_size - size }
  if free < wanted { fail :too_few_seats(Int(free)) }
  summary.sizes.map(size => Room { min_size: 0, max_size: summary.max_size - size })
}
