// Places a batch of newcomers in a summary's groups.

import ../limits { Room, all_fit }
import ../measuring/gauge { Gauge }
import ../partition { Partition, size_of }
import ../problem { Problem }
import ../summary { Summary }
import ./seating { seated }

pub data Placement {
  // Each newcomer's group, and its measured distance from that group's center.
  memberships: List<Int>,
  distances: List<F64>,

  // The summary with its new sizes, for the next batch.
  summary: Summary,
}

pub fn place(summary: Summary, batch: [List<F64>], weights: [F64]) -> Placement fails Problem {
  spec is_well_formed = is_batch(batch, summary) and are_batch_weights(weights, batch.size)

  claim if succeeds { is_well_formed and result.adds_to(summary, batch.size) }
  claim if is_well_formed {
    if batch.size > summary.free_seats() {
      fails :too_few_seats(free) and free == summary.free_seats()
    } else {
      succeeds or fails :too_extreme
    }
  }

  check_batch(batch, weights, summary)
  rooms = free_rooms(summary, batch.size)

  measure = summary.measure()
  gauge = Gauge.new(measure.axes(), summary.centers, batch)
  nearest = gauge.nearest()
  var partition = Partition.new(nearest, rooms.size)
  if not all_fit(partition.sizes, rooms) { partition = seated(gauge.gaps(nearest), weights, rooms) }

  distances = List.filled_by(batch.size, newcomer => {
    measure.distance(batch[newcomer], summary.centers[partition.memberships[newcomer]])
  })

  if not distances.all(distance => distance.is_finite()) { fail :too_extreme }
  Placement {
    memberships: partition.memberships,
    distances,
    summary: summary.grown(partition.sizes),
  }
}

fn check_batch(batch: [List<F64>], weights: [F64], summary: Summary) fails Problem {
  claim succeeds == (is_batch(batch, summary) and are_batch_weights(weights, batch.size))

  if weights.size != batch.size { fail :wrong_weight_count }
  for point, vector in batch {
    if vector.size != summary.spreads.size { fail :wrong_axis_count(point) }
    if not vector.all(x => x.is_finite()) { fail :not_finite(point) }
    if weights[point] < 0.0 or not weights[point].is_finite() { fail :bad_weight(point) }
  }
}

// How many newcomers each group can take. It fails if that's fewer than `wanted` in all.
fn free_rooms(summary: Summary, wanted: Size) -> List<Room> fails Problem {
  var free: i128 = 0
  for size in summary.sizes { free += summary.max_size - size }
  if free < wanted { fail :too_few_seats(Int(free)) }
  summary.sizes.map(size => Room { min_size: 0, max_size: summary.max_size - size })
}

pub spec fn is_batch(batch: [List<F64>], summary: Summary) -> Bool {
  every vector in batch {
    vector.size == summary.spreads.size and every x in vector { x.is_finite() }
  }
}

pub spec fn are_batch_weights(weights: [F64], batch_size: Int) -> Bool {
  weights.size == batch_size and every weight in weights { weight.is_finite() and weight >= 0.0 }
}

// Every newcomer is in exactly one group, which has grown by just its newcomers and is within the
// limit. Nothing else in the summary has changed.
pub spec fn Placement.adds_to(self, before: Summary, batch_size: Int) -> Bool {
  @memberships.size == batch_size
    and @distances.size == batch_size
    and (every group in @memberships { 0 <= group < before.sizes.size })
    and @summary.sizes.size == before.sizes.size
    and (every group, size in @summary.sizes {
      size == before.sizes[group] + size_of(@memberships, group) and size <= before.max_size
    })
    and identical(@summary.centers, before.centers)
    and identical(@summary.spreads, before.spreads)
    and identical(@summary.importances, before.importances)
    and @summary.max_size == before.max_size
}
