// Scores how well each point fits its group.
//
// If a is a point's mean distance to the other points of its group, and b is its least mean
// distance to another group, its silhouette is (b - a) / max(a, b). Most groups are plainly too far
// away to give b, and are never measured. Several partitions are scored together, and share the
// distances that are.

import ./batch { Batch, batch_size, coordinates_of, filled, row_mask, row_size, rows }
import ./distance_sums { Group, Roster, sum_distances }
import ./means { weights_in_groups }
import ./outline { Outline, outlines }
import ./partition { Partition }
import ./points { Points }
import ./threads

pub type Silhouette = F64 where -1.0 <= it <= 1.0

// Returns a list of every point's silhouette for each partition. No group may be empty.
pub fn silhouettes(points: Points, partitions: [Partition]) -> List<List<Silhouette>> {
  surveys = threads.filled_by(points, partitions.size, at => Survey.new(points, partitions[at]))
  rosters = partitions.map(partition => Roster.new(partition))
  order = alike_together(points, partitions, surveys)

  // Each batch has a column for each partition. It holds the weight of the rest of each point's
  // group, until the point's score takes its place.
  var columns = List.filled(points.size().ceil_div(batch_size), List<List<F64>>())
  for partition in partitions {
    rest = rest_weights(points, partition)
    for batch, edit own in columns {
      own.push(order.chunk_up_to(batch, batch_size).map(point => rest[point]))
    }
  }

  columns.parallel_each((batch, edit own) => {
    score_batch(
      points,
      partitions,
      surveys,
      rosters,
      order.chunk_up_to(batch, batch_size),
      edit own,
    )
  })

  List.filled_by(partitions.size, partition => {
    var scores = List<Silhouette>.filled(points.size(), 0.0)
    for batch, edit own in columns {
      for lane, score in replace(edit own[partition], []) {
        scores[order[batch * batch_size + lane]] = score
      }
    }

    scores
  })
}

// The weighted mean. Both sums go in the same order, so rounding can't take it past -1 or 1.
pub fn average(points: Points, scores: [Silhouette]) -> Silhouette {
  var sum = 0.0, total = 0.0
  for point, weight in points.weights {
    sum += weight * scores[point]
    total += weight
  }

  sum / total
}

// The rest of a group is what comes before the point plus what comes after. Subtracting from the
// group's weight would lose it, if the point were much heavier.
fn rest_weights(points: Points, partition: Partition) -> List<F64> {
  weights = weights_in_groups(points, partition)
  var rest = List.filled(points.size(), 0.0), so_far = List.filled(partition.sizes.size, 0.0)
  for point, group in partition.memberships {
    rest[point] = so_far[group]
    so_far[group] += weights[point]
  }

  so_far.fill(0.0)
  for point, group in reverse partition.memberships {
    rest[point] += so_far[group]
    so_far[group] += weights[point]
  }

  rest
}

// Orders the points so that those in a batch need mostly the same groups.
fn alike_together(points: Points, partitions: [Partition], surveys: [Survey]) -> List<Int> {
  var order = List.filled_by(points.size(), point => point)
  if points.size() <= batch_size { return order }

  // A key is the point's group in the last partition, and then as many of its needs as fit. Those
  // are read as a Gray code, so that keys which are close differ in few needs.
  finest = partitions.last() else return order
  var keys = copy finest.memberships
  keys.parallel_chunks(batch_size, (first, edit chunk) => {
    chosen = order[first..first + chunk.size]
    coordinates = coordinates_of(points.vectors, chosen)
    var room = Int.max_value() / finest.sizes.size
    for index, survey in surveys {
      if room < 2 { break }
      for mask in survey.needs(coordinates, chosen, partitions[index]) {
        if room < 2 { break }
        room /= 2
        for lane, edit key in chunk { key = 2 * key + (Int((mask >> lane) & 1) ^ (key & 1)) }
      }
    }
  })

  order.sort_by_int(point => keys[point])
  order
}

fn score_batch(
  points: Points,
  partitions: [Partition],
  surveys: [Survey],
  rosters: [Roster],
  chosen: [Int],
  edit columns: [List<F64>],
) {
  coordinates = coordinates_of(points.vectors, chosen)
  var groups = List<Group>(), starts: List<Int> = [0]
  for partition, survey in surveys {
    for number, mask in survey.needs(coordinates, chosen, partitions[partition]) {
      if mask == 0 or survey.outlines.size == 1 { continue }
      groups.push(Group { partition, number, has_weight: survey.has_weight[number] })
    }

    starts.push(groups.size)
  }

  sums = sum_distances(coordinates, points, rosters, groups)
  for partition, edit column in columns {
    (start, end) = (starts[partition], starts[partition + 1])
    for lane, edit value in column {
      own = partitions[partition].memberships[chosen[lane]]
      value = surveys[partition].score(own, value, groups[start..end], sums[start..end], lane)
    }
  }
}

// What's known of one partition's groups before any distance between points is measured.
type Survey { has_weight: List<Bool>, weights: List<F64>, outlines: List<Outline> }

fn Survey.new(points: Points, partition: Partition) -> Survey {
  var shares = weights_in_groups(points, partition)
  var weights = List.filled(partition.sizes.size, 0.0)
  var has_weight = List.filled(partition.sizes.size, false)
  for point, group in partition.memberships {
    weights[group] += shares[point]
    if points.weights[point] > 0.0 { has_weight[group] = true }
  }

  for point, group in partition.memberships { shares[point] /= weights[group] }
  Survey { has_weight, weights, outlines: outlines(points, partition, shares) }
}

// A point scores 0 if it has nothing to be compared with, in its own group or outside it.
fn Survey.score(
  self,
  own: Int,
  rest_weight: F64,
  groups: [Group],
  sums: [Batch],
  lane: Size,
) -> Silhouette {
  if rest_weight == 0.0 or @weights.size == 1 { return 0.0 }

  var inside = 0.0, outside = F64.infinity()
  for index, group in groups {
    sum = sums[index][lane / row_size][lane % row_size]
    if group.number == own {
      inside = sum / rest_weight
    } else {
      outside = min(outside, sum / @weights[group.number])
    }
  }

  if inside == outside { 0.0 } else { (outside - inside) / max(inside, outside) }
}

// Returns a mask for each group, of the `chosen` points that are in it or may be closest to it.
simd fn Survey.needs(self, coordinates: [Batch], chosen: [Int], partition: Partition) -> List<u64> {
  var own = filled(-1.0), needs = List.filled(@outlines.size, u64(0))
  for lane, point in chosen {
    own[lane / row_size][lane % row_size] = F64(partition.memberships[point])
    needs[partition.memberships[point]] |= u64(1) << lane
  }

  var gaps = List<Batch>(), closest = filled(F64.infinity())
  for group, outline in @outlines {
    gaps.push(outline.gaps(coordinates))
    gap = gaps[group]
    for row in 0..rows {
      for lane in 0..row_size {
        reach = outline.reach(gap[row][lane])
        is_closer = (own[row][lane] != F64(group)) & (reach < closest[row][lane])
        closest[row][lane] = if is_closer { reach } else { closest[row][lane] }
      }
    }
  }

  // Far more than rounding can change the bounds, or the sums that they stand for.
  margin = 1.0 + 1e-12 * F64(partition.memberships.size + coordinates.size)
  in_use = u64.max_value() >> (batch_size - chosen.size)
  for group, outline in @outlines {
    gap = gaps[group]
    var beyond: u64 = 0
    for row in 0..rows {
      bits = row_mask(lane => outline.is_beyond(gap[row][lane], margin * closest[row][lane]))
      beyond |= u64(bits) << (row * row_size)
    }

    needs[group] |= in_use & ~beyond
  }

  needs
}
