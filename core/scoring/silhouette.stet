// Scores how well each point fits its group.
//
// If a is a point's mean distance to the other points of its group, and b is its least mean
// distance to another group, its silhouette is (b - a) / max(a, b). Most groups are plainly too far
// away to give b, and are never measured. Several partitions are scored together, and share the
// distances that are.

import ../fit { Fit }
import ../lanes/pack { Pack, pack_size, coordinates_of, filled, row_mask, row_size, rows }
import ../means { least_weights }
import ../partition { Partition }
import ../points { Points }
import ../threads
import ./distance_sums { Group, Roster, sum_distances }
import ./outline { Outline, outlines }

pub type Silhouette = F64 where -1.0 <= it <= 1.0

// Returns a list of every point's silhouette for each fit. No group may be empty.
pub fn silhouettes(points: Points, fits: [Fit]) -> List<List<Silhouette>> {
  claim every scores in result { scores.size == points.size() }

  surveys = threads.filled_by(points, fits.size, at => Survey.new(points, fits[at]))
  rosters = fits.map(fit => Roster.new(fit.partition))
  order = alike_together(points, fits, surveys)

  // There's a column for each partition and pack. It holds the weight of the rest of each point's
  // group, until the point's score takes its place.
  var by_pack = transposed(threads.filled_by(points, fits.size, at => {
    rest = surveys[at].rest_weights(points, fits[at].partition)
    order.chunks(pack_size).map(chosen => chosen.map(point => rest[point]))
  }))

  by_pack.parallel_each((pack, edit columns) => {
    score_pack(points, fits, surveys, rosters, order.chunk_up_to(pack, pack_size), edit columns)
  })

  var all = List<List<Silhouette>>()
  for columns in take transposed(by_pack) {
    var scores = List<Silhouette>.filled(points.size(), 0.0)
    for pack, column in columns {
      for lane, point in order.chunk_up_to(pack, pack_size) { scores[point] = column[lane] }
    }

    all.push(scores)
  }

  all
}

fn transposed<T: Owned>(take table: List<List<T>>) -> List<List<T>> {
  var turned = List.filled_by(table.first()?.size else 0, _ => List<T>())
  for row in take table {
    for at, item in take row { turned[at].push(item) }
  }

  turned
}

// The last digits of an average are only what's left of rounding, and would decide between counts
// that tie. So it's given to this many decimal places.
const average_places = 12

// The weighted mean. Both sums go in the same order, so rounding can't take it past -1 or 1.
pub fn average(points: Points, scores: [Silhouette]) -> Silhouette {
  var sum = 0.0, total = 0.0
  for point, weight in points.weights {
    sum += weight * scores[point]
    total += weight
  }

  // Adding 0 turns -0 into 0.
  (sum / total).round_to(average_places) + 0.0
}

// Orders the points so that those in a pack need mostly the same groups.
fn alike_together(points: Points, fits: [Fit], surveys: [Survey]) -> List<Int> {
  var order = List.filled_by(points.size(), point => point)
  if points.size() <= pack_size { return order }

  // A key is the point's group in the last partition, and then as many of its needs as fit. Those
  // are read as a Gray code, so that keys which are close differ in few needs.
  finest = (fits.last() else return order).partition
  var keys = copy finest.memberships
  keys.parallel_chunks(pack_size, (first, edit chunk) => {
    chosen = order[first..first + chunk.size]
    coordinates = coordinates_of(points.vectors, chosen)
    var room = Int.max_value() / finest.sizes.size
    for index, survey in surveys {
      if room < 2 { break }
      for mask in survey.needs(coordinates, chosen, fits[index].partition) {
        if room < 2 { break }
        room /= 2
        for lane, edit key in chunk { key = 2 * key + (Int((mask >> lane) & 1) ^ (key & 1)) }
      }
    }
  })

  order.sort_by_int(point => keys[point])
  order
}

fn score_pack(
  points: Points,
  fits: [Fit],
  surveys: [Survey],
  rosters: [Roster],
  chosen: [Int],
  edit columns: [List<F64>],
) {
  coordinates = coordinates_of(points.vectors, chosen)
  var groups = List<Group>(), starts: List<Int> = [0]
  for partition, survey in surveys {
    for number, mask in survey.needs(coordinates, chosen, fits[partition].partition) {
      if mask == 0 or survey.outlines.size == 1 { continue }
      groups.push(Group { partition, number, has_weight: survey.least_weights[number] == 0.0 })
    }

    starts.push(groups.size)
  }

  sums = sum_distances(coordinates, points, rosters, groups)
  for partition, edit column in columns {
    (start, end) = (starts[partition], starts[partition + 1])
    for lane, edit value in column {
      own = fits[partition].partition.memberships[chosen[lane]]
      value = surveys[partition].score(own, value, groups[start..end], sums[start..end], lane)
    }
  }
}

// What's known of one partition's groups before any distance between points is measured.
type Survey { least_weights: List<F64>, weights: List<F64>, outlines: List<Outline> }

fn Survey.new(points: Points, fit: Fit) -> Survey {
  least = least_weights(points, fit.partition)
  var weights = List.filled(least.size, 0.0)
  for point, group in fit.partition.memberships {
    weights[group] += points.weights[point] + least[group]
  }

  Survey { outlines: outlines(points, fit, least, weights), least_weights: least, weights }
}

// The rest of a group is what comes before the point plus what comes after. Subtracting from the
// group's weight would lose it, if the point were much heavier.
fn Survey.rest_weights(self, points: Points, partition: Partition) -> List<F64> {
  var rest = List.filled(points.size(), 0.0), so_far = List.filled(partition.sizes.size, 0.0)
  for point, group in partition.memberships {
    rest[point] = so_far[group]
    so_far[group] += points.weights[point] + @least_weights[group]
  }

  so_far.fill(0.0)
  for point, group in reverse partition.memberships {
    rest[point] += so_far[group]
    so_far[group] += points.weights[point] + @least_weights[group]
  }

  rest
}

// A point scores 0 if it has nothing to be compared with, in its own group or outside it.
fn Survey.score(
  self,
  own: Int,
  rest_weight: F64,
  groups: [Group],
  sums: [Pack],
  lane: Size,
) -> Silhouette {
  if rest_weight == 0.0 or @weights.size == 1 { return 0.0 }

  var inside = 0.0, outside = F64.infinity()
  for index, group in groups {
    sum = sums[index][lane / row_size][lane % row_size]
    if group.number == own {
      inside = sum / rest_weight
    } else {
      outside = min(outside, sum / @weights[group.number])
    }
  }

  if inside == outside { 0.0 } else { (outside - inside) / max(inside, outside) }
}

// Returns a mask for each group, of the `chosen` points that are in it or may be closest to it.
simd fn Survey.needs(self, coordinates: [Pack], chosen: [Int], partition: Partition) -> List<u64> {
  var own = filled(-1.0), needs = List.filled(@outlines.size, u64(0))
  for lane, point in chosen {
    own[lane / row_size][lane % row_size] = F64(partition.memberships[point])
    needs[partition.memberships[point]] |= u64(1) << lane
  }

  var gaps = List<Pack>(), closest = filled(F64.infinity())
  for group, outline in @outlines {
    gaps.push(outline.gaps(coordinates))
    gap = gaps[group]
    for row in 0..rows {
      for lane in 0..row_size {
        reach = outline.reach(gap[row][lane])
        is_closer = (own[row][lane] != F64(group)) & (reach < closest[row][lane])
        closest[row][lane] = if is_closer { reach } else { closest[row][lane] }
      }
    }
  }

  // Far more than rounding can change the bounds, or the sums that they stand for.
  margin = 1.0 + 1e-12 * F64(partition.memberships.size + coordinates.size)
  in_use = u64.max_value() >> (pack_size - chosen.size)
  for group, outline in @outlines {
    gap = gaps[group]
    var beyond: u64 = 0
    for row in 0..rows {
      bits = row_mask(lane => outline.is_beyond(gap[row][lane], margin * closest[row][lane]))
      beyond |= u64(bits) << (row * row_size)
    }

    needs[group] |= in_use & ~beyond
  }

  needs
}
