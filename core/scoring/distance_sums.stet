// Adds up the weighted distances from a pack of points to the members of some groups.
//
// Each sum takes its terms in the order of the points, so it's rounded as a plain loop's would be.

import masks
import ../lanes/pack { Pack, filled, row_size, rows }
import ../partition { Partition }
import ../points { Points }

// One group of one partition. If it weighs nothing, its points count equally.
pub data Group { partition: Int, number: Int, has_weight: Bool }

// How many points' distances are kept at a time. They have a bit each in a mask, and fit in cache.
const run_size = 64

// A partition's memberships, sliced so that a run has one mask for each bit of a group's number.
// The numbers count from 1 here, so that the end of the last run is in no group.
pub type Roster { bits: Size, planes: List<u64> }

pub simd fn Roster.new(partition: Partition) -> Roster {
  bits = 64 - u64(partition.sizes.size).leading_zeros()
  var planes = List<u64>()
  for first in 0..partition.memberships.size by run_size {
    for bit in 0..bits {
      value = 1 << bit
      planes.push(mask_of(partition.memberships[first..], group => ((group + 1) & value) != 0))
    }
  }

  Roster { bits, planes }
}

inline fn Roster.members(self, run: Int, group: Int) -> u64 {
  var mask = u64.max_value(), number = u64(group + 1)
  for plane in @planes.chunk(run, @bits) {
    mask &= plane ^ ((1 - (number & 1)) * u64.max_value())
    number >>= 1
  }

  mask
}

// Returns a sum for each of the `groups`. A point that's in several of them is measured only once.
pub simd fn sum_distances(
  coordinates: [Pack],
  points: Points,
  rosters: [Roster],
  groups: [Group],
) -> List<Pack> {
  var sums = List.filled(groups.size, filled(0.0)), members = List.filled(groups.size, u64(0))
  var terms = List.filled(min(points.size(), run_size) + 1, filled(0.0))
  for first in 0..points.size() by run_size {
    weighty = mask_of(points.weights[first..], weight => weight > 0.0)
    var needed: u64 = 0
    for index, group in groups {
      all = rosters[group.partition].members(first / run_size, group.number)
      members[index] = if group.has_weight { all & weighty } else { all }
      needed |= members[index]
    }

    measure_run(coordinates, points, first, needed, edit terms)
    for index, mask in members { add_terms(terms, mask, edit sums[index]) }
  }

  sums
}

// Has a bit for each item of the first run that passes the test.
inline fn mask_of<T: Plain>(items: [T], passes: fn(T) -> Bool) -> u64 {
  if items.size >= run_size { return masks.bitmask_x64(at => passes(items[at])) }

  var mask: u64 = 0
  for at, item in items { mask |= u64(Int(passes(item))) << at }
  mask
}

// Finds the weighted distances to each `needed` point of the run. Square roots are slow, but other
// arithmetic can go on beside them, so each point's are taken while the next one's squares are
// summed. The last item of `terms` is a spare, which stands in for the point before the first.
inline fn measure_run(
  coordinates: [Pack],
  points: Points,
  first: Int,
  needed: u64,
  edit terms: [Pack],
) {
  var left = needed, previous = terms.size - 1, weight = 0.0
  while left != 0 {
    at = masks.first_set_bit(left)
    left = masks.clear_first_set_bit(left)

    var squares = filled(0.0)
    vector = points.vectors.at(first + at)[..coordinates.size]
    edit pending = terms[previous]
    for axis, x in vector {
      if axis < rows { take_roots(edit pending[axis], weight) }
      along = coordinates[axis]
      for row in 0..rows {
        for lane in 0..row_size {
          squares[row][lane] += (along[row][lane] - x) * (along[row][lane] - x)
        }
      }
    }

    for row in vector.size..rows { take_roots(edit pending[row], weight) }
    edit term = terms[at]
    for row in 0..rows {
      for lane in 0..row_size { term[row][lane] = squares[row][lane] }
    }

    // A weightless point is only needed by a weightless group.
    weight = if points.weights[first + at] > 0.0 { points.weights[first + at] } else { 1.0 }
    previous = at
  }

  edit last = terms[previous]
  for edit row in last { take_roots(edit row, weight) }
}

inline fn take_roots(edit row: [F64; row_size], weight: F64) {
  var roots = [0.0; row_size]
  for lane in 0..row_size { roots[lane] = row[lane].sqrt() }
  for lane in 0..row_size { row[lane] = weight * roots[lane] }
}

inline fn add_terms(terms: [Pack], members: u64, edit total: Pack) {
  var left = members, sum = filled(0.0)
  for row in 0..rows {
    for lane in 0..row_size { sum[row][lane] = total[row][lane] }
  }

  while left != 0 {
    term = terms[masks.first_set_bit(left)]
    left = masks.clear_first_set_bit(left)
    for row in 0..rows {
      for lane in 0..row_size { sum[row][lane] += term[row][lane] }
    }
  }

  for row in 0..rows {
    for lane in 0..row_size { total[row][lane] = sum[row][lane] }
  }
}
