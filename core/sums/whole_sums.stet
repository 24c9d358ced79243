// Running sums that give just the centers that `group_means` would, if the numbers are whole.
//
// Evenly spaced points are often exactly halfway between two centers, which no estimate can settle.
// But sums of whole numbers aren't rounded, so the order that they're added in makes no difference.
// That holds for whole multiples of any power of two, such as halves.

import ../lanes/leaf { greater, lesser }
import ../means { heaviest_points }
import ../nearest/assignment { Assignment }
import ../nearest/layout { Layout }
import ../partition { Partition }
import ../points { Points }
import ../vectors { Vectors }

// Each group's points are summed as offsets from one `origin`, which is a point that has weight.
// Its anchor is its heaviest point, as in `group_means`.
pub type WholeSums { origin: Size, offsets: List<F64>, weights: List<F64>, anchors: List<Int> }

// Returns none if some sum could be rounded.
pub fn WholeSums.new(points: Points, partition: Partition) -> WholeSums? {
  if not are_whole(points) { return none }

  var sums = WholeSums {
    origin: points.weights.find_where(weight => weight > 0.0) else panic("some point has weight"),
    offsets: List.filled(partition.sizes.size * points.vectors.dimensions, 0.0),
    weights: List.filled(partition.sizes.size, 0.0),
    anchors: heaviest_points(points, partition),
  }

  for point, group in partition.memberships {
    sums.add(points, point, group, points.weights[point])
  }

  sums
}

// Takes in the round's moves.
pub fn WholeSums.update(edit self, points: Points, layout: Layout, assignment: Assignment) {
  @replace_departed_anchors(points, layout, assignment)
  for departure in assignment.departures {
    (point, group) = (layout.order[departure.position], assignment.group_at(departure.position))
    if group == departure.group { continue }
    weight = points.weights[point]
    @add(points, point, departure.group, -weight)
    @add(points, point, group, weight)

    edit anchor = @anchors[group]
    if (weight, -point) > (points.weights[anchor], -anchor) { anchor = point }
  }
}

// Returns none if a group weighs nothing.
pub fn WholeSums.means(self, points: Points, count: Size) -> Vectors? {
  claim if result is some(means) { means.size == count }

  if @weights.has(0.0) { return none }
  vectors = points.vectors
  Vectors.filled_by(count, vectors.dimensions, (group, axis) => {
    (anchor, weight) = (vectors.coordinate(@anchors[group], axis), @weights[group])
    shift = anchor - vectors.coordinate(@origin, axis)
    anchor + (@offsets[group * vectors.dimensions + axis] - weight * shift) / weight
  })
}

fn WholeSums.add(edit self, points: Points, point: Size, group: Size, weight: F64) {
  (vector, origin) = (points.vectors.at(point), points.vectors.at(@origin))
  for axis, edit sum in @offsets.chunk(group, vector.size) {
    sum += weight * (vector[axis] - origin[axis])
  }

  @weights[group] += weight
}

// Of the points that stayed, the next that's as heavy takes over. It's usually close behind.
fn WholeSums.replace_departed_anchors(
  edit self,
  points: Points,
  layout: Layout,
  assignment: Assignment,
) {
  for group in 0..@anchors.size {
    var point = @anchors[group]
    weight = points.weights[point]
    while points.weights[point] != weight or assignment.group_at(layout.positions[point]) != group {
      point += 1
      if point == points.size() {
        partition = Partition.new(assignment.memberships(layout), @anchors.size)
        @anchors = heaviest_points(points, partition)
        return
      }
    }

    @anchors[group] = point
  }
}

// Whether no sum of weights, or of weights times differences along an axis, can need rounding. Each
// is a multiple of the finest digit that its terms have, and can't be more than the largest sum.
fn are_whole(points: Points) -> Bool {
  var total = 0.0, weight_digit = F64.infinity()
  for weight in points.weights {
    (total, weight_digit) = (total + weight, lesser(weight_digit, last_digit(weight)))
    if not is_exact(total, weight_digit) { return false }
  }

  for axis in 0..points.vectors.dimensions {
    var low = F64.infinity(), high = -F64.infinity(), digit = F64.infinity()
    for point, weight in points.weights {
      if weight == 0.0 { continue }
      x = points.vectors.coordinate(point, axis)
      (low, high, digit) = (lesser(low, x), greater(high, x), lesser(digit, last_digit(x)))
      if not is_exact(total * (high - low), weight_digit * digit) { return false }
    }
  }

  true
}

// Whether an F64 holds every multiple of `digit` up to `most`, with a bit to spare.
fn is_exact(most: F64, digit: F64) -> Bool { digit > 0.0 and most <= digit * F64(1 << 52) }

// The greatest power of two that it's a multiple of, which for 0 is infinite.
fn last_digit(x: F64) -> F64 {
  if x == 0.0 { return F64.infinity() }
  fraction = x.bits() & ((1 << 52) - 1)
  if fraction == 0 { x.abs() } else { (x - F64.from_bits(x.bits() & (x.bits() - 1))).abs() }
}
