// Measures a batch of newcomers against a summary's centers.
//
// Differences are taken before they're stretched, so a newcomer that's halfway between two centers
// is exactly tied. The rest of the batch only sets a power of two, which changes no digits.

import ../problem { Problem }
import ../vectors { Vectors }
import ./measure { Axis, aligned, check_apart }

// `vectors` has the `count` centers, and then the newcomers.
pub type Newcomers { pub readonly axes: List<Axis>, count: Size, vectors: Vectors }

// `lightest` is as for `check_apart`. Placing leaves it out, since it checks each cost.
pub fn Newcomers.new(
  axes: [Axis],
  centers: [List<F64>],
  batch: [List<F64>],
  lightest: F64 = 1.0,
) -> Newcomers fails Problem {
  claim if succeeds { result.size() == batch.size } else { fails :too_extreme }

  given = Vectors.of(centers, centers[0].size)
  var all = copy given
  for newcomer in batch { all.push(newcomer) }

  vectors = aligned(axes, all)
  check_apart(axes, given, vectors, lightest)
  Newcomers { axes, count: centers.size, vectors }
}

pub fn Newcomers.size(self) -> Int { @vectors.size - @count }

pub inline fn Newcomers.at(self, newcomer: Size) -> [F64] { @vectors.at(@count + newcomer) }

// These two are aligned with each other, but not yet stretched.
pub fn Newcomers.centers(self) -> Vectors {
  Vectors.filled_by(@count, @axes.size, (group, axis) => @vectors.coordinate(group, axis))
}

pub fn Newcomers.batch(self) -> Vectors {
  claim result.size == @size()

  Vectors.filled_by(@size(), @axes.size, (newcomer, axis) => @at(newcomer)[axis])
}

// How many newcomers a core takes at once.
const share = 256

// Returns each newcomer's nearest center. A tie goes to the first.
pub fn Newcomers.nearest(self) -> List<Int> {
  claim result.size == @size()

  var groups = List.filled(@size(), 0)
  groups.parallel_chunks(share, (first, edit chunk) => {
    for at, edit nearest in chunk {
      for group in 1..@count {
        if @excess(first + at, group, nearest) < 0.0 { nearest = group }
      }
    }
  })

  groups
}

// Returns a row for each newcomer, with each center's excess over its nearest.
pub fn Newcomers.gaps(self, nearest: [Int]) -> Vectors {
  var gaps = Vectors.filled_by(nearest.size, @count, (_, _) => 0.0)
  gaps.coordinates().parallel_chunks(share * @count, (start, edit chunk) => {
    for at, edit gap in chunk {
      newcomer = (start + at) / @count
      gap = @excess(newcomer, (start + at) % @count, nearest[newcomer])
    }
  })

  gaps
}

// How much greater the squared distance is to one center than to the other, in proportion. For a
// distant newcomer, the two squares themselves would round to the same number.
pub inline fn Newcomers.excess(self, newcomer: Size, group: Int, other: Int) -> F64 {
  (xs, ours, theirs) = (@at(newcomer), @vectors.at(group), @vectors.at(other))
  var sum = 0.0
  for at, axis in @axes {
    (x, a, b) = (xs[at], ours[at], theirs[at])
    sum += axis.stretched(b - a) * axis.stretched((x - a) + (x - b))
  }

  sum
}
