// Times dividing a city of 100,000 places into 64 groups, from the centers of its first 95,000.
//
// With no arguments it runs every job, and otherwise those that are named. Each line ends with a
// digest of the groups.

import clusters { Options }
import random
import ./town { Blemish }

const size = 100_000
const count = 64

// `afresh` has no starting centers, for comparison. All but `unlimited` have size limits.
type Job =
  | afresh
  | unlimited
  | limited
  | standardized
  | whole
  | weightless
  | lost_outlier
  | one_corner
  | one_spot

fn Job.blemish(self) -> Blemish {
  match self {
    :whole => :whole
    :weightless => :many_zeros
    else => :clean
  }
}

fn Job.options(self) -> Options {
  if self is :unlimited { return Options {} }
  Options { min_size: 1400, max_size: 1700, standardize: self is :standardized }
}

fn Job.starting_centers(self) -> List<List<F64>>? {
  if self is :afresh { return none }
  var rng = random.new(1)
  options = Options { ..@options(), attempts: 1 }
  centers = clusters.divide(town.places(95_000, @blemish()), count, edit rng, options).centers
  match self {
    :lost_outlier => centers[1..] + [[999_999.0, 999_999.0]]
    :one_corner => centers.map(center => center.map(x => 0.05 * x))
    :one_spot => List.filled(count, centers[0])
    else => centers
  }
}

fn Job.run(self) {
  points = town.places(size, @blemish())
  options = Options { ..@options(), starting_centers: @starting_centers() }
  var rng = random.new(1)
  start = Clock.monotonic()
  grouping = clusters.divide(points, count, edit rng, options)
  took = (Clock.monotonic() - start).float_seconds()
  if not grouping.has_settled { panic("it didn't settle") }

  var digest: u64 = 0
  for group in grouping.memberships {
    digest = (digest ^ u64(group) ^ (digest >> 29)) *% 0x100_0000_01b3
  }

  Console.print("{@name.pad_end(12)} {took.to_fixed(4).pad_start(8)} s  {digest.hex(16)}")
}

fn main() {
  names = Env.args()
  for job in Job.all {
    if names.is_empty() or names.any(name => name == job.name) { job.run() }
  }
}
