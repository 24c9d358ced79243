// Times dividing ordinary data that's awkward for the shortcuts, and the clean data that it's
// judged against.
//
// With no arguments it runs every job, and otherwise those that are named. Each line ends with a
// digest of the groups and their centers, their cost, and their least and greatest sizes.

import clusters { Options, Points }
import random
import ./town { scatter }

type Shape =
  // Points on a line.
  | amounts
  | serial
  | jittered
  // The town's places. The first may weigh 0, and have a wild value.
  | town
  | second_town
  | stand_ins
  | one_spot(one_in: Int)
  | many_zeros
  | weightless(wild: F64?)

data Job {
  name: Text,
  shape: Shape,
  size: Size = 100_000,
  count: Int = 64,
  options: Options,

  // Otherwise the points have the town's weights.
  is_even: Bool = false,
}

const limited = Options { min_size: 1400, max_size: 1700 }

const measured = Options { standardize: true }
const both = Options { ..limited, standardize: true }
const wild = 999_999_999_999.0

const small = Job {
  name: "small",
  shape: :town,
  size: 10_000,
  count: 50,
  options: Options { min_size: 180, max_size: 220 },
  is_even: true,
}

const serial = Job { name: "serial", shape: :serial, count: 20, options: Options {}, is_even: true }
const serial_limits = Options { min_size: 4500, max_size: 5500 }

const jobs: List<Job> = [
  Job { name: "clean", shape: :town, options: limited },
  Job {
    name: "amounts",
    shape: :amounts,
    count: 20,
    options: Options { min_size: 1000 },
    is_even: true,
  },
  Job {
    name: "many-amounts",
    shape: :amounts,
    size: 300_000,
    count: 20,
    options: Options { min_size: 3000 },
    is_even: true,
  },
  Job { name: "second-town", shape: :second_town, options: limited },
  Job { name: "stand-ins", shape: :stand_ins, options: limited },
  Job { name: "many-zeros", shape: :many_zeros, options: limited },
  Job { name: "even", shape: :town, options: limited, is_even: true },
  Job { name: "tenth-at-spot", shape: :one_spot(10), options: limited, is_even: true },
  small,
  Job { ..small, name: "half-at-spot", shape: :one_spot(2) },
  Job { name: "tame", shape: :weightless(none), options: Options {} },
  Job { name: "wild", shape: :weightless(wild), options: Options {} },
  Job { name: "wilder", shape: :weightless(1e30), options: Options {} },
  Job { name: "tame-measured", shape: :weightless(none), options: measured },
  Job { name: "wild-measured", shape: :weightless(wild), options: measured },
  Job { name: "wilder-measured", shape: :weightless(1e30), options: measured },
  Job { name: "tame-limited", shape: :weightless(none), options: limited },
  Job { name: "wild-limited", shape: :weightless(wild), options: limited },
  Job { name: "tame-both", shape: :weightless(none), options: both },
  Job { name: "wild-both", shape: :weightless(wild), options: both },
  serial,
  Job { ..serial, name: "jittered", shape: :jittered },
  Job { ..serial, name: "serial-limited", options: serial_limits },
  Job { ..serial, name: "jittered-limited", shape: :jittered, options: serial_limits },
]

fn Job.vectors(self) -> List<List<F64>> {
  var vectors = town.spots(@size, :clean)
  for at, edit vector in vectors {
    place = at + 1
    match @shape {
      :amounts => vector = [10.0 / scatter(place, 2).sqrt()]
      :serial => vector = [F64(place)]
      :jittered => vector = [F64(place) + scatter(place, 2) / 2.0]
      :second_town if place % 7 == 0 => vector[0] += 10_000.0
      :stand_ins if place % 50 == 0 => vector[0] = 999_999.0
      :one_spot(one_in) if place % one_in == 0 => vector.fill(0.0)
      :weightless(some(x)) if place == 1 => vector[0] = x
      else => {}
    }
  }

  vectors
}

fn Job.weights(self) -> List<F64> {
  if @is_even { return List.filled(@size, 1.0) }
  match @shape {
    :weightless(_) => town.weights(@size, :one_zero)
    :many_zeros => town.weights(@size, :many_zeros)
    else => town.weights(@size, :clean)
  }
}

fn mixed(digest: u64, bits: u64) -> u64 { (digest ^ bits ^ (digest >> 29)) *% 0x100_0000_01b3 }

fn Job.run(self) {
  (vectors, weights) = (@vectors(), @weights())
  points = Points.weighted(vectors, weights)
  var rng = random.new(1)
  start = Clock.monotonic()
  grouping = clusters.divide(points, @count, edit rng, @options)
  took = (Clock.monotonic() - start).float_seconds()
  if not grouping.has_settled { panic("it didn't settle") }

  var digest: u64 = 0, cost = 0.0
  for point, group in grouping.memberships {
    digest = mixed(digest, u64(group))
    for axis, x in grouping.centers[group] {
      cost += weights[point] * (vectors[point][axis] - x).powi(2)
    }
  }

  for x in grouping.centers.join([]) { digest = mixed(digest, x.bits()) }
  sizes = grouping.sizes.sorted()
  answer = "{digest.hex(16)} {cost.to_fixed(0)} {sizes[0]} {sizes[@count - 1]}"
  Console.print("{@name.pad_end(20)} {took.to_fixed(4).pad_start(8)} s  {answer}")
}

fn main() {
  names = Env.args()
  for job in jobs {
    if names.is_empty() or names.any(name => name == job.name) { job.run() }
  }
}
