// Times the package on unevenly weighted points, in overlapping clumps of uneven size, and then on
// a town's places.
//
// With no arguments it runs every job, and otherwise those that are named. Each line ends with a
// digest of every bit of the answer, so that two builds can be compared.

import clusters { Grouping, Options, Points }
import random
import ./town { Blemish, places }

data Job {
  name: Text,
  size: Size,
  dimensions: Size,
  clumps: Size,
  call: Call,
  options: Options = Options {},

  // Rounds the coordinates and the weights, which gives ties, repeats and weightless points.
  is_whole: Bool = false,
  repeats: Size = 1,

  // How wide the clumps are. At 0, each is one point over and over.
  width: F64 = 1.0,
}

type Call = divide(count: Int) | compare(fewest: Int, most: Int)

const jobs: List<Job> = [
  Job { name: "customers", size: 30_000, dimensions: 8, clumps: 7, call: :compare(2, 12) },
  Job {
    name: "segments",
    size: 20_000,
    dimensions: 8,
    clumps: 7,
    call: :compare(4, 10),
    options: Options { min_size: 1000, max_size: 6000 },
  },
  Job { name: "colors", size: 100_000, dimensions: 3, clumps: 20, call: :divide(64) },
  Job {
    name: "places",
    size: 10_000,
    dimensions: 2,
    clumps: 15,
    call: :divide(50),
    options: Options { min_size: 180, max_size: 220 },
  },

  // The rest are tiny or unusual.
  Job { name: "tiny", size: 12, dimensions: 2, clumps: 3, call: :compare(2, 4), repeats: 1000 },
  Job {
    name: "tiny-limited",
    size: 12,
    dimensions: 2,
    clumps: 3,
    call: :divide(3),
    options: Options { max_size: 4 },
    repeats: 1000,
  },
  Job { name: "wide", size: 3000, dimensions: 200, clumps: 5, call: :compare(2, 8) },
  Job { name: "many-counts", size: 3000, dimensions: 2, clumps: 9, call: :compare(2, 60) },
  Job { name: "many-groups", size: 5000, dimensions: 3, clumps: 9, call: :divide(1000) },
  Job {
    name: "fours",
    size: 2000,
    dimensions: 3,
    clumps: 9,
    call: :divide(500),
    options: Options { max_size: 4, attempts: 1 },
  },
  Job {
    name: "equal",
    size: 100_000,
    dimensions: 3,
    clumps: 9,
    call: :divide(10),
    options: Options { max_size: 10_000, attempts: 1 },
  },
  Job { name: "ties", size: 50_000, dimensions: 3, clumps: 9, call: :divide(30), is_whole: true },
  Job {
    name: "ties-limited",
    size: 5000,
    dimensions: 2,
    clumps: 9,
    call: :divide(20),
    options: Options { min_size: 200, max_size: 300 },
    is_whole: true,
  },
  Job {
    name: "photo",
    size: 100_000,
    dimensions: 3,
    clumps: 15,
    call: :divide(256),
    options: Options { attempts: 2 },
  },
  Job {
    name: "logo",
    size: 100_000,
    dimensions: 3,
    clumps: 15,
    call: :divide(256),
    options: Options { attempts: 2 },
    width: 0.0,
  },
]

fn Job.points(self) -> Points {
  var rng = random.new(1)

  // The clumps are about as far apart in any number of dimensions.
  side = 20.0 / F64(@dimensions).sqrt()
  middles = List.filled_by(@clumps, _ => List.filled_by(@dimensions, _ => side * rng.float()))
  spreads = List.filled_by(@clumps, _ => @width * (0.7 + rng.float()))
  vectors = List.filled_by(@size, _ => {
    clump = rng.below(rng.between(1, @clumps))
    middles[clump].map(x => @rounded(x + spreads[clump] * rng.normal()))
  })

  Points.weighted(vectors, List.filled_by(@size, _ => @rounded(rng.normal().exp())))
}

fn Job.rounded(self, x: F64) -> F64 {
  if @is_whole { x.round() } else { x }
}

data TownJob {
  name: Text,
  blemish: Blemish,
  size: Size = 10_000,
  count: Int = 50,
  options: Options = Options { min_size: 180, max_size: 220 },
}

const town_jobs: List<TownJob> = [
  TownJob { name: "town", blemish: :clean },
  TownJob { name: "town-zero", blemish: :one_zero },
  TownJob { name: "town-zeros", blemish: :many_zeros },
  TownJob { name: "town-repeats", blemish: :repeats },
  TownJob { name: "town-outlier", blemish: :outlier },
  TownJob { name: "town-whole", blemish: :whole },
  city("city", :clean),
  city("city-zero", :one_zero),
]

fn city(name: Str, blemish: Blemish) -> TownJob {
  options = Options { min_size: 1400, max_size: 1700 }
  TownJob { name, blemish, size: 100_000, count: 64, options }
}

type Digest { value: u64 = 0 }

fn Digest.add(edit self, bits: u64) { @value = (@value ^ bits ^ (@value >> 29)) *% 0x100_0000_01b3 }

fn Digest.add_grouping(edit self, grouping: Grouping) {
  for group in grouping.memberships { @add(u64(group)) }
  for center in grouping.centers {
    for x in center { @add(x.bits()) }
  }

  @add(u64(Int(grouping.has_settled)))
}

fn run(name: Str, points: Points, call: Call, options: Options, seed: Int, repeats: Size = 1) {
  var rng = random.new(seed), digest = Digest {}
  start = Clock.monotonic()
  for _ in 0..repeats {
    match call {
      :divide(count) => digest.add_grouping(clusters.divide(points, count, edit rng, options))
      :compare(fewest, most) => {
        comparison = clusters.compare(points, fewest, most, edit rng, options)
        digest.add(u64(comparison.recommended.count()))
        for trial in comparison.tried {
          digest.add_grouping(trial.grouping)
          for score in trial.silhouettes { digest.add(score.bits()) }
          digest.add(trial.average_silhouette.bits())
        }
      }
    }
  }

  took = (Clock.monotonic() - start).float_seconds()
  Console.print("{name.pad_end(12)} {took.to_fixed(4).pad_start(8)} s  {digest.value.hex(16)}")
}

fn is_wanted(name: Str) -> Bool {
  names = Env.args()
  names.is_empty() or names.any(each => each == name)
}

fn main() {
  for job in jobs {
    if not is_wanted(job.name) { continue }
    run(job.name, job.points(), job.call, job.options, seed: 2, repeats: job.repeats)
  }

  for job in town_jobs {
    if not is_wanted(job.name) { continue }
    run(job.name, places(job.size, job.blemish), :divide(job.count), job.options, seed: 1)
  }
}
