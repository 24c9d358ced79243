// Times the package's calls. With no arguments it runs every job, and otherwise those that are
// named. Each line has a job's name, its seconds and its answer.

import clusters { Options }
import ./clumps { Clumps }
import ./job { Input, Job, Start }
import ./town { Blemish }

const town_limits = Options { min_size: 180, max_size: 220 }
const city_limits = Options { min_size: 1400, max_size: 1700 }
const serial_limits = Options { min_size: 4500, max_size: 5500 }
const unlimited = Options {}
const measured = Options { standardize: true }
const both = Options { ..city_limits, standardize: true }

// The first four are typical, and the rest are tiny or unusual.
const clumped_jobs: List<Job> = [
  compare("customers", clumped(30_000, 8, 7), 2, 12),
  compare("segments", clumped(20_000, 8, 7), 4, 10, Options { min_size: 1000, max_size: 6000 }),
  divide("colors", clumped(100_000, 3, 20), 64),
  divide("places", clumped(10_000, 2, 15), 50, town_limits),
  Job { ..compare("tiny", clumped(12, 2, 3), 2, 4), repeats: 1000 },
  Job { ..divide("tiny-limited", clumped(12, 2, 3), 3, Options { max_size: 4 }), repeats: 1000 },
  compare("wide", clumped(3000, 200, 5), 2, 8),
  compare("many-counts", clumped(3000, 2, 9), 2, 60),
  divide("many-groups", clumped(5000, 3, 9), 1000),
  divide("fours", clumped(2000, 3, 9), 500, Options { max_size: 4, attempts: 1 }),
  divide("equal", clumped(100_000, 3, 9), 10, Options { max_size: 10_000, attempts: 1 }),
  divide("ties", Clumps { ..clumped(50_000, 3, 9), is_whole: true }, 30),
  divide("ties-limited", Clumps { ..clumped(5000, 2, 9), is_whole: true }, 20, Options {
    min_size: 200,
    max_size: 300,
  }),
  divide("photo", clumped(100_000, 3, 15), 256, Options { attempts: 2 }),
  divide("logo", Clumps { ..clumped(100_000, 3, 15), width: 0.0 }, 256, Options { attempts: 2 }),
]

const town_jobs: List<Job> = [
  town_job("town", :clean),
  town_job("town-zero", :one_zero),
  town_job("town-zeros", :many_zeros),
  town_job("town-repeats", :repeats),
  town_job("town-outlier", :outlier),
  town_job("town-whole", :whole),
  town_job("town-even", :even),
  town_job("half-at-spot", :one_spot(2)),
]

const wild = 999_999_999_999.0

// A city is a town of ten times the places.
const city_jobs: List<Job> = [
  city_job("city", :clean),
  city_job("city-zero", :one_zero),
  city_job("city-zeros", :many_zeros),
  city_job("city-even", :even),
  city_job("second-town", :second_town),
  city_job("stand-ins", :stand_ins),
  city_job("tenth-at-spot", :one_spot(10)),
  city_job("wild-limited", :wild(wild)),
  city_job("tame", :one_zero, unlimited),
  city_job("wild", :wild(wild), unlimited),
  city_job("wilder", :wild(1e30), unlimited),
  city_job("tame-measured", :one_zero, measured),
  city_job("wild-measured", :wild(wild), measured),
  city_job("wilder-measured", :wild(1e30), measured),
  city_job("tame-both", :one_zero, both),
  city_job("wild-both", :wild(wild), both),
]

const line_jobs: List<Job> = [
  line_job("amounts", :amounts(100_000), Options { min_size: 1000 }),
  line_job("many-amounts", :amounts(300_000), Options { min_size: 3000 }),
  line_job("serial", :serial(100_000), unlimited),
  line_job("jittered", :jittered(100_000), unlimited),
  line_job("serial-limited", :serial(100_000), serial_limits),
  line_job("jittered-limited", :jittered(100_000), serial_limits),
]

const refresh_jobs: List<Job> = [
  refresh_job("refresh-unlimited", :clean, :kept, unlimited),
  refresh_job("refresh-limited", :clean, :kept),
  refresh_job("refresh-standardized", :clean, :kept, both),
  refresh_job("refresh-whole", :whole, :kept),
  refresh_job("refresh-weightless", :many_zeros, :kept),
  refresh_job("refresh-lost-outlier", :clean, :lost_outlier),
  refresh_job("refresh-one-corner", :clean, :one_corner),
  refresh_job("refresh-one-spot", :clean, :one_spot),
]

const placing_jobs: List<Job> = [
  Job { name: "place-ordinary", call: :place(:ordinary) },
  Job { name: "place-one-corner", call: :place(:one_corner) },
  Job { name: "place-weightless", call: :place(:weightless) },
  Job { name: "place-wild-weights", call: :place(:wild_weights) },
  Job { name: "place-whole", call: :place(:whole) },
  Job { name: "place-one-spot", call: :place(:one_spot) },
  Job { name: "place-many-axes", call: :place(:many_axes) },
]

fn clumped(size: Size, dimensions: Size, count: Size) -> Clumps {
  Clumps { size, dimensions, count }
}

fn divide(name: Str, input: Clumps, count: Int, options: Options = unlimited) -> Job {
  Job { name, call: :divide(:clumps(input), count), options, seed: 2 }
}

fn compare(name: Str, input: Clumps, fewest: Int, most: Int, options: Options = unlimited) -> Job {
  Job { name, call: :compare(:clumps(input), fewest, most), options, seed: 2 }
}

fn town_job(name: Str, blemish: Blemish) -> Job {
  Job { name, call: :divide(:town(10_000, blemish), 50), options: town_limits }
}

fn city_job(name: Str, blemish: Blemish, options: Options = city_limits) -> Job {
  Job { name, call: :divide(:town(100_000, blemish), 64), options }
}

fn line_job(name: Str, input: Input, options: Options) -> Job {
  Job { name, call: :divide(input, 20), options }
}

fn refresh_job(name: Str, blemish: Blemish, start: Start, options: Options = city_limits) -> Job {
  Job { name, call: :refresh(:town(100_000, blemish), 64, start), options }
}

fn main() {
  names = Env.args()
  for job in clumped_jobs + town_jobs + city_jobs + line_jobs + refresh_jobs + placing_jobs {
    if not names.is_empty() and not names.any(name => name == job.name) { continue }
    (seconds, answer) = job.run()
    Console.print("{job.name.pad_end(20)} {seconds.to_fixed(4).pad_start(8)} s  {answer}")
  }
}
