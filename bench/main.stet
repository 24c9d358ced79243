// Times the package on overlapping clumps of points, which take many rounds to settle.

import clusters { Options, Points }
import random

fn clumps(size: Size, dimensions: Size, count: Size) -> Points {
  var rng = random.new(1)
  middles = List.filled_by(count, _ => List.filled_by(dimensions, _ => 6.0 * rng.float()))
  vectors = List.filled_by(size, _ => middles[rng.below(count)].map(x => x + rng.normal()))
  Points.weighted(vectors, List.filled_by(size, _ => 0.5 + rng.float()))
}

fn time_divide(size: Size, dimensions: Size, count: Size, options: Options, title: Str) {
  points = clumps(size, dimensions, 8)
  var rng = random.new(2)
  start = Clock.monotonic()
  grouping = clusters.divide(points, count, edit rng, options)
  took = Clock.monotonic() - start
  Console.print(
    "divide {size} x {dimensions} into {count}, {title}: {took}, settled {grouping.has_settled}"
  )
}

fn time_compare(size: Size, dimensions: Size, options: Options, title: Str) {
  points = clumps(size, dimensions, 8)
  var rng = random.new(2)
  start = Clock.monotonic()
  best = clusters.compare(points, 2, 10, edit rng, options).recommended
  took = Clock.monotonic() - start
  Console.print("compare {size} x {dimensions} from 2 to 10, {title}: {took}, chose {best.count()}")
}

fn main() {
  time_compare(10_000, 3, Options {}, "no limits")
  time_compare(10_000, 50, Options {}, "no limits")
  time_compare(10_000, 3, Options { min_size: 900, max_size: 2000 }, "sizes 900 to 2000")
  time_divide(100_000, 3, 16, Options {}, "no limits")
  time_divide(10_000, 3, 10, Options { max_size: 1000 }, "equal sizes")
  time_divide(10_000, 3, 100, Options { max_size: 100, attempts: 1 }, "equal sizes, one attempt")
  time_divide(100_000, 3, 10, Options { max_size: 10_000, attempts: 1 }, "equal sizes, one attempt")
  time_divide(2000, 3, 500, Options { max_size: 4, attempts: 1 }, "equal sizes, one attempt")
}
