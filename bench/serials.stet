// Draws runs of evenly spaced whole numbers, such as serial numbers or seconds, and times each
// against the same numbers jittered. It fails if any of them crawls.

import clusters { Options, Points }
import random { Rng }

const job_count = 24
const most_slowdown = 5.0

// Few such runs settle this soon, so the two take as many rounds.
const max_rounds = 200

fn any_numbers(edit rng: Rng, step: F64) -> List<F64> {
  first = [1.0, -7000.0, 1.7e9][rng.below(3)]
  var numbers = List.filled_by(rng.between(20_000, 60_000), at => first + step * F64(at))
  for _ in 0..[0, 5][rng.below(2)] { _ = numbers.remove(rng.below(numbers.size)) }
  match rng.below(3) {
    0 => numbers.reverse()
    1 => rng.shuffle(edit numbers)
    else => {}
  }

  numbers
}

fn any_options(edit rng: Rng, mean_size: Int) -> Options {
  options = Options { attempts: 2, max_rounds, standardize: rng.chance(0.3) }
  if rng.chance(0.5) { return options }
  leeway = rng.between(1, mean_size / 10)
  Options { ..options, min_size: mean_size - leeway, max_size: mean_size + leeway }
}

fn seconds(numbers: [F64], weight: F64, count: Int, options: Options) -> F64 {
  points = Points.weighted(numbers.map(x => [x]), List.filled(numbers.size, weight))
  var rng = random.new(1)
  start = Clock.monotonic()
  _ = clusters.divide(points, count, edit rng, options)
  (Clock.monotonic() - start).float_seconds()
}

// A busy machine gets three tries.
fn is_quick(job: Size) -> Bool {
  var rng = random.new(job)
  (step, weight) = ([1.0, 1.0, 3.0, 60.0][rng.below(4)], [1.0, 7.0][rng.below(2)])
  whole = any_numbers(edit rng, step)
  jittered = whole.map(x => x + 0.5 * step * rng.float())
  count = rng.between(10, 40)
  options = any_options(edit rng, whole.size / count)
  for _ in 0..3 {
    slowdown = seconds(whole, weight, count, options) / seconds(jittered, weight, count, options)
    Console.print("job {job} takes {slowdown.to_fixed(1)} times as long with whole numbers")
    if slowdown <= most_slowdown { return true }
  }

  false
}

fn main() -> u8 {
  slow = List.filled_by(job_count, job => is_quick(job)).count(is_met => not is_met)
  Console.print("{slow} of {job_count} jobs crawl")
  u8(Int(slow > 0))
}
