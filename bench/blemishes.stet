// Draws jobs, and times each with clean data and again with everyday blemishes, with size limits
// and without. It fails if any of them crawls.

import clusters { Options, Points }
import random { Rng }

const job_count = 6 * Blemish.all.size

// Blemishes add up, and they change how many rounds a job needs. So this is twice what one is
// allowed in the town's jobs.
const most_slowdown = 10.0

type Blemish =
  | zero_weights
  | light_weights
  | repeats
  | outliers
  | rounding
  | long_tail
  | second_town
  | stand_ins
  | one_spot
  | wild_values

data Sample { vectors: List<List<F64>>, weights: List<F64> }

fn Sample.any(edit rng: Rng) -> Sample {
  (size, dimensions) = (rng.between(4000, 12_000), rng.between(2, 4))
  spread = [0.0, 4.0][rng.below(2)]
  Sample {
    vectors: List.filled_by(size, _ => List.filled_by(dimensions, _ => rng.float().powi(2))),
    weights: List.filled_by(size, _ => 1.0 + spread * rng.float()),
  }
}

fn Sample.spoil(edit self, blemish: Blemish, edit rng: Rng) {
  size = @weights.size
  (few, many) = (rng.between(1, 3), rng.between(1, size / 5))
  match blemish {
    :zero_weights => {
      for _ in 0..[few, many][rng.below(2)] { @weights[rng.below(size)] = 0.0 }
    }
    :light_weights => {
      for _ in 0..few {
        @weights[rng.below(size)] = F64(10).powi(-rng.between(10, 40))
      }
    }
    :repeats => {
      for _ in 0..many { @vectors[rng.below(size)] = @vectors[rng.below(size)] }
    }
    :outliers => {
      for _ in 0..few {
        @vectors[rng.below(size)][rng.below(2)] *= F64(10).powi(rng.between(3, 7))
      }
    }
    :rounding => {
      for edit vector in @vectors { vector = vector.map(x => (100.0 * x).round() / 100.0) }
    }
    :long_tail => {
      power = -0.3 - 0.5 * rng.float()
      for edit vector in @vectors { vector[0] = (1.0 - rng.float()).pow(power) }
    }
    :second_town => {
      distance = F64(10).powi(rng.between(1, 3))
      for _ in 0..many { @vectors[rng.below(size)][0] += distance }
    }
    :stand_ins => {
      stand_in = F64(10).powi(rng.between(2, 4))
      for _ in 0..many.ceil_div(4) { @vectors[rng.below(size)][0] = stand_in }
    }
    :one_spot => {
      spot = copy [@vectors[0], @vectors[0].map(_ => 0.0)][rng.below(2)]
      for _ in 0..many { @vectors[rng.below(size)] = spot }
    }
    :wild_values => {
      wild = [-1.0, 1.0][rng.below(2)] * F64(10).powi(rng.between(2, 60))
      for _ in 0..[few, many.ceil_div(10)][rng.below(2)] {
        point = rng.below(size)
        (@vectors[point][rng.below(2)], @weights[point]) = (wild, 0.0)
      }
    }
  }
}

fn Sample.seconds(self, count: Int, options: Options) -> F64 {
  points = Points.weighted(@vectors, @weights)
  var rng = random.new(1)
  start = Clock.monotonic()
  if not clusters.divide(points, count, edit rng, options).has_settled { panic("it didn't settle") }
  (Clock.monotonic() - start).float_seconds()
}

fn is_quick(job: Size) -> Bool {
  var rng = random.new(job)
  clean = Sample.any(edit rng)
  count = rng.between(20, 60)
  mean = clean.weights.size / count
  leeway = rng.between(1, mean / 5)
  options = Options { min_size: mean - leeway, max_size: mean + leeway, attempts: 3 }

  var blemishes: List<Blemish> = [Blemish.all[job % Blemish.all.size]], spoiled = copy clean
  if rng.chance(0.5) { blemishes.push(Blemish.all[rng.below(Blemish.all.size)]) }

  // Wild values go last. A repeat of one would have weight, and be an outlier of another order.
  blemishes.sort_by(blemish => blemish is :wild_values)
  for blemish in blemishes { spoiled.spoil(blemish, edit rng) }

  [options, Options { attempts: 3 }].all(each => {
    // A busy machine gets three tries.
    for _ in 0..3 {
      slowdown = spoiled.seconds(count, each) / clean.seconds(count, each)
      limits = if each.min_size > 1 { "limits" } else { "no limits" }
      Console.print(
        "job {job} takes {slowdown.to_fixed(1)} times as long with {blemishes} and {limits}"
      )
      if slowdown <= most_slowdown { return true }
    }

    false
  })
}

fn main() -> u8 {
  slow = List.filled_by(job_count, job => is_quick(job)).count(is_met => not is_met)
  Console.print("{slow} of {job_count} jobs crawl")
  u8(Int(slow > 0))
}
