// Makes a job's input, times its call, and describes the answer.

import clusters { Options, Points }
import random
import ./answer { Answer }
import ./clumps { Clumps }
import ./newcomers { Batch }
import ./town { Blemish, scatter }

pub data Job {
  name: Text,
  call: Call,
  options: Options = Options {},
  seed: Int = 1,
  repeats: Size = 1,
}

pub type Call =
  | divide(input: Input, count: Int)
  | refresh(input: Input, count: Int, start: Start)
  | compare(input: Input, fewest: Int, most: Int)
  | place(Batch)

// The last three are points on a line, which weigh the same.
pub type Input =
  | clumps(Clumps)
  | town(size: Size, blemish: Blemish)
  | amounts(size: Size)
  | serial(size: Size)
  | jittered(size: Size)

// What becomes of the centers of the first 95% of the points, before a refresh starts from them.
pub type Start = kept | lost_outlier | one_corner | one_spot

// Returns the seconds that the call takes, without making its input or describing its answer.
pub fn Job.run(self) -> (F64, Text) {
  var rng = random.new(@seed), answer = Answer {}, seconds = 0.0
  match @call {
    :divide(input, count) | :refresh(input, count, _) => {
      (vectors, weights) = input.drawn()
      var options = copy @options
      if @call is :refresh(_, _, start) {
        options.starting_centers = start.centers(vectors, weights, count, @options)
      }

      points = Points.weighted(vectors, weights)
      for _ in 0..@repeats {
        grouping = timed(edit seconds, () => clusters.divide(points, count, edit rng, options))
        if not grouping.has_settled { panic("it didn't settle") }
        answer.add_division(grouping, vectors, weights)
      }
    }
    :compare(input, fewest, most) => {
      (vectors, weights) = input.drawn()
      points = Points.weighted(vectors, weights)
      for _ in 0..@repeats {
        answer.add_comparison(timed(edit seconds, () => {
          clusters.compare(points, fewest, most, edit rng, @options)
        }))
      }
    }
    :place(batch) => {
      (summary, vectors, weights) = (batch.summary(), batch.vectors(), batch.weights())
      for _ in 0..@repeats {
        placed = timed(edit seconds, () => clusters.place(summary, vectors, weights))
        if placed.summary.sizes.any(size => size != summary.max_size) {
          panic("a seat was left empty")
        }

        answer.add_groups(placed.memberships)
      }
    }
  }

  (seconds, answer.text())
}

fn timed<T: Owned>(edit seconds: F64, call: fn() -> T fails clusters.Problem) -> T {
  start = Clock.monotonic()
  value = call()
  seconds += (Clock.monotonic() - start).float_seconds()
  value
}

// Returns the vectors and their weights.
fn Input.drawn(self) -> (List<List<F64>>, List<F64>) {
  match self {
    :clumps(shape) => shape.drawn()
    :town(size, blemish) => (town.spots(size, blemish), town.weights(size, blemish))
    :amounts(size) => on_a_line(size, place => 10.0 / scatter(place, 2).sqrt())
    :serial(size) => on_a_line(size, place => F64(place))
    :jittered(size) => on_a_line(size, place => F64(place) + scatter(place, 2) / 2.0)
  }
}

fn on_a_line(size: Size, coordinate: fn(Int) -> F64) -> (List<List<F64>>, List<F64>) {
  (List<List<F64>>.filled_by(size, at => [coordinate(at + 1)]), List.filled(size, 1.0))
}

fn Start.centers(
  self,
  vectors: [List<F64>],
  weights: [F64],
  count: Int,
  options: Options,
) -> List<List<F64>> {
  var rng = random.new(1)
  size = vectors.size * 95 / 100
  earlier = Points.weighted(vectors[..size], weights[..size])
  centers = clusters.divide(earlier, count, edit rng, Options { ..options, attempts: 1 }).centers
  match self {
    :kept => centers
    :lost_outlier => centers[1..] + [[999_999.0, 999_999.0]]
    :one_corner => centers.map(center => center.map(x => 0.05 * x))
    :one_spot => List.filled(count, centers[0])
  }
}
