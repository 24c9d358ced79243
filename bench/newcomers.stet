// Times placing 100,000 newcomers in a city's 64 groups, where they fill every free seat.
//
// With no arguments it runs every job, and otherwise those that are named. Each line ends with a
// digest of the groups that they get.

import clusters { Summary }
import random
import ./town

const size = 100_000
const count = 64

// What the batch is like.
type Job = ordinary | one_corner | weightless | wild_weights | whole | one_spot | many_axes

fn Job.centers(self) -> List<List<F64>> {
  if self is :many_axes { return normal_vectors(count) }
  var rng = random.new(1)
  clusters.divide(town.places(10_000, :clean), count, edit rng).centers
}

fn Job.newcomers(self) -> List<List<F64>> {
  match self {
    :ordinary | :weightless | :wild_weights => town.spots(size, :clean)
    :one_corner => town.spots(size, :clean).map(spot => spot.map(x => 0.05 * x))
    :whole => town.spots(size, :whole)
    :one_spot => List.filled(size, town.spots(1, :clean)[0])
    :many_axes => normal_vectors(size)
  }
}

fn Job.weights(self) -> List<F64> {
  match self {
    :ordinary | :one_corner | :many_axes => town.weights(size, :clean)
    :weightless => List.filled(size, 0.0)
    :wild_weights => town.weights(size, :clean).map(weight => F64(10).pow(-20.0 * weight))
    :whole | :one_spot => List.filled(size, 1.0)
  }
}

fn normal_vectors(length: Size) -> List<List<F64>> {
  var rng = random.new(length)
  List.filled_by(length, _ => List.filled_by(50, _ => rng.normal()))
}

fn Job.run(self) {
  (centers, newcomers, weights) = (@centers(), @newcomers(), @weights())
  (ones, max_size) = (centers[0].map(_ => 1.0), 2000)
  sizes = List.filled_by(count, group => max_size - (size + group) / count)
  summary = Summary.new(centers, sizes, ones, ones, max_size)

  start = Clock.monotonic()
  placed = clusters.place(summary, newcomers, weights)
  took = (Clock.monotonic() - start).float_seconds()
  if placed.summary.sizes != List.filled(count, max_size) { panic("a seat was left empty") }

  var digest: u64 = 0
  for group in placed.memberships {
    digest = (digest ^ u64(group) ^ (digest >> 29)) *% 0x100_0000_01b3
  }

  Console.print("{@name.pad_end(12)} {took.to_fixed(4).pad_start(8)} s  {digest.hex(16)}")
}

fn main() {
  names = Env.args()
  for job in Job.all {
    if names.is_empty() or names.any(name => name == job.name) { job.run() }
  }
}
