// Batches of 100,000 newcomers, which fill every free seat of a city's 64 groups.

import clusters { Summary }
import random
import ./town

const size = 100_000
const count = 64

pub type Batch = ordinary | one_corner | weightless | wild_weights | whole | one_spot | many_axes

pub fn Batch.summary(self) -> Summary {
  centers = @centers()
  (ones, max_size) = (centers[0].map(_ => 1.0), 2000)
  sizes = List.filled_by(count, group => max_size - (size + group) / count)
  Summary.new(centers, sizes, ones, ones, max_size)
}

fn Batch.centers(self) -> List<List<F64>> {
  if self is :many_axes { return normal_vectors(count) }
  var rng = random.new(1)
  clusters.divide(town.places(10_000, :clean), count, edit rng).centers
}

pub fn Batch.vectors(self) -> List<List<F64>> {
  match self {
    :ordinary | :weightless | :wild_weights => town.spots(size, :clean)
    :one_corner => town.spots(size, :clean).map(spot => spot.map(x => 0.05 * x))
    :whole => town.spots(size, :whole)
    :one_spot => List.filled(size, town.spots(1, :clean)[0])
    :many_axes => normal_vectors(size)
  }
}

pub fn Batch.weights(self) -> List<F64> {
  match self {
    :ordinary | :one_corner | :many_axes => town.weights(size, :clean)
    :weightless => List.filled(size, 0.0)
    :wild_weights => town.weights(size, :clean).map(weight => F64(10).pow(-20.0 * weight))
    :whole | :one_spot => List.filled(size, 1.0)
  }
}

fn normal_vectors(length: Size) -> List<List<F64>> {
  var rng = random.new(length)
  List.filled_by(length, _ => List.filled_by(50, _ => rng.normal()))
}
