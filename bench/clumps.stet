// Unevenly weighted points, in overlapping clumps of uneven size.

import random

pub data Clumps {
  size: Size,
  dimensions: Size,
  count: Size,

  // Rounds the coordinates and the weights, which gives ties, repeats and weightless points.
  is_whole: Bool = false,

  // How wide the clumps are. At 0, each is one point over and over.
  width: F64 = 1.0,
}

// Returns the vectors and their weights.
pub fn Clumps.drawn(self) -> (List<List<F64>>, List<F64>) {
  var rng = random.new(1)

  // The clumps are about as far apart in any number of dimensions.
  side = 20.0 / F64(@dimensions).sqrt()
  middles = List.filled_by(@count, _ => List.filled_by(@dimensions, _ => side * rng.float()))
  spreads = List.filled_by(@count, _ => @width * (0.7 + rng.float()))
  vectors = List.filled_by(@size, _ => {
    clump = rng.below(rng.between(1, @count))
    middles[clump].map(x => @rounded(x + spreads[clump] * rng.normal()))
  })

  (vectors, List.filled_by(@size, _ => @rounded(rng.normal().exp())))
}

fn Clumps.rounded(self, x: F64) -> F64 {
  if @is_whole { x.round() } else { x }
}
