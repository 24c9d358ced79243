// A weightless point may be anywhere, such as at a stand-in for missing data. One that's far from
// all the points that have weight is a stray. It would blur every estimate of the points around it,
// or push their distances out of single precision, so the layout keeps it beside the others.

import ../lanes/leaf { greater, lesser }
import ../vectors { Vectors }

// A stray is more than this many widths from the box around the points that have weight.
const most_widths = 2.0

// `vectors` has every point, with the strays moved to the nearest spot in the box.
pub data Tamed { strays: List<Size>, vectors: Vectors }

// Returns none if there are no strays.
pub fn tamed(vectors: Vectors, weights: [F64]) -> Tamed? {
  claim if result is some(found) { found.vectors.size == vectors.size }

  if not weights.has(0.0) { return none }
  box = Bounds.around_weight(vectors, weights)
  strays = List<Size>
    .filled_by(weights.size, point => point)
    .filter(point => { weights[point] == 0.0 and box.is_far_from(vectors.at(point)) })

  if strays.is_empty() { return none }
  var moved = copy vectors
  for point in strays {
    for axis, edit x in moved.at(point) { x = x.clamp(box.lows[axis], box.highs[axis]) }
  }

  Tamed { strays, vectors: moved }
}

// The width is that of its widest axis.
type Bounds { lows: List<F64>, highs: List<F64>, width: F64 = 0.0 }

fn Bounds.around_weight(vectors: Vectors, weights: [F64]) -> Bounds {
  var box = Bounds {
    lows: List.filled(vectors.dimensions, F64.infinity()),
    highs: List.filled(vectors.dimensions, -F64.infinity()),
  }

  for point, weight in weights {
    if weight == 0.0 { continue }
    for axis, x in vectors.at(point) {
      (box.lows[axis], box.highs[axis]) = (lesser(box.lows[axis], x), greater(box.highs[axis], x))
    }
  }

  for axis, low in box.lows { box.width = greater(box.width, box.highs[axis] - low) }
  box
}

// If the weight is all at one spot, there's nothing to blur.
fn Bounds.is_far_from(self, vector: [F64]) -> Bool {
  var outside = 0.0
  for axis, x in vector {
    outside = greater(outside, greater(@lows[axis] - x, x - @highs[axis]))
  }

  @width > 0.0 and outside > most_widths * @width
}
