// The caller's points, moved so that the plain distances between them are the measured ones, in
// proportion. Dividing and scoring then needn't know about the measure.

import ../fit { Fit }
import ../means { group_means }
import ../points { Points }
import ../problem { Problem }
import ../vectors { Vectors }
import ./measure { Measure, aligned, are_importances, check_apart, check_importances, stretched }
import ./spreads { spreads_of }

pub type Space {
  pub readonly measure: Measure,

  // It's none if the points can be used as they are.
  moved: Points?,
}

pub fn Space.new(points: Points, standardize: Bool, chosen: List<F64>?) -> Space fails Problem {
  spec are_fair = if chosen is some(given) { are_importances(given, points.dimensions()) }

  claim if succeeds { are_fair and result.is_for(points) }
  claim if fails and are_fair { (standardize or chosen is not none) and fails :too_extreme }

  ones = List.filled(points.vectors.dimensions, 1.0)
  importances = chosen else ones
  check_importances(importances, ones.size)

  // Spreads that happen to be 1 don't skip the move, or an axis's unit could change the rounding.
  if not standardize and importances == ones {
    return Space { measure: Measure { spreads: ones, importances }, moved: none }
  }

  if points.has_vanishing_weight { fail :too_extreme }
  measure = Measure { spreads: if standardize { spreads_of(points) } else { ones }, importances }
  Space { measure, moved: moved(points, measure) }
}

pub spec fn Space.is_for(self, points: Points) -> Bool {
  if @moved is some(moved) { moved.size() == points.size() }
}

// These two take the points that the space was made from.
pub fn Space.measured(self, points: Points) -> read Points { @moved else points }

// The fit's centers, in the caller's units. A measure can bring out an axis that's tiny beside the
// others, so each axis is then averaged at its own scale.
pub fn Space.centers(self, points: Points, fit: Fit) -> List<List<F64>> {
  claim result.size == fit.centers.size
  claim if fit.centers.dimensions == @measured(points).dimensions() {
    every center in result { center.size == points.dimensions() }
  }

  if @moved is none { return fit.unscaled_centers(points) }

  by_axis = List.filled_by(points.vectors.dimensions, axis => {
    column = points.column(axis)
    column.unscaled(group_means(column, fit.partition, leveled: true).coordinates())
  })

  List.filled_by(fit.centers.size, group => by_axis.map(means => means[group]))
}

fn moved(points: Points, measure: Measure) -> Points fails Problem {
  claim if succeeds { result.size() == points.size() } else { fails :too_extreme }

  (axes, offsets) = (measure.axes(), toward_zero(points.vectors))
  vectors = aligned(axes, offsets)
  check_apart(axes, offsets, vectors, points.lightest())
  points.with_rescaled_vectors(stretched(axes, vectors))
}

// Slides each axis until its range touches 0. Stretching rounds a coordinate in proportion to its
// size, which would blur points that are close together and far from 0. No coordinate grows, as
// some would if the mean were taken away.
fn toward_zero(vectors: Vectors) -> Vectors {
  origin = List.filled_by(vectors.dimensions, axis => {
    (low, high) = vectors.range(axis)
    F64(0).clamp(low, high)
  })

  Vectors.filled_by(vectors.size, origin.size, (at, axis) => {
    vectors.coordinate(at, axis) - origin[axis]
  })
}
