// What the exact solver has to know of the points. One costs its weight times its gap in a group.

import ../points { Points }
import ../vectors { Vectors, squared_distance, unrolled }

pub trait Costs {
  weight(self, point: Int) -> F64

  // The squared distance from the group's center, less any amount that's the same for every group.
  gap(self, point: Int, group: Int) -> F64

  // If it's true, the two have the same gaps.
  are_together(self, a: Int, b: Int) -> Bool
}

// The costs of dividing, which are worked out as they're needed.
pub data Distances { points: read Points, centers: read Vectors }

pub Distances is Costs {
  inline fn weight(self, point: Int) -> F64 { @points.weights[point] }

  inline fn gap(self, point: Int, group: Int) -> F64 {
    unrolled(@centers.dimensions, dimensions => {
      squared_distance(@points.vectors.sized(point, dimensions), @centers.sized(group, dimensions))
    })
  }

  inline fn are_together(self, a: Int, b: Int) -> Bool {
    @points.vectors.at(a) == @points.vectors.at(b)
  }
}
