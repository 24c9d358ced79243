// Divides weighted points into groups by k-means.

pub module

import ./core/points
import ./core/problem

// The points to divide. Make them with `Points.new(vectors)` or
// `Points.weighted(vectors, weights)`.
pub type Points = points.Points

pub type Problem = problem.Problem
