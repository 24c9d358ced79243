// The market's rules of thumb, which were found by timing. Every number here only tunes the speed.
//
// Whatever prices and reach they lead to, an answer is only kept if it passes the checks in
// run.stet. Otherwise the market tries again, or leaves the round to the exact solver.

import ../nearest/layout { Layout }
import ../points { Points }
import ../vectors { Vectors, squared_distance }
import ./run { Run }

// A first reach that's less than this has all but underflowed, and isn't worth widening.
pub const least_reach = 1e-200

// A guess, which is widened for as long as it proves too narrow. It's a sixteenth of what a point
// would cost at the next center, or more if there are so few points that a wide one costs little.
pub fn first_reach(points: Points, layout: Layout, centers: Vectors) -> F64 {
  // Groups may share a center, and if they all do, a point has to serve as the measure.
  gaps = List.filled_by(centers.size, other => squared_distance(centers.at(0), centers.at(other)))
  closest =
    gaps.filter(gap => gap > 0.0).min() else squared_distance(centers.at(0), points.vectors.at(0))
  layout.mean_weight() * closest * max(1.0 / 16.0, 100.0 / F64(layout.order.size))
}

// With no more excess than this, the flow is quicker than another forecast, which has to look at
// every point again. The `crowd` is excess that no prices can mend.
pub fn least_for_forecast(points: Points, count: Size, crowd: Size) -> Int {
  crowd + count + points.size() / 400 + 10
}

// Once a third of the points are misplaced, those near a border say nothing of the right prices.
pub fn most_for_forecast(points: Points) -> Int { points.size() / 3 }

// With more excess than this, it's quicker to find the prices afresh. That costs about as much as
// carrying 20 points' worth for each group, plus a pass over the points. The pass is worth fewer
// of them if there are more groups, since each then takes the flow longer.
pub fn most_for_flow(points: Points, count: Size, crowd: Size) -> Int {
  crowd + 20 * count + points.size() / (2 * count + 6)
}

// The next round is expected to have up to twice the excess that this one moved in bulk. An older,
// larger crowd fades slowly, since a spot may be only partly piled up in one round.
pub fn next_crowd(crowd: Size, run: Run) -> Size { max(2 * run.flow.bulk, crowd - crowd / 64) }

// How many forecasts may gain little or nothing, before the rest is left to the flow.
pub const most_misses = 6

// A forecast is a miss if it doesn't take an eighth off the excess.
pub fn is_miss(before: Int, after: Int) -> Bool { after > before - before / 8 }

// How much of a forecast's step to keep, if it made things worse. The last miss keeps none.
pub fn share_after_miss(misses: Int) -> F64 {
  if misses < most_misses { 0.4 } else { 0.0 }
}

// What to multiply the reach by, so that there are enough movable points for the next forecast and
// for the flow. Their number is only roughly in proportion to it, so it changes fourfold at most.
pub fn reach_factor(points: Points, count: Size, movable: Size) -> F64 {
  wanted = min(400 + 40 * count, points.size() / 3)
  (F64(wanted) / F64(movable + 1)).clamp(0.25, 4.0)
}

// Tunes the reach over one round's runs of the flow. One that's too wide makes needless points
// movable, and one that's too narrow takes another run.
pub type ReachTuner {
  first_reach: F64,

  // How far the prices swung in the runs that fell short, and how much faster that makes it widen.
  swing: F64 = 0.0,
  haste: F64 = 1.0,
}

pub fn ReachTuner.new(first_reach: F64) -> ReachTuner { ReachTuner { first_reach } }

// The reach to try after a run that fell short. It has to grow, or the runs would never end.
pub fn ReachTuner.widened(edit self, points: Points, run: Run) -> F64 {
  // A run that did three quarters of its work needs little more, and none can do with less than
  // its tolerance.
  growth = if 4 * run.flow.excess() > run.first_excess { 4.0 } else { 1.25 }
  reach = max(@haste * growth * run.reach, 2.0 * run.tolerance)

  // It grows ever faster, since an outlier can call for one that's vastly wider. Once nine tenths
  // of the points are movable, a wider one costs no more.
  @haste *= if 10 * run.positions.size > 9 * points.size() { 1e3 } else { 2.0 }
  @swing += run.flow.swing()
  reach
}

// The reach for the next round, after a run that stands. It allows for half as much swing again as
// this round had.
pub fn ReachTuner.for_next_round(self, points: Points, movable: Size, run: Run) -> F64 {
  // It narrows by degrees, and not at all while only a hundredth of the points are movable.
  kept = if movable > points.size() / 100 { 0.6 } else { 1.0 }
  wanted = max(1.5 * (@swing + run.flow.swing()), kept * (run.reach - run.tolerance))

  // One vast swing, as when a remote group first fills up, mustn't make every point movable later.
  min(wanted, 16.0 * @first_reach) + run.tolerance
}
