// What an attempt knows of its groups' means, without a pass over all the points.
//
// A `Tally` always gives estimates. If those ever fall short and the numbers are whole, `WholeSums`
// give the exact means from then on, at no more cost.

import ../means { group_means }
import ../nearest/assignment { Assignment }
import ../nearest/layout { Layout }
import ../partition { Partition }
import ../points { Points }
import ../vectors { Estimate, Vectors }
import ./tally { Cost, Tally }
import ./whole_sums { WholeSums }

pub type Sums { tally: Tally, whole: WholeSums? = none }

// `origins` may be any spot near each group.
pub fn Sums.new(points: Points, layout: Layout, assignment: Assignment, origins: Vectors) -> Sums {
  Sums { tally: Tally.new(points, layout, assignment, origins) }
}

// Takes in the round's moves.
pub fn Sums.update(edit self, points: Points, layout: Layout, assignment: Assignment) {
  @tally.update(points, layout, assignment)
  if edit @whole is some(whole) { whole.update(points, layout, assignment) }
}

// Returns none if it would take `recount` to know them.
pub fn Sums.exact_means(self, points: Points, count: Size) -> Vectors? {
  claim if result is some(means) { means.size == count }

  @whole?.means(points, count)
}

pub fn Sums.estimate(self) -> Estimate? { @tally.means() }

pub fn Sums.cost(self) -> Cost { @tally.cost() }

// Works out the exact means from all the points, and starts keeping them if the numbers are whole.
pub fn Sums.recount(edit self, points: Points, partition: Partition) -> Vectors {
  claim result.size == partition.sizes.size

  if @whole is none { @whole = WholeSums.new(points, partition) }
  group_means(points, partition)
}

// Sums the points afresh around their exact means, which makes the next estimates sharper.
pub fn Sums.sharpen(
  edit self,
  points: Points,
  layout: Layout,
  assignment: Assignment,
  means: Vectors,
) {
  @tally = Tally.around_means(points, layout, assignment, means)
}
