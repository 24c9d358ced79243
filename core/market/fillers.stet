// A filler is a point that weighs nothing, or too little to be priced (see `is_filler`). It costs
// next to nothing in any group, so the fillers go to the groups with the highest price.

import ../limits { Limits }
import ../nearest/layout { Layout }
import ../nearest/nearest { Tracker }

// Each group's size, without its fillers.
pub fn unfilled_sizes(layout: Layout, tracker: Tracker) -> List<Int> {
  var sizes = copy tracker.assignment.sizes
  for position in layout.fillers { sizes[tracker.assignment.group_at(position)] -= 1 }
  sizes
}

// Brings those groups up to the lower limit, and then to the upper one. Any points that are left go
// in the first of them.
pub fn place_fillers(layout: Layout, limits: Limits, prices: [F64], edit tracker: Tracker) {
  claim tracker.assignment.continues(old tracker.assignment)

  if layout.fillers.is_empty() { return }
  (sizes, highest) = (unfilled_sizes(layout, tracker), prices.max())
  var shares = List.filled(sizes.size, 0), left = layout.fillers.size
  for level in [limits.min_size, limits.max_size, Int.max_value()] {
    for group, edit share in shares {
      if prices[group] != highest { continue }
      more = (level - sizes[group] - share).clamp(0, left)
      (share, left) = (share + more, left - more)
    }
  }

  var placed = 0
  for group, share in shares {
    for position in layout.fillers[placed..placed + share] { tracker.place(position, u32(group)) }
    placed += share
  }
}

// Rounding can leave the filled groups' prices a little apart, or a little away from 0. This makes
// them equal again.
pub fn level_highest(edit prices: [F64], rounding: F64) {
  highest = prices.max() else panic("there's a group")
  level = if highest.abs() <= rounding { 0.0 } else { highest }
  for edit price in prices {
    if price >= highest - rounding { price = level }
  }
}
