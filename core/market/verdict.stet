// How sure the market is of an assignment, and how the exact solver decides the rest.

import ../limits { Limits }
import ../nearest/layout { Layout }
import ../nearest/nearest { Tracker }
import ../solver/costs { Costs }
import ../solver/solver { CloseCalls, decide }

// What's known of the assignment that the tracker is left with. If it's `sure`, it's within the
// limits, and the one that the exact solver would give. If it's `close`, that's so apart from a few
// points.
pub type Verdict = sure | close(CloseCalls) | unknown

// Moves the points as the exact solver decides, given the `costs` of just the calls' movers. That
// isn't proved to keep the limits, so it returns whether it did.
pub fn place_close_calls(
  calls: CloseCalls,
  costs: any Costs,
  limits: Limits,
  layout: Layout,
  edit tracker: Tracker,
) -> Bool {
  claim tracker.assignment.continues(old tracker.assignment)
  claim if result { limits.allow_sizes(tracker.assignment.sizes) }

  for at, group in decide(costs, limits, tracker.assignment.sizes, calls) {
    tracker.place(layout.positions[calls.movers[at]], u32(group))
  }

  limits.allow_sizes(tracker.assignment.sizes)
}
