// How sure the market is of an assignment, and how the exact solver decides the rest.

import ../limits { Limits }
import ../nearest/layout { Layout }
import ../nearest/nearest { Tracker }
import ../solver/costs { Costs }
import ../solver/solver { CloseCalls, decide }

// What's known of the assignment that the tracker is left with. If it's `sure`, it's within the
// limits, and the one that the exact solver would give. If it's `close`, that's so apart from a few
// points.
pub type Verdict = sure | close(CloseCalls) | unknown

// Has the exact solver decide any close calls. If this returns false, the solver has to start over
// with all the points. Deciding isn't proved to keep the limits, so that's also so if it broke one.
pub fn Verdict.conclude<C: Costs>(
  self,
  costs: C,
  limits: Limits,
  layout: Layout,
  edit tracker: Tracker,
) -> Bool {
  claim tracker.assignment.continues(old tracker.assignment)
  claim if result { limits.allow_sizes(tracker.assignment.sizes) }

  match self {
    :sure => {}
    :close(calls) => {
      for at, group in decide(costs, limits, tracker.assignment.sizes, calls) {
        tracker.place(layout.positions[calls.movers[at]], u32(group))
      }
    }
    :unknown => return false
  }

  limits.allow_sizes(tracker.assignment.sizes)
}
