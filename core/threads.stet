// Shares work among the cores, unless there's too little of it to be worth waking them.

import parallel
import ./points { Points }

fn are_worthwhile(points: Points) -> Bool { points.size() > 64 }

pub inline fn filled_by<T: Owned>(points: Points, size: Size, item: pure fn(Int) -> T) -> List<T> {
  if are_worthwhile(points) { parallel.filled_by(size, item) } else { List.filled_by(size, item) }
}
