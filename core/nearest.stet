// Follows each point's nearest center as the centers move, by Hamerly's method.
//
// Each point has an upper bound on the distance to its nearest center, and a lower bound on the
// distance to all the others. When centers move, the triangle inequality says how far to loosen
// them. While the two stay apart, the nearest center can't have changed, and no distance is
// checked.

import ./vectors { Vectors, squared_distance }

pub type Tracker {
  // What checking every distance would give, where a tie goes to the center that comes first.
  pub readonly nearest: List<Int>,
  bounds: List<Bounds>,
  centers: Vectors,
}

// These bound the true distances, and not just the rounded ones.
data Bounds { upper: F64, lower: F64 }

pub fn Tracker.new(points: Vectors, centers: Vectors) -> Tracker {
  var nearest = List<Int>(), bounds = List<Bounds>()
  for point in 0..points.size {
    (group, fresh) = check_every_center(points.at(point), centers)
    nearest.push(group)
    bounds.push(fresh)
  }

  Tracker { nearest, bounds, centers }
}

// Moves the centers, and returns how many of the points had to be checked against all of them.
pub fn Tracker.follow(edit self, points: Vectors, centers: Vectors) -> ignorable Int {
  require centers.size == @centers.size, points.size == @nearest.size

  margin = Margin.new(points.dimensions)
  motions = motions_of(@centers, centers)
  @centers = centers

  var checked = 0
  for point in 0..points.size {
    motion = motions[@nearest[point]]
    edit bounds = @bounds[point]
    bounds.upper = margin.above(bounds.upper + motion.own)
    bounds.lower = margin.below(bounds.lower - motion.others)
    if bounds.are_apart(motion.clearance, margin) { continue }

    // One distance is often enough to pull the bounds apart again.
    bounds.upper = margin.above(distance(points.at(point), centers.at(@nearest[point])))
    if bounds.are_apart(motion.clearance, margin) { continue }

    (@nearest[point], bounds) = check_every_center(points.at(point), centers)
    checked += 1
  }

  checked
}

// Whether every other center is so much further away that even rounded distances would agree. The
// other centers are also at least the clearance away, less the distance to the point's own center.
inline fn Bounds.are_apart(self, clearance: F64, margin: Margin) -> Bool {
  own = margin.above(@upper)
  own < margin.below(@lower) or own < margin.below(margin.below(clearance - @upper))
}

fn check_every_center(vector: [F64], centers: Vectors) -> (Int, Bounds) {
  var nearest = 0, least = F64.infinity(), second = F64.infinity()
  for group in 0..centers.size {
    squared = squared_distance(vector, centers.at(group))
    if squared < least {
      (nearest, least, second) = (group, squared, least)
    } else if squared < second {
      second = squared
    }
  }

  margin = Margin.new(vector.size)
  (nearest, Bounds { upper: margin.above(least.sqrt()), lower: margin.below(second.sqrt()) })
}

// For one center: the most that it moved, the most that any other did, and the least distance from
// it to any other now.
data Motion { own: F64, others: F64, clearance: F64 }

fn motions_of(before: Vectors, after: Vectors) -> List<Motion> {
  margin = Margin.new(after.dimensions)
  moves =
    List.filled_by(after.size, group => margin.above(distance(before.at(group), after.at(group))))
  List.filled_by(after.size, group => {
    var others = 0.0, least = F64.infinity()
    for other in 0..after.size {
      if other == group { continue }
      others = max(others, moves[other])
      least = min(least, squared_distance(after.at(group), after.at(other)))
    }

    Motion { own: moves[group], others, clearance: margin.below(least.sqrt()) }
  })
}

inline fn distance(a: [F64], b: [F64]) -> F64 { squared_distance(a, b).sqrt() }

// Room for rounding, without which a near tie could be skipped and decided the wrong way. In d
// dimensions a distance is off by at most about (d + 4) / 4 epsilons, and this allows four times
// that.
data Margin { relative: F64 }

// Squares under 1e-308 lose digits, which can change a distance by far less than this.
const absolute_margin = 1e-150

inline fn Margin.new(dimensions: Size) -> Margin {
  Margin { relative: F64(dimensions + 4) * F64.epsilon() }
}

inline fn Margin.above(self, x: F64) -> F64 { x * (1.0 + @relative) + absolute_margin }

// A negative x may come out higher, but stays negative, so it's still below every distance.
inline fn Margin.below(self, x: F64) -> F64 { x * (1.0 - @relative) - absolute_margin }
