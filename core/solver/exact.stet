// Sums and differences of floats, with nothing lost to rounding.
//
// Unlike `math.ExactSum`, these can be subtracted from each other, and are cheap to copy.

// The sum of two floats: the nearest float to it, and what that leaves out. Each sum has just one
// such form, so `==` compares values.
pub data Pair { rounded: F64 = 0.0, rest: F64 = 0.0 }

// This is Knuth's two-sum.
pub inline fn Pair.sum(a: F64, b: F64) -> Pair {
  rounded = a + b
  from_b = rounded - a
  Pair { rounded, rest: (a - (rounded - from_b)) + (b - from_b) }
}

pub inline fn Pair.is_below(self, other: Pair) -> Bool {
  if @rounded == other.rounded { @rest < other.rest } else { @rounded < other.rounded }
}

// The sum of any number of floats. No part is 0, and each one's bits are all below the next one's.
pub type Exact { parts: List<F64> = [] }

pub fn Exact.zero() -> Exact { Exact {} }

// It's off by at most `4 * F64.epsilon()` of itself, so its sign is right.
pub fn Exact.rounded(self) -> F64 { @parts.sum() }

pub fn Exact.plus(self, pair: Pair) -> Exact {
  var sum = @with_room(2)
  sum.add(pair.rest)
  sum.add(pair.rounded)
  sum
}

pub fn Exact.minus(self, other: Exact) -> Exact {
  var difference = @with_room(other.parts.size)
  for part in other.parts { difference.add(-part) }
  difference
}

// Returns -1, 0 or 1, if it's less than, equal to or greater than the other.
pub fn Exact.compare(self, other: Exact) -> Int {
  if @parts == other.parts { return 0 }

  // Two that are close often share their largest parts, and what's left of them isn't close at all.
  var ours = @parts[..], theirs = other.parts[..]
  while not ours.is_empty() and ours.last() == theirs.last() {
    (ours, theirs) = (ours[..ours.size - 1], theirs[..theirs.size - 1])
  }

  (a, b) = (ours.sum(), theirs.sum())
  difference = if (a - b).abs() > 1e-9 * (a.abs() + b.abs()) {
    a - b
  } else {
    @minus(other).rounded()
  }

  Int(difference > 0.0) - Int(difference < 0.0)
}

fn Exact.with_room(self, more: Size) -> Exact {
  var parts = List<F64>()
  parts.reserve(@parts.size + more)
  parts.extend(@parts)
  Exact { parts }
}

// This is Shewchuk's way to grow an expansion.
fn Exact.add(edit self, take carry: F64) {
  if carry == 0.0 { return }
  var kept = 0
  for at in 0..@parts.size {
    sum = Pair.sum(carry, @parts[at])
    (carry, @parts[kept]) = (sum.rounded, sum.rest)
    kept += Int(sum.rest != 0.0)
  }

  @parts.truncate(kept)
  if carry != 0.0 { @parts.push(carry) }
}
