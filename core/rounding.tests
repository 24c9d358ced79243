// Tools for testing a shortcut's error bound.
//
// Random inputs hardly ever round as badly as they could, so a bound that's too tight still gives
// right answers on them. These tests work out the worst case instead, one operation at a time, and
// the bound has to cover that.

import math

// A value, and the most that it can be off by. Arithmetic here only carries errors along, and
// `single` and `double` add that of one rounding.
pub data Fuzzy { value: F64, error: F64 }

pub fn exactly(value: F64) -> Fuzzy { Fuzzy { value, error: 0.0 } }

pub fn Fuzzy.single(self) -> Fuzzy { @rounded(F64(F32.epsilon()) / 2.0, F64(1).ldexp(-150)) }

pub fn Fuzzy.double(self) -> Fuzzy { @rounded(F64.epsilon() / 2.0, 5e-324) }

fn Fuzzy.rounded(self, share: F64, underflow: F64) -> Fuzzy {
  @widened(share * (@value.abs() + @error) + underflow)
}

pub fn Fuzzy.widened(self, error: F64) -> Fuzzy { Fuzzy { value: @value, error: @error + error } }

pub fn Fuzzy.plus(self, other: Fuzzy) -> Fuzzy {
  Fuzzy { value: @value + other.value, error: @error + other.error }
}

pub fn Fuzzy.minus(self, other: Fuzzy) -> Fuzzy {
  Fuzzy { value: @value - other.value, error: @error + other.error }
}

pub fn Fuzzy.times(self, other: Fuzzy) -> Fuzzy {
  error = @value.abs() * other.error + @error * (other.value.abs() + other.error)
  Fuzzy { value: @value * other.value, error }
}

pub fn Fuzzy.over(self, other: Fuzzy) -> Fuzzy {
  require other.error < other.value.abs()

  value = @value / other.value
  Fuzzy { value, error: (@error + value.abs() * other.error) / (other.value.abs() - other.error) }
}

pub fn Fuzzy.scaled(self, factor: F64) -> Fuzzy { @times(exactly(factor)) }

pub fn Fuzzy.low(self) -> F64 { @value - @error }

pub fn Fuzzy.high(self) -> F64 { @value + @error }

pub fn Fuzzy.allows(self, actual: F64) -> Bool { (actual - @value).abs() <= @error }

// What `squared_distance` could give, in any order of summing, if `b` may be off by `error`.
pub fn fuzzy_squared_distance(a: [F64], b: [F64], error: F64 = 0.0) -> Fuzzy {
  value = math.sum_of_pairs(a, b, (x, y) => (x - y) * (x - y))
  var squared = Fuzzy { value, error: (2.0 * value.sqrt() + error) * error }
  for _ in 0..a.size + 2 { squared = squared.double() }
  squared
}

// Finds where a shortcut is only just taken, which is where a bound that's too tight does harm.
// It has to be taken at `inside`, and not at `outside`.
pub fn last_where(take inside: F64, take outside: F64, is_taken: fn(F64) -> Bool) -> F64 {
  for _ in 0..64 {
    middle = 0.5 * (inside + outside)
    if middle == inside or middle == outside { break }
    if is_taken(middle) { inside = middle } else { outside = middle }
  }

  inside
}

test "real rounding stays within a fuzzy number, and can nearly reach its edge" {
  // Each of these is just too small to change a sum of 1.
  tiny = 0.49 * F32.epsilon()
  var sum = F32(1), fuzzy = exactly(1.0)
  for _ in 0..100 {
    (sum, fuzzy) = (sum + tiny, fuzzy.plus(exactly(F64(tiny))).single())
  }

  expect fuzzy.allows(F64(sum)) and fuzzy.value - F64(sum) > 0.95 * fuzzy.error
}

test "fuzzy arithmetic covers the ends of its inputs' ranges" {
  (a, b) = (Fuzzy { value: -3.0, error: 0.5 }, Fuzzy { value: 1.5, error: 0.5 })
  (x, y) = (each(a.low(), a.high()), each(b.low(), b.high()))
  expect a.plus(b).allows(x + y) and a.minus(b).allows(x - y)
  expect a.times(b).allows(x * y) and a.over(b).allows(x / y)
}

expect last_where(0.0, 4.0, x => x <= 1.25) == 1.25
