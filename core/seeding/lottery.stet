// Draws what `Rng.weighted` would from a long list of odds that only go down, without reading it
// all.

import random { Rng }

const run_size = 128

// It keeps the sum of each run of odds, and the caller keeps the odds themselves.
pub type Lottery {
  size: Size,
  runs: List<F64>,

  // The sum of the runs up to and including each, as of the last `recount`.
  ends: List<F64> = [],

  // The most that rounding has changed the runs by, in all.
  wear: F64 = 0.0,
}

pub inline fn Lottery.new(size: Size, odds: fn(Size) -> F64) -> Lottery {
  runs = List.filled_by(size.ceil_div(run_size), run => {
    var sum = 0.0
    for item in run * run_size..min(size, (run + 1) * run_size) { sum += odds(item) }
    sum
  })

  var lottery = Lottery { size, runs }
  lottery.recount()
  lottery
}

pub fn Lottery.total(self) -> F64 { @ends.last() else 0.0 }

// The most that a running sum here can differ from one that's added up in any other order.
pub fn Lottery.error(self) -> F64 {
  @wear + F64(@size + 2 * run_size) * F64.epsilon() * @total().abs() + 1e-300
}

// Whether so little is left of the odds that it's better to add them up afresh.
pub fn Lottery.is_worn(self) -> Bool { @wear > 1e-10 * @total() }

// Call this at most once for each item, and then `recount`.
pub inline fn Lottery.lower(edit self, item: Size, amount: F64) { @runs[item / run_size] -= amount }

pub fn Lottery.recount(edit self) {
  @wear += F64(2 * run_size) * F64.epsilon() * (@total() + @wear)
  var sum = 0.0
  @ends.clear()
  for run in @runs {
    sum += max(run, 0.0)
    @ends.push(sum)
  }
}

// Returns none, and leaves the generator as it was, if rounding could decide the draw.
pub inline fn Lottery.draw(self, edit rng: Rng, odds: fn(Size) -> F64) -> Int? {
  var after = copy rng
  ticket = after.float() * @total()
  run = @ends.partition_point(end => end <= ticket)
  var start = if run == 0 { 0.0 } else { @ends[run - 1] }
  for item in run * run_size..min(@size, (run + 1) * run_size) {
    end = start + odds(item)
    if ticket < end {
      if min(ticket - start, end - ticket) <= 2.0 * @error() { return none }
      rng = after
      return item
    }

    start = end
  }

  none
}
