// Shares the free seats among newcomers, by the rules for dividing. Those that have weight get the
// cheapest assignment, and then the weightless ones share what's left as if they each weighed 1.

import ../limits { Room }
import ../partition { Partition, size_of }
import ../problem { Problem }
import ../solver/choices { Choices }
import ../solver/costs { Costs }
import ../solver/solver { cheapest, final_prices }
import ../vectors { Vectors }

// `gaps` has a row for each newcomer, with its gap in each group. There have to be enough seats.
pub fn seated(gaps: Vectors, weights: [F64], rooms: [Room]) -> Partition fails Problem {
  proved require every room in rooms { room.max_size >= 0 }

  claim if succeeds {
    result.memberships.size == weights.size
      and result.sizes.size == rooms.size
      and every group, size in result.sizes { size <= rooms[group].max_size }
  } else {
    fails :too_extreme
  }

  everyone = List.filled_by(weights.size, row => row)
  weighty = everyone.filter(row => weights[row] > 0.0)
  first = Table.weighted(gaps, weighty, weights).seats(rooms)

  weightless = everyone.filter(row => weights[row] == 0.0)
  left = List.filled_by(rooms.size, group => {
    Room { min_size: 0, max_size: rooms[group].max_size - first.sizes[group] }
  })

  second = Table { gaps, rows: weightless, weights: weightless.map(_ => 1.0) }.seats(left)
  Partition.new(merged(weights, first.memberships, second.memberships), rooms.size)
}

fn merged(weights: [F64], weighty: [Int], weightless: [Int]) -> List<Int> {
  claim result.size == weights.size
  claim every group: Int {
    size_of(result, group) <= size_of(weighty, group) + size_of(weightless, group)
  }

  var groups = List<Int>(), taken = 0
  for row, weight in weights {
    invariant groups.size == row
      and 0 <= taken <= weighty.size
      and 0 <= row - taken <= weightless.size
    invariant every group: Int {
      size_of(groups, group)
        == size_of(weighty[..taken], group) + size_of(weightless[..row - taken], group)
    }

    groups.push(if weight > 0.0 { weighty[taken] } else { weightless[row - taken] })
    taken += Int(weight > 0.0)
  }

  groups
}

// Some of the newcomers, which are numbered by their place in `rows`.
data Table { gaps: read Vectors, rows: List<Int>, weights: List<F64> }

pub Table is Costs {
  inline fn weight(self, point: Int) -> F64 { @weights[point] }

  inline fn gap(self, point: Int, group: Int) -> F64 { @gaps.coordinate(@rows[point], group) }

  inline fn are_together(self, a: Int, b: Int) -> Bool { @gaps.at(@rows[a]) == @gaps.at(@rows[b]) }
}

// The largest weight is scaled to just under 2^150. A gap is at most about 2^810 for each axis, so
// sums of costs stay finite.
const weight_exponent = 150

// It fails if a weight or a cost is so small beside the others that it would lose its digits.
fn Table.weighted(gaps: Vectors, rows: [Int], weights: [F64]) -> Table fails Problem {
  shift = weight_exponent - (weights.max() else 0.0).frexp().1
  table = Table { gaps, rows, weights: rows.map(row => weights[row].ldexp(shift)) }
  least = F64.smallest_normal()
  for point, weight in table.weights {
    if weight < least
        or gaps.at(rows[point]).any(gap => gap != 0.0 and weight * gap.abs() < least) {
      fail :too_extreme
    }
  }

  table
}

fn Table.seats(self, rooms: [Room]) -> Partition {
  proved require every room in rooms { room.max_size >= 0 }

  claim result.sizes.size == rooms.size
  claim every group, size in result.sizes { size <= rooms[group].max_size }

  if @rows.is_empty() { return Partition.new([], rooms.size) }
  cheapest(self, rooms, @choices(rooms.size), :prices(likely_prices(self, rooms)))
}

fn Table.choices(self, count: Size) -> Choices { Choices.all(@rows.map(_ => 0), count) }

// A sample has one in this many newcomers, and that share of the seats.
const thinning = 4

// The solver moves one newcomer at a time, and from prices of 0 it may have to move nearly all. The
// prices that suit a sample leave only a few in each group. A sample starts from its own sample's.
fn likely_prices(table: Table, rooms: [Room]) -> List<F64> {
  decreases table.rows.size

  if table.rows.size <= thinning * rooms.size { return rooms.map(_ => 0.0) }

  sample = table.sample()
  shares = rooms.map(room => Room { min_size: 0, max_size: room.max_size.ceil_div(thinning) })
  final_prices(sample, shares, sample.choices(rooms.size), likely_prices(sample, shares))
}

// It takes one from each run of newcomers. A hash picks which, since the batch may have a period.
fn Table.sample(self) -> Table {
  claim result.rows.size == @rows.size / thinning

  chosen = List.filled_by(@rows.size / thinning, run => {
    hash = u64(run + @rows.size) *% 0x9e37_79b9_7f4a_7c15
    run * thinning + Int(((hash ^ (hash >> 32)) *% 0x9e37_79b9_7f4a_7c15) >> 32) % thinning
  })

  Table { gaps: @gaps, rows: chosen.map(at => @rows[at]), weights: chosen.map(at => @weights[at]) }
}
