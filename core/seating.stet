// Shares the free seats among newcomers, by the rules for dividing. Those that have weight get the
// cheapest assignment, and then the weightless ones share what's left as if they each weighed 1.

import ./balance { balanced }
import ./choices { Choices }
import ./costs { Costs }
import ./limits { Room }
import ./partition { Partition }
import ./problem { Problem }
import ./vectors { Vectors }

// `gaps` has a row for each newcomer, with its gap in each group. There have to be enough seats.
pub fn seated(gaps: Vectors, weights: [F64], rooms: [Room]) -> Partition fails Problem {
  everyone = List.filled_by(weights.size, row => row)
  heavy = everyone.filter(row => weights[row] > 0.0)
  first = cheapest(Table.weighted(gaps, heavy, weights), rooms)

  light = everyone.filter(row => weights[row] == 0.0)
  left = List.filled_by(rooms.size, group => {
    Room { min_size: 0, max_size: rooms[group].max_size - first.sizes[group] }
  })

  second = cheapest(Table { gaps, rows: light, weights: light.map(_ => 1.0) }, left)
  Partition.new(merged(weights, first.memberships, second.memberships), rooms.size)
}

fn merged(weights: [F64], heavy: [Int], light: [Int]) -> List<Int> {
  var groups = List<Int>(), taken = 0
  for row, weight in weights {
    groups.push(if weight > 0.0 { heavy[taken] } else { light[row - taken] })
    taken += Int(weight > 0.0)
  }

  groups
}

// Some of the newcomers, which are numbered by their place in `rows`.
data Table { gaps: read Vectors, rows: List<Int>, weights: List<F64> }

pub Table is Costs {
  inline fn weight(self, point: Int) -> F64 { @weights[point] }

  inline fn gap(self, point: Int, group: Int) -> F64 { @gaps.coordinate(@rows[point], group) }

  inline fn are_together(self, a: Int, b: Int) -> Bool { @gaps.at(@rows[a]) == @gaps.at(@rows[b]) }
}

// The largest weight is scaled to just under 2^150. A gap is at most about 2^810 for each axis, so
// sums of costs stay finite.
const weight_exponent = 150

// It fails if a weight or a cost is so small beside the others that it would lose its digits.
fn Table.weighted(gaps: Vectors, rows: [Int], weights: [F64]) -> Table fails Problem {
  shift = weight_exponent - (weights.max() else 0.0).frexp().1
  table = Table { gaps, rows, weights: rows.map(row => weights[row].ldexp(shift)) }
  least = F64.smallest_normal()
  for point, weight in table.weights {
    if weight < least
        or gaps.at(rows[point]).any(gap => gap != 0.0 and weight * gap.abs() < least) {
      fail :too_extreme
    }
  }

  table
}

fn cheapest(table: Table, rooms: [Room]) -> Partition {
  choices = Choices.all(Partition.new(table.rows.map(_ => 0), rooms.size))
  balanced(table, rooms, choices, Partition.new(choices.favorites(table), rooms.size))
}
