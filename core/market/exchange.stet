// For each pair of groups, the movable point that's cheapest to move from the first to the second.
//
// A group's movable points sit in trays of 64. Each tray and each group remembers its cheapest
// offer to every other group. When a point leaves, its offers go stale but stay as lower bounds.
// Renewing one usually takes a look at just one tray, and is put off until a search needs it.
//
// Points that cost the same in every group, such as many at one spot, share a slot and move in
// bulk.

import masks
import ../lanes/leaf { greater, lesser }
import ../lanes/pack { Pack, Lane, Row, filled, least_in, row_mask, row_size, rows, rows_of }
import ../points { Points }
import ../vectors { Vectors, squared_distance }

pub type Exchange {
  points: read Points,
  centers: read Vectors,

  // The groups, and one more node for the flow's use, fill this many rows.
  pub readonly width: Size,

  // For each row of groups, their centers axis by axis, and 0 for a group or infinity for a lane
  // that's left over.
  columns: List<Row>,
  blanks: List<Row>,

  // The points, in the order that they were enrolled.
  pub readonly enrolled: List<Size> = [],
  pub readonly members: List<Member> = [],
  trays: List<List<Tray>>,
  offers: List<Offers>,

  // For each group, the greatest weight and the greatest cost that a member has had there.
  pub readonly heaviest: List<F64>,
  pub readonly costliest: List<F64>,
}

// A run of `count` enrolled points from `first` on, which are all like `point`.
pub data Member {
  point: Size,
  first: Size,
  count: Size,
  group: Size,
  tray: Size = 0,
  slot: masks.Lane64 = 0,
  has_moved: Bool = false,
}

// What moves to a row of groups would add to the cost, and which members would make them.
pub data Offers { costs: Row, members: [Int; row_size] }

const nobody = -1
const no_offers = Offers { costs: [F64.infinity(); row_size], members: [nobody; row_size] }

type Tray {
  // An empty slot has a gap of minus infinity, which makes any move from it infinitely dear.
  gaps: Pack,
  weights: Pack,
  members: [Int; rows * row_size],
  coordinates: List<Pack>,
  offers: List<Offers>,
  empty_slots: u64,
}

pub fn Exchange.new(points: Points, centers: Vectors) -> Exchange {
  width = (centers.size + 1).ceil_div(row_size)
  columns = rows_of(centers, width)
  var blanks = List.filled(width, [F64.infinity(); row_size])
  for group in 0..centers.size { blanks[group / row_size][group % row_size] = 0.0 }
  trays = List.filled_by(centers.size, _ => List<Tray>())
  offers = List.filled((centers.size + 1) * width, no_offers)
  (heaviest, costliest) = (List.filled(centers.size, 0.0), List.filled(centers.size, 0.0))
  Exchange { points, centers, width, columns, blanks, trays, offers, heaviest, costliest }
}

pub inline fn Exchange.offers_from(self, from: Size) -> [Offers] { @offers.chunk(from, @width) }

// This is only a lower bound if the offer is stale.
pub inline fn Exchange.cost(self, from: Size, to: Size) -> F64 {
  @offers[from * @width + to / row_size].costs[to % row_size]
}

// What moving this member would add to the cost.
pub inline fn Exchange.cost_for(self, member: Member, to: Size) -> F64 {
  vector = @points.vectors.at(member.point)
  gap = squared_distance(vector, @centers.at(member.group))
  @points.weights[member.point] * (squared_distance(vector, @centers.at(to)) - gap)
}

// For a step to or from the extra node, which no member makes.
pub inline fn Exchange.set_cost(edit self, from: Size, to: Size, cost: F64) {
  @offers[from * @width + to / row_size].costs[to % row_size] = cost
}

pub inline fn Exchange.offerer(self, from: Size, to: Size) -> Size? {
  Size.of(@offers[from * @width + to / row_size].members[to % row_size])
}

pub inline fn Exchange.is_stale(self, from: Size, to: Size) -> Bool {
  @offerer(from, to) is some(member) and @members[member].group != from
}

pub fn Exchange.reserve(edit self, points: Size) {
  @enrolled.reserve(points)
  @members.reserve(points + points / 8)
}

// Its offers only reach its tray, until `gather_offers` is called.
pub inline fn Exchange.enroll(edit self, point: Size, group: Size, dimensions: Size) {
  @enrolled.push(point)
  if edit @members.last() is some(last)
      and @points.are_alike(point, last.point, dimensions)
      and last.group == group {
    last.count += 1
    return
  }

  @members.push(Member { point, first: @enrolled.size - 1, count: 1, group })
  @seat(@members.size - 1, group, dimensions, is_late: false)
}

pub inline fn Exchange.gather_offers(edit self) {
  for group, trays in @trays {
    for tray in trays {
      for row, edit offers in @offers.chunk(group, @width) {
        own = tray.offers[row]
        offers.undercut(own.costs, lane => own.members[lane])
      }
    }
  }
}

// Moves this many of the member's points. If some stay, those that leave become a new member.
pub inline fn Exchange.move(edit self, member: Size, to: Size, amount: Size, dimensions: Size) {
  Member { point, first, count, group, tray, slot, .. } = @members[member]
  if amount < count {
    @members[member].count -= amount
    @members.push(Member { point, first: first + count - amount, count: amount, group: to })
    @seat(@members.size - 1, to, dimensions, is_late: true)
    return
  }

  edit left = @trays[group][tray]
  left.gaps[slot / row_size][slot % row_size] = -F64.infinity()
  left.empty_slots |= u64(1) << slot
  while @trays[group].size > 1 and @trays[group].last()?.empty_slots == u64.max_value() {
    _ = @trays[group].pop()
  }

  @seat(member, to, dimensions, is_late: true)
}

// Puts a member in the group's last tray, and makes its offers.
inline fn Exchange.seat(edit self, member: Size, group: Size, dimensions: Size, is_late: Bool) {
  point = @members[member].point
  (vector, weight) = (@points.vectors.sized(point, dimensions), @points.weights[point])
  edit trays = @trays[group]
  if (trays.last()?.empty_slots else 0) == 0 { trays.push(Tray.new(dimensions, @width)) }
  number = trays.size - 1
  edit tray = trays[number]
  slot = masks.first_set_bit(tray.empty_slots)
  tray.empty_slots = masks.clear_first_set_bit(tray.empty_slots)
  edit seated = @members[member]
  (seated.group, seated.tray, seated.slot, seated.has_moved) = (group, number, slot, is_late)

  var gap = 0.0
  for axis, x in @centers.sized(group, dimensions) {
    tray.coordinates[axis][slot / row_size][slot % row_size] = vector[axis]
    gap = (vector[axis] - x).mul_add(vector[axis] - x, gap)
  }

  tray.gaps[slot / row_size][slot % row_size] = gap
  tray.weights[slot / row_size][slot % row_size] = weight
  tray.members[slot] = member
  @heaviest[group] = greater(@heaviest[group], weight)
  @costliest[group] = greater(@costliest[group], weight * gap)

  edit group_offers = @offers.chunk(group, @width)
  edit tray_offers = tray.offers[..@width]
  for row, blank in @blanks[..@centers.size.ceil_div(row_size)] {
    var costs = [0.0; row_size]
    for lane in 0..row_size { costs[lane] = blank[lane] }
    for axis, along in @columns.chunk(row, dimensions) {
      x = vector[axis]
      for lane in 0..row_size {
        costs[lane] = (x - along[lane]).mul_add(x - along[lane], costs[lane])
      }
    }

    for lane in 0..row_size { costs[lane] = weight * (costs[lane] - gap) }
    tray_offers[row].undercut(costs, _ => member)
    if is_late { group_offers[row].undercut(costs, _ => member) }
  }
}

fn Tray.new(dimensions: Size, width: Size) -> Tray {
  Tray {
    gaps: filled(-F64.infinity()),
    weights: filled(1.0),
    members: [nobody; rows * row_size],
    coordinates: List.filled(dimensions, filled(0.0)),
    offers: List.filled(width, no_offers),
    empty_slots: u64.max_value(),
  }
}

inline fn Offers.undercut(edit self, costs: Row, member: fn(Lane) -> Int) {
  var members = [0; row_size], lowest = [0.0; row_size]
  for lane in 0..row_size {
    bidder = member(lane)
    members[lane] = if costs[lane] < @costs[lane] { bidder } else { @members[lane] }
    lowest[lane] = lesser(costs[lane], @costs[lane])
  }

  for lane in 0..row_size { @members[lane] = members[lane] }
  for lane in 0..row_size { @costs[lane] = lowest[lane] }
}

// Replaces a stale offer with the cheapest that a member of the group can make.
pub inline fn Exchange.renew(edit self, from: Size, to: Size, dimensions: Size) {
  (row, lane) = (to / row_size, to % row_size)
  floor = @cost(from, to)
  edit trays = @trays[from]
  loop {
    // If many offers are equal, this takes them from the last tray, which is dropped once it's
    // empty.
    var number = 0, cost = F64.infinity()
    for at, tray in reverse trays {
      if cost <= floor { break }
      bound = tray.offers[row].costs[lane]
      number = if bound < cost { at } else { number }
      cost = lesser(bound, cost)
    }

    edit tray = trays[number]
    member = tray.offers[row].members[lane]
    if member == nobody or (@members[member].group == from and @members[member].tray == number) {
      edit offers = @offers[from * @width + row]
      (offers.costs[lane], offers.members[lane]) = (cost, member)
      return
    }

    (tray.offers[row].costs[lane], tray.offers[row].members[lane]) =
      tray.cheapest(@centers.sized(to, dimensions))
  }
}

inline fn Tray.cheapest(self, center: [F64]) -> (F64, Int) {
  var costs = filled(0.0)
  for axis, x in center {
    along = @coordinates[axis]
    for row in 0..rows {
      for lane in 0..row_size {
        costs[row][lane] = (along[row][lane] - x).mul_add(along[row][lane] - x, costs[row][lane])
      }
    }
  }

  var lowest = [F64.infinity(); row_size]
  for row in 0..rows {
    for lane in 0..row_size {
      costs[row][lane] = @weights[row][lane] * (costs[row][lane] - @gaps[row][lane])
      lowest[lane] = lesser(costs[row][lane], lowest[lane])
    }
  }

  cost = least_in(lowest)
  if cost == F64.infinity() { return (cost, nobody) }

  var slots: u64 = 0
  for row in 0..rows {
    slots |= u64(row_mask(lane => costs[row][lane] == cost)) << (row * row_size)
  }

  (cost, @members[masks.first_set_bit(slots)])
}
