// Brings the groups within their size limits by moving only an exchange's members.
//
// This is the minimum-cost flow that balance.stet describes, with its quotas, pool and prices. But
// it starts from the last round's prices, which leave few points to move, and each search finds
// several routes. It also rounds its sums and breaks ties as they fall, so it lists any close
// calls for the exact solver to decide (see verdict.stet).

import graph { Graph }
import masks
import ../lanes/leaf { each_bit, greater, lesser }
import ../lanes/pack { Row, least_in, row_mask, row_size }
import ../limits { Limits }
import ../solver/solver { CloseCalls }
import ./exchange { Exchange }

// The lists have an item for each group, and then one for the pool.
pub type Flow {
  pub readonly exchange: Exchange,
  limits: Limits,
  quotas: List<Int>,
  surpluses: List<Int>,
  prices: List<F64>,
  first_prices: List<F64>,
  search: Search,

  // How many points' worth has been carried beyond the first on each route.
  pub readonly bulk: Size = 0,
}

// Each member has to be in the group where its cost less the group's price is lowest. The pool's
// price is 0, so only a group at its lower limit can be above that, or one at its upper limit
// below.
pub fn Flow.new(take exchange: Exchange, limits: Limits, sizes: [Int], prices: [F64]) -> Flow {
  quotas = List.filled_by(sizes.size, group => limits.quota(sizes[group], prices[group]))
  var surpluses = List.filled_by(sizes.size, group => sizes[group] - quotas[group])
  surpluses.push(-surpluses.sum())
  with_pool = prices + [0.0]
  search = Search.new(exchange.width)
  var flow = Flow {
    exchange,
    limits,
    quotas,
    surpluses,
    prices: with_pool,
    first_prices: with_pool,
    search,
  }

  for group in 0..sizes.size { flow.change_quota(group, 0) }
  flow
}

// How many points' worth a flow would have to carry.
pub fn excess_of(limits: Limits, sizes: [Int], prices: [F64]) -> Int {
  var over = 0, under = 0
  for group, size in sizes {
    surplus = size - limits.quota(size, prices[group])
    (over, under) = (over + max(surplus, 0), under + max(-surplus, 0))
  }

  max(over, under)
}

inline fn Flow.pool(self) -> Size { @quotas.size }

inline fn Flow.can_grow(self, group: Size) -> Bool { @quotas[group] < @limits.max_size }

inline fn Flow.can_shrink(self, group: Size) -> Bool { @quotas[group] > @limits.min_size }

inline fn Flow.change_quota(edit self, group: Size, change: Int) {
  @quotas[group] += change
  @exchange.set_cost(group, @pool(), if @can_grow(group) { 0.0 } else { F64.infinity() })
  @exchange.set_cost(@pool(), group, if @can_shrink(group) { 0.0 } else { F64.infinity() })
}

// The groups' prices, in the form that `Flow.new` takes. Only rounding can give one the wrong sign.
pub fn Flow.group_prices(self) -> List<F64> {
  List.filled_by(@pool(), group => {
    price = @prices[group] - @prices[@pool()]
    if (price < 0.0 and @can_grow(group)) or (price > 0.0 and @can_shrink(group)) {
      0.0
    } else {
      price
    }
  })
}

// The most that the difference between two groups' prices has changed.
pub fn Flow.swing(self) -> F64 {
  var low = F64.infinity(), high = -F64.infinity()
  for group in 0..@pool() {
    change = @prices[group] - @first_prices[group]
    (low, high) = (lesser(low, change), greater(high, change))
  }

  high - low
}

// Prices only fall, so none of these groups' has been further from 0 than this, nor the pool's.
pub fn Flow.greatest_price(self, groups: [Size]) -> F64 {
  var greatest = -@prices[@pool()]
  for group in groups {
    greatest = greater(greatest, greater(-@prices[group], @first_prices[group]))
  }

  greatest
}

// How many points' worth is still in the wrong place.
pub fn Flow.excess(self) -> Int { @surpluses.sum(surplus => max(surplus, 0)) }

// Returns false, with only part of the work done, if the prices would swing by more than `reach`.
pub simd fn Flow.solve(edit self, reach: F64, dimensions: Size) -> Bool {
  var excess = @excess(), room = reach
  while excess > 0 {
    if not @explore(room, excess, dimensions) {
      // Swings in different directions may have canceled out.
      left = reach - @swing()
      if left <= room { return false }
      room = left
      continue
    }

    farthest = @search.visits[@search.ends[@search.ends.size - 1]].distance
    for visit in @search.visits {
      @prices[visit.node] += lesser(visit.distance - farthest, 0.0)
    }

    room -= farthest
    for at in 0..@search.ends.size { excess -= @use_route(@search.ends[at], dimensions) }
  }

  true
}

// The state of Dijkstra's method, from all the nodes with a surplus at once.
type Search {
  // The nodes that are done, in order, and the places in that list of those that have a deficit.
  visits: List<Visit> = [],
  ends: List<Size> = [],

  // For each node that isn't done: its price, its least distance so far, and the visit that gave
  // it. One that's done has a price of minus infinity and an infinite distance, so it's passed
  // over.
  prices: List<Row>,
  distances: List<Row>,
  parents: List<[Int; row_size]>,
}

// A visit to a node with a surplus is its own parent. `member` makes the step from the parent,
// which adds `cost`.
data Visit { node: Size, distance: F64, parent: Size, member: Size? = none, cost: F64 = 0.0 }

fn Search.new(width: Size) -> Search {
  Search {
    prices: List.filled(width, [0.0; row_size]),
    distances: List.filled(width, [0.0; row_size]),
    parents: List.filled(width, [0; row_size]),
  }
}

// Finds the cheapest routes to up to `wanted` deficits, and returns false if none is within `room`.
inline fn Flow.explore(edit self, room: F64, wanted: Int, dimensions: Size) -> Bool {
  @search.visits.clear()
  @search.ends.clear()
  for edit distances in @search.distances {
    for lane in 0..row_size { distances[lane] = F64.infinity() }
  }

  var deficits = 0
  for node, surplus in @surpluses {
    @search.prices[node / row_size][node % row_size] = @prices[node]
    deficits += Int(surplus < 0)
  }

  for node in 0..@surpluses.size {
    if @surpluses[node] <= 0 { continue }
    @visit(Visit { node, distance: 0.0, parent: @search.visits.size })
  }

  while @search.ends.size < min(deficits, wanted) {
    (node, distance) = @search.nearest()
    if distance > room or distance == F64.infinity() { break }
    parent = @search.parents[node / row_size][node % row_size]
    from = @search.visits[parent].node
    if @exchange.is_stale(from, node) {
      @exchange.renew(from, node, dimensions)
      @reconsider(node)
      continue
    }

    if @surpluses[node] < 0 { @search.ends.push(@search.visits.size) }
    (member, cost) = (@exchange.offerer(from, node), @exchange.cost(from, node))
    @visit(Visit { node, distance, parent, member, cost })
  }

  not @search.ends.is_empty()
}

// Marks a node as done, and shortens the routes that can go through it.
inline fn Flow.visit(edit self, visit: Visit) {
  (number, start) = (@search.visits.size, visit.distance + @prices[visit.node])
  @search.visits.push(visit)
  for row, offers in @exchange.offers_from(visit.node) {
    edit prices = @search.prices[row]
    edit distances = @search.distances[row]
    edit parents = @search.parents[row]
    own_lane = visit.node - row * row_size
    var open = [0.0; row_size], shortest = [0.0; row_size], by = [0; row_size]
    for lane in 0..row_size {
      open[lane] = if lane == own_lane { -F64.infinity() } else { prices[lane] }
      known = if lane == own_lane { F64.infinity() } else { distances[lane] }
      through = offers.costs[lane] + start - open[lane]
      by[lane] = if through < known { number } else { parents[lane] }
      shortest[lane] = lesser(through, known)
    }

    for lane in 0..row_size { prices[lane] = open[lane] }
    for lane in 0..row_size { distances[lane] = shortest[lane] }
    for lane in 0..row_size { parents[lane] = by[lane] }
  }
}

inline fn Search.nearest(self) -> (Size, F64) {
  var lowest = [F64.infinity(); row_size], rows = [0; row_size]
  for row, distances in @distances {
    for lane in 0..row_size {
      rows[lane] = if distances[lane] < lowest[lane] { row } else { rows[lane] }
      lowest[lane] = lesser(distances[lane], lowest[lane])
    }
  }

  distance = least_in(lowest)
  lane = masks.first_set_bit(row_mask(each => lowest[each] == distance))
  (rows[lane] * row_size + lane, distance)
}

// Finds a node's best route afresh, after the last step of its old one has become dearer.
inline fn Flow.reconsider(edit self, node: Size) {
  var parent = 0, distance = F64.infinity()
  for number, visit in @search.visits {
    through = @exchange.cost(visit.node, node) + (visit.distance + @prices[visit.node])
    parent = if through < distance { number } else { parent }
    distance = lesser(through, distance)
  }

  @search.distances[node / row_size][node % row_size] = distance - @prices[node]
  @search.parents[node / row_size][node % row_size] = parent
}

// Sends all that a route can carry at the cost that the search found, and returns how much that is.
// Points at one spot often cost the same to move, and a search for each would find the same route.
inline fn Flow.use_route(edit self, end: Size, dimensions: Size) -> Size {
  var sent = 0
  loop {
    amount = @capacity(end)
    if amount == 0 { break }
    @send(end, amount, dimensions)
    sent += amount
    if not @refill(end, dimensions) { break }
  }

  @bulk += max(sent - 1, 0)
  sent
}

// Tries to find a member for each step of a route that's as cheap as the one that has just moved.
inline fn Flow.refill(edit self, end: Size, dimensions: Size) -> Bool {
  if @surpluses[@search.visits[end].node] == 0 { return false }
  var at = end
  while @search.visits[at].parent != at {
    visit = @search.visits[at]
    (from, to) = (@search.visits[visit.parent].node, visit.node)
    if @exchange.is_stale(from, to) { @exchange.renew(from, to, dimensions) }
    if @exchange.cost(from, to) > visit.cost { return false }
    @search.visits[at].member = @exchange.offerer(from, to)
    at = visit.parent
  }

  true
}

// How many points' worth a route can still carry, after the others that have been used.
inline fn Flow.capacity(self, end: Size) -> Int {
  var at = end, most = -@surpluses[@search.visits[end].node]
  loop {
    visit = @search.visits[at]
    from = @search.visits[visit.parent].node
    if visit.parent == at { return min(most, @surpluses[from]) }
    if visit.member is some(member) {
      if @exchange.members[member].group != from { return 0 }
      most = min(most, @exchange.members[member].count)
    } else if from == @pool() {
      most = min(most, @quotas[visit.node] - @limits.min_size)
    } else {
      most = min(most, @limits.max_size - @quotas[from])
    }

    at = visit.parent
  }
}

// Carries this many points' worth along a route.
inline fn Flow.send(edit self, end: Size, amount: Size, dimensions: Size) {
  var at = end
  while @search.visits[at].parent != at {
    visit = @search.visits[at]
    from = @search.visits[visit.parent].node
    if visit.member is some(member) {
      @exchange.move(member, visit.node, amount, dimensions)
    } else if from == @pool() {
      @change_quota(visit.node, -amount)
    } else {
      @change_quota(from, amount)
    }

    at = visit.parent
  }

  @surpluses[@search.visits[at].node] -= amount
  @surpluses[@search.visits[end].node] += amount
}

// The most that the cost of a step among these groups and the pool is below 0, once prices are
// counted. Rounding does that, and so do fillers, which are placed as if they cost nothing.
pub simd fn Flow.shortfall(edit self, groups: [Size]) -> F64 {
  nodes = groups + [@pool()]
  @search.prices.fill([-F64.infinity(); row_size])
  for node in nodes {
    @search.prices[node / row_size][node % row_size] = @prices[node]
  }

  var lowest = [0.0; row_size]
  for from in nodes {
    price = @prices[from]
    for row, offers in @exchange.offers_from(from) {
      prices = @search.prices[row]
      for lane in 0..row_size {
        lowest[lane] = lesser(offers.costs[lane] + price - prices[lane], lowest[lane])
      }
    }
  }

  -least_in(lowest)
}

// Any other assignment within the limits differs from this one by cycles of steps. This lists the
// groups on those cycles in which no step costs more than `tolerance`, once prices are counted.
pub fn Flow.close_groups(edit self, tolerance: F64, dimensions: Size) -> List<Size> {
  var groups = Set<Size>()
  for (from, to) in @close_steps(tolerance, dimensions) {
    groups.add(from)
    groups.add(to)
  }

  groups.keys()
}

// Returns none if there are no such cycles, or they move only weightless points. `prices` are the
// ones for the exact solver to start from.
pub fn Flow.close_calls(
  edit self,
  tolerance: F64,
  prices: [F64],
  weights: [F64],
  dimensions: Size,
) -> CloseCalls? {
  steps = @close_steps(tolerance, dimensions)
  if steps.is_empty() { return none }

  var destinations = List.filled(@pool(), List<Size>()), seats = List<(Size, Int)>()
  for (from, to) in steps { destinations[from].push(to) }
  for member in @exchange.members {
    is_close = destinations[member.group].any(to => {
      @exchange.cost_for(member, to) + @prices[member.group] - @prices[to] <= tolerance
    })

    if not is_close { continue }
    for point in @exchange.enrolled[member.first..member.first + member.count] {
      seats.push((point, member.group))
    }
  }

  if seats.all(((point, _)) => weights[point] == 0.0) { return none }

  for group, edit open in destinations {
    open.insert(open.partition_point(to => to < group), group)
  }

  seats.sort_by_int(((point, _)) => point)
  CloseCalls {
    movers: seats.map(seat => seat.0),
    homes: seats.map(seat => seat.1),
    destinations,
    prices,
  }
}

// From one node to another.
type Step = (Int, Int)

// The steps from one group to another that are on a cycle of cheap ones.
fn Flow.close_steps(edit self, tolerance: F64, dimensions: Size) -> List<Step> {
  var steps = on_cycles(@cheap_steps(tolerance, dimensions), @prices.size)
  steps.retain(((from, to)) => max(from, to) < @pool())
  steps
}

simd fn Flow.cheap_steps(edit self, tolerance: F64, dimensions: Size) -> List<Step> {
  for node, price in @prices { @search.prices[node / row_size][node % row_size] = price }

  var steps = List<Step>()
  for from in 0..=@pool() {
    for row in 0..@exchange.width {
      (costs, prices, price) =
        (@exchange.offers_from(from)[row].costs, @search.prices[row], @prices[from])
      each_bit(row_mask(lane => costs[lane] + price - prices[lane] <= tolerance), lane => {
        to = row * row_size + lane
        if to == from { return }
        if @exchange.is_stale(from, to) { @exchange.renew(from, to, dimensions) }
        if @exchange.cost(from, to) + price - @prices[to] <= tolerance { steps.push((from, to)) }
      })
    }
  }

  steps
}

fn on_cycles(take steps: List<Step>, node_count: Size) -> List<Step> {
  network = Graph.from_edges(node_count, steps) else panic("each step is between two nodes")
  components = network.strongly_connected_components()
  steps.retain(((from, to)) => components.labels[from] == components.labels[to])
  steps
}
