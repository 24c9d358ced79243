// The prices of the nodes in `balance`, and the costs of the routes in its search, all exact.
//
// Two routes are compared by their rounded costs, and worked out in full only if those are close.

import ./exact { Exact, Pair }

pub type Ledger {
  prices: List<Exact>,
  rounded_prices: List<F64>,

  // The cheapest known route to each node, and its exact cost if that has been needed.
  arrivals: List<Arrival>,
  costs: List<Exact?>,

  // For each node that's done, the cost of its route plus its price.
  totals: List<Exact>,
  rounded_totals: List<F64>,
  pub readonly is_done: List<Bool>,
}

// A route's last edge, and bounds on the whole route's cost once prices are counted.
data Arrival { from: Size = 0, edge: Pair = Pair {}, low: F64, high: F64 }

inline fn Arrival.new(from: Size, total: F64, edge: Pair, price: F64) -> Arrival {
  cost = total + edge.rounded - price
  error = 8.0 * F64.epsilon() * (total.abs() + edge.rounded.abs() + price.abs())
  Arrival { from, edge, low: cost - error, high: cost + error }
}

const unreached = Arrival { low: F64.infinity(), high: F64.infinity() }

pub fn Ledger.new(prices: [F64]) -> Ledger {
  node_count = prices.size
  Ledger {
    prices: prices.map(price => Exact.zero().plus(Pair { rounded: price })),
    rounded_prices: prices,
    arrivals: List.filled(node_count, unreached),
    costs: List.filled(node_count, none),
    totals: List.filled(node_count, Exact.zero()),
    rounded_totals: List.filled(node_count, 0.0),
    is_done: List.filled(node_count, false),
  }
}

pub fn Ledger.begin_search(edit self, start: Size) {
  @arrivals.fill(unreached)
  @is_done.fill(false)
  @close(start, @prices[start])
}

pub inline fn Ledger.is_reached(self, node: Size) -> Bool { @arrivals[node].low < F64.infinity() }

// Tries an edge from a node that's done, and returns whether it makes a cheaper route.
pub inline fn Ledger.shorten(edit self, from: Size, to: Size, edge: Pair) -> Bool {
  arrival = Arrival.new(from, @rounded_totals[from], edge, @rounded_prices[to])
  if arrival.low >= @arrivals[to].high { return false }
  if arrival.high < @arrivals[to].low {
    @costs[to] = none
  } else {
    cost = @cost_of(arrival, to)
    @work_out(to)
    if cost.compare(@known_cost(to)) >= 0 { return false }
    @costs[to] = cost
  }

  @arrivals[to] = arrival
  true
}

// Returns -1, 0 or 1, if the first node's route costs less than, the same as or more than the
// other's.
pub inline fn Ledger.compare(edit self, node: Size, other: Size) -> Int {
  if @arrivals[node].low > @arrivals[other].high { return 1 }
  if @arrivals[node].high < @arrivals[other].low { return -1 }
  @work_out(node)
  @work_out(other)
  @known_cost(node).compare(@known_cost(other))
}

// Records that no route to the node can be cheaper than the one that's known.
pub fn Ledger.finish(edit self, node: Size) {
  arrival = @arrivals[node]
  @close(node, @totals[arrival.from].plus(arrival.edge))
}

// Lowers the prices of the nodes that are done, so that the route to `end` costs nothing. Raising
// the others comes to the same, and is better if they're few, such as an outlier's group. A huge
// change in most of the prices would make their rounded values useless.
pub fn Ledger.end_search(edit self, end: Size) {
  cost = @cost_of(@arrivals[end], end)
  (refund, lowers) = (Exact.zero().minus(cost), 2 * @is_done.count(each => each) < @is_done.size)
  for node, is_done in @is_done {
    if is_done {
      @prices[node] = if lowers { @totals[node].minus(cost) } else { @totals[node] }
    } else if not lowers {
      @prices[node] = @prices[node].minus(refund)
    }

    @rounded_prices[node] = @prices[node].rounded()
  }
}

// If an edge costs less than 0 once prices are counted, this lowers the price at its end until it
// costs nothing, and returns true.
pub fn Ledger.undercut(edit self, from: Size, to: Size, edge: Pair) -> Bool {
  if Arrival.new(from, @rounded_prices[from], edge, @rounded_prices[to]).low >= 0.0 { return false }
  price = @prices[from].plus(edge)
  if price.compare(@prices[to]) >= 0 { return false }
  @rounded_prices[to] = price.rounded()
  @prices[to] = price
  true
}

// Whether an edge costs exactly nothing, once prices are counted.
pub fn Ledger.breaks_even(self, from: Size, to: Size, edge: Pair) -> Bool {
  Arrival.new(from, @rounded_prices[from], edge, @rounded_prices[to]).low <= 0.0
    and @prices[from].plus(edge).compare(@prices[to]) == 0
}

// The groups' rounded prices, for starting another search that has no lower limits. Only a full
// group's is below 0. If they're all below the pool's, the highest becomes 0, to keep their digits.
pub fn Ledger.discounts(self) -> List<F64> {
  pool = @prices.size - 1
  var base = 0
  for group in 1..pool {
    if @prices[group].compare(@prices[base]) > 0 { base = group }
  }

  // An empty group's price can be above the pool's.
  if @prices[base].compare(@prices[pool]) > 0 { base = pool }
  @prices[..pool].map(price => min(price.minus(@prices[base]).rounded(), 0.0))
}

fn Ledger.close(edit self, node: Size, take total: Exact) {
  (@rounded_totals[node], @is_done[node]) = (total.rounded(), true)
  @totals[node] = total
}

fn Ledger.cost_of(self, arrival: Arrival, node: Size) -> Exact {
  @totals[arrival.from].plus(arrival.edge).minus(@prices[node])
}

inline fn Ledger.work_out(edit self, node: Size) {
  if @costs[node] is none { @costs[node] = @cost_of(@arrivals[node], node) }
}

inline fn Ledger.known_cost(self, node: Size) -> read Exact {
  @costs[node] else panic("it has been worked out")
}
