// A flow through a network whose edges charge for what they carry, and a check that no other flow
// of its amount costs less. The check is all that a plan's proofs know about the search.

part proofs/routing

import ./cost { Cost, free }
import ./network { Edge, Network }
import ./splits { is_inside, separates, side_where }
import ./upgrades { item }

pub data Routing {
  // What each edge carries from its node a to its node b, which is negative for the other way.
  carried: List<Int>,
  // For each node, what a unit of flow is worth there. Only the differences matter.
  values: List<Cost>,
}

// Whether this takes just the amount from the source to the sink, and at the least cost. `costs`
// has what each edge charges for a unit, in either direction.
pub fn Routing.is_cheapest(
  self,
  network: Network,
  costs: [Cost],
  source: Size,
  sink: Size,
  amount: Int,
) -> Bool {
  require costs.size == network.edges.size
  claim if result {
    @is_optimal(network.edges, network.node_count(), costs, source, sink, amount)
  }

  if @carried.size != network.edges.size or @values.size != network.node_count() { return false }
  var unsent = List.filled(network.node_count(), i128(0))
  unsent[source] += amount
  unsent[sink] -= amount
  for at, edge in network.edges {
    // The edges so far are settled, and what they carry has been counted at both ends.
    invariant every done in 0..at { @is_settled_at(network.edges, costs, done) }
    invariant every node, left in unsent {
      left == supply(node, source, sink, amount) - sent_from(network.edges, @carried, at, node)
    }

    carried = @carried[at]
    gain = @values[edge.b].minus(@values[edge.a])
    if not (is_settled(carried, edge.capacity, costs[at], gain)
        and is_settled(-carried, edge.capacity, costs[at], free.minus(gain))) {
      return false
    }

    unsent[edge.a] -= carried
    unsent[edge.b] += carried
  }

  unsent.all(left => left == 0)
}

// Going one way, an edge is full if a unit gains more than it costs, and unused if it gains less.
fn is_settled(carried: Int, capacity: Int, cost: Cost, gain: Cost) -> Bool {
  if cost.is_below(gain) { return carried == capacity }
  carried <= if gain.is_below(cost) { 0 } else { capacity }
}

// What the check finds: each edge is settled, and only the source and the sink gain or lose flow.
pub spec fn Routing.is_optimal(
  self,
  edges: [Edge],
  node_count: Int,
  costs: [Cost],
  source: Int,
  sink: Int,
  amount: Int,
) -> Bool {
  @carried.size == edges.size
    and @values.size == node_count
    and costs.size == edges.size
    and (every at in 0..edges.size { @is_settled_at(edges, costs, at) })
    and every node in 0..node_count {
      sent_from(edges, @carried, edges.size, node) == supply(node, source, sink, amount)
    }
}

// If each edge is as wide as its item of `widths`, no split between a and b is below the amount.
pub spec fn is_wide_enough(edges: [Edge], widths: [Int], a: Int, b: Int, amount: Int) -> Bool {
  every side: List<Bool> {
    if separates(side, a, b) { width_across(edges, widths, side) >= amount }
  }
}

pub spec fn width_across(edges: [Edge], widths: [Int], side: [Bool]) -> Int {
  range_list(0, edges.size).sum(at => {
    if separates(side, edges[at].a, edges[at].b) { item(widths, at) } else { 0 }
  })
}

pub spec fn total_weight(costs: [Cost], widths: [Int]) -> Int {
  range_list(0, costs.size).sum(at => costs[at].weight() * item(widths, at))
}
