// A flow through a network whose edges charge for what they carry, and a check that no other flow
// of its amount costs less. The check is all that a plan's proofs know about the search.

import ./cost { Cost, free }
import ./network { Network }

pub data Routing {
  // What each edge carries from its node a to its node b, which is negative for the other way.
  carried: List<Int>,
  // For each node, what a unit of flow is worth there. Only the differences matter.
  values: List<Cost>,
}

// Whether this takes just the amount from the source to the sink, and at the least cost. `costs`
// has what each edge charges for a unit, in either direction.
pub fn Routing.is_cheapest(
  self,
  network: Network,
  costs: [Cost],
  source: Size,
  sink: Size,
  amount: Int,
) -> Bool {
  var unsent = List.filled(network.node_count(), i128(0))
  unsent[source] += amount
  unsent[sink] -= amount
  for at, edge in network.edges {
    carried = @carried[at]
    gain = @values[edge.b].minus(@values[edge.a])
    if not (is_settled(carried, edge.capacity, costs[at], gain)
        and is_settled(-carried, edge.capacity, costs[at], free.minus(gain))) {
      return false
    }

    unsent[edge.a] -= carried
    unsent[edge.b] += carried
  }

  unsent.all(left => left == 0)
}

// Going one way, an edge is full if a unit gains more than it costs, and unused if it gains less.
fn is_settled(carried: Int, capacity: Int, cost: Cost, gain: Cost) -> Bool {
  if cost.is_below(gain) { return carried == capacity }
  carried <= if gain.is_below(cost) { 0 } else { capacity }
}
