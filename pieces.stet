// Finds what's still connected once some edges have been removed. An edge connects its ends
// whatever its capacity, even if that's 0.

import ./network { Network }
import ./splits { are_connected, is_cut_off }

// Flags the nodes that can still be reached from one. It takes time in proportion to the size of
// the network.
pub fn piece_of(network: Network, removed: [Size], start: Size) -> List<Bool> {
  require start < network.node_count()
  proved require every at in removed { at < network.edges.size }
  claim result.size == network.node_count() and result[start]
  claim is_cut_off(network.edges, removed, result)
  claim every node, flag in result {
    if flag { are_connected(network.edges, removed, start, node) }
  }

  claim never panics
  claim terminates

  neighbors = neighbors_without(network, removed)
  var is_reached = List.filled(network.node_count(), false), waiting: List<Size> = [start]
  is_reached[start] = true
  while waiting.pop() is some(node) {
    decreases waiting.size + is_reached.count(flag => not flag)

    for next in neighbors[node] {
      if is_reached[next] { continue }
      is_reached[next] = true
      waiting.push(next)
    }
  }

  is_reached
}

// For each node, the other ends of the edges that it still has.
fn neighbors_without(network: Network, removed: [Size]) -> List<List<Size>> {
  var is_removed = List.filled(network.edges.size, false)
  for at in removed { is_removed[at] = true }

  var neighbors = List.filled(network.node_count(), List<Size>())
  for at, edge in network.edges {
    if is_removed[at] { continue }
    neighbors[edge.a].push(edge.b)
    neighbors[edge.b].push(edge.a)
  }

  neighbors
}
