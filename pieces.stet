// Finds what's still connected once some edges have been removed. An edge connects its ends
// whatever its capacity, even if that's 0.

import ./network { Network }
import ./splits { are_connected, is_cut_off }

// Flags the nodes that can still be reached from one. It takes time in proportion to the size of
// the network.
pub fn piece_of(network: Network, removed: [Size], start: Size) -> List<Bool> {
  require start < network.node_count()
  proved require every at in removed { at < network.edges.size }
  claim result.size == network.node_count() and result[start]
  claim is_cut_off(network.edges, removed, result)
  claim every node, flag in result {
    if flag { are_connected(network.edges, removed, start, node) }
  }

  claim never panics
  claim terminates

  neighbors = neighbors_without(network, removed)
  var is_reached = List.filled(network.node_count(), false), waiting: List<Size> = [start]
  is_reached[start] = true
  while waiting.pop() is some(node) {
    invariant is_reached.size == network.node_count() and is_reached[start]
    invariant waiting.size + is_reached.count(flag => not flag) <= is_reached.size
    invariant every other in waiting { other < is_reached.size and is_reached[other] }
    invariant every other, flag in is_reached {
      if flag { are_connected(network.edges, removed, start, other) }
    }

    // A node that's been reached is either waiting, or has had all its edges followed.
    invariant every other, flag in is_reached {
      if flag {
        waiting.has(other) or every next in neighbors[other] { is_reached[next] }
      }
    }

    decreases waiting.size + is_reached.count(flag => not flag)

    spec left = waiting.size + is_reached.count(flag => not flag)
    for done, next in neighbors[node] {
      invariant is_reached.size == network.node_count() and is_reached[start] and is_reached[node]
      invariant every other in waiting { other < is_reached.size and is_reached[other] }
      invariant every other, flag in is_reached {
        if flag { are_connected(network.edges, removed, start, other) }
      }

      invariant every other, flag in is_reached {
        if flag and other != node {
          waiting.has(other) or every far in neighbors[other] { is_reached[far] }
        }
      }

      invariant every at in 0..done { is_reached[neighbors[node][at]] }
      invariant waiting.size + is_reached.count(flag => not flag) == left

      if is_reached[next] { continue }
      is_reached[next] = true
      waiting.push(next)
    }
  }

  is_reached
}

// For each node, the other ends of the edges that it still has.
fn neighbors_without(network: Network, removed: [Size]) -> List<List<Size>> {
  proved require every at in removed { at < network.edges.size }
  claim result.size == network.node_count()
  claim every node, ends in result {
    every next in ends {
      next < result.size and are_connected(network.edges, removed, node, next)
    }
  }

  claim every at, edge in network.edges {
    removed.has(at) or (result[edge.a].has(edge.b) and result[edge.b].has(edge.a))
  }

  claim never panics

  var is_removed = List.filled(network.edges.size, false)
  for done, at in removed {
    invariant every other, flag in is_removed { flag == removed[..done].has(other) }

    is_removed[at] = true
  }

  var neighbors = List.filled(network.node_count(), List<Size>())
  for at, edge in network.edges {
    if is_removed[at] { continue }
    neighbors[edge.a].push(edge.b)
    neighbors[edge.b].push(edge.a)
  }

  neighbors
}
