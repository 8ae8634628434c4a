// A copy of the network, numbered so that nodes and edges that are near each other in it are near
// each other in memory. However the caller numbered theirs, a search then stays in the cache.

import ./arcs { Arcs }
import ./cutter { Parting }
import ./network { Edge, Network }

pub type Layout {
  pub readonly original: read Network,
  pub readonly network: Network,
  // Each original node's number in the copy, and the other way round.
  pub readonly places: List<Size>,
  nodes: List<Size>,
}

pub fn Layout.new(arcs: Arcs) -> Layout {
  nodes = breadth_first(arcs)
  var places = List.filled(nodes.size, Size(0))
  for place, node in nodes { places[node] = place }

  var edges = arcs.network.edges.map(edge => Edge { ..edge, a: places[edge.a], b: places[edge.b] })
  edges.sort_by_int(edge => min(edge.a, edge.b))
  network = Network.new(nodes.size, edges) catch _ { panic("new numbers don't change a degree") }
  Layout { original: arcs.network, network, places, nodes }
}

// A cut of the copy, in the original's numbers.
pub fn Layout.restored(self, found: Parting) -> Parting {
  Parting { side: found.side.map(place => @nodes[place]), strength: found.strength }
}

// Every node once, in the order of a breadth-first search of each piece in turn.
fn breadth_first(arcs: Arcs) -> List<Size> {
  var is_listed = List.filled(arcs.network.node_count(), false), nodes = List<Size>(), next = 0
  for start in 0..is_listed.size {
    if not replace(edit is_listed[start], true) { nodes.push(start) }
    while next < nodes.size {
      node = nodes[next]
      next += 1
      for arc in arcs.all[arcs.starts[node]..arcs.starts[node + 1]] {
        if not replace(edit is_listed[arc.to], true) { nodes.push(arc.to) }
      }
    }
  }

  nodes
}
