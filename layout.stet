// A copy of the network, numbered so that nodes and edges that are near each other in it are near
// each other in memory. However the caller numbered theirs, a search then stays in the cache.

part proofs/layout

import ./arcs { Arcs }
import ./cutter { Parting }
import ./network { Edge, Network, degree, is_acceptable, is_degree, is_valid }
import ./splits { capacity_across, holds, is_inside, separates, side_of, side_where }

pub type Layout {
  pub readonly original: read Network,
  pub readonly network: Network,
  // Each original node's number in the copy, and the other way round.
  pub readonly places: List<Size>,
  nodes: List<Size>,
}
  claim are_inverse(@places, @nodes)
    and @places.size == @original.node_count()
    and @places.size == @network.node_count()
  claim is_renumbered(@original.edges, @places, @network.edges)

pub fn Layout.new(arcs: Arcs) -> Layout {
  claim identical(result.original, arcs.network)
  claim never panics
  claim terminates

  nodes = breadth_first(arcs)
  var places = List.filled(nodes.size, Size(0))
  for place, node in nodes {
    invariant every done in 0..place { places[nodes[done]] == done }

    places[node] = place
  }

  proof pigeonhole_in_range(nodes, node => node, 0, nodes.size)

  var edges = arcs.network.edges.map(edge => Edge { ..edge, a: places[edge.a], b: places[edge.b] })
  prove edges == arcs.network.edges.map(edge => renumbered(edge, places))
  edges.sort_by_int(edge => min(edge.a, edge.b))
  proof stays_acceptable(arcs.network, places, nodes, edges)
  network = Network.new(nodes.size, edges) catch _ { panic("new numbers don't change a degree") }
  Layout { original: arcs.network, network, places, nodes }
}

// A cut of the copy, in the original's numbers.
pub fn Layout.restored(self, found: Parting, a: ProofOnly<Size>, b: ProofOnly<Size>) -> Parting {
  proved require a < @places.size
    and b < @places.size
    and found.is_weakest(@network, @places[a], @places[b])
  claim result.is_weakest(@original, a, b)
  claim never panics

  side = found.side.map(place => @nodes[place])
  proof same_capacity(
    @original,
    @places,
    @network.edges,
    side_of(side, @places.size),
    side_of(found.side, @places.size),
  )
  proof still_holds(self, a, b, found.strength)
  Parting { side, strength: found.strength }
}

// Every node once, in the order of a breadth-first search of each piece in turn.
fn breadth_first(arcs: Arcs) -> List<Size> {
  claim result.size == arcs.network.node_count() and result.all_distinct(node => node)
  claim every node in result { node < result.size }
  claim never panics
  claim terminates

  var is_listed = List.filled(arcs.network.node_count(), false), nodes = List<Size>(), next = 0
  for start in 0..is_listed.size {
    invariant 0 <= next <= nodes.size and lists_flagged(nodes, is_listed)

    if not replace(edit is_listed[start], true) { nodes.push(start) }
    while next < nodes.size {
      invariant 0 <= next <= nodes.size and lists_flagged(nodes, is_listed)
      decreases (1 << 56) - next

      node = nodes[next]
      next += 1
      for arc in arcs.out_of(node) {
        if not replace(edit is_listed[arc.to], true) { nodes.push(arc.to) }
      }
    }
  }

  proof pigeonhole_in_range(nodes, node => node, 0, is_listed.size)
  proof pigeonhole(range_list(0, is_listed.size), node => node, nodes.map(node => Int(node)))
  nodes
}
