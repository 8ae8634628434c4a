// Keeps dark edges, which have no capacity, off a cut's list. One is still a route between its
// ends, so it has to stay if the cut wouldn't separate anything without it.

part proofs/dark

import ./network { Edge, Network }
import ./pieces { piece_of }
import ./splits {
  ascends, are_connected, are_listed, are_needed, capacity_across, capacity_of, is_cut_off,
  just_splits, side_where,
}

// The edges across a split, with just the dark ones that it takes to separate a from b.
pub fn edges_between(network: Network, side: [Bool], a: Size, b: Size) -> List<Size> {
  require side.size == network.node_count(), a < side.size, b < side.size, side[a] != side[b]
  claim are_listed(network.edges, side, result)
  claim capacity_of(network.edges, result) == capacity_across(network.edges, side)
  claim not are_connected(network.edges, result, a, b) and are_needed(network.edges, result, a, b)

  // The second search can cross the dark edges that the first let go. What's left after both leads
  // straight from a's piece to b's.
  around_a = trimmed_around(network, network.edges_across(side), a)
  trimmed_around(network, around_a, b)
}

// The edges across a split, with just the dark ones that it takes to leave the network in pieces.
pub fn edges_splitting(network: Network, side: [Bool]) -> List<Size> {
  require side.size == network.node_count(), side.has(true), side.has(false)
  claim are_listed(network.edges, side, result)
  claim capacity_of(network.edges, result) == capacity_across(network.edges, side)
  claim just_splits(network.edges, result, side)

  across = network.edges_across(side)
  lit = across.filter(at => network.edges[at].capacity > 0)
  if lit.size == across.size or piece_of(network, lit, 0).has(false) { return lit }

  // Only dark edges are holding the network together, so any pair across the split will do.
  a = side.find(true) else panic("a node is inside")
  b = side.find(false) else panic("a node is outside")
  listed = edges_between(network, side, a, b)
  proof leaves_two_pieces(network, lit, listed, a, b)
  listed
}

// Drops the dark edges that don't lead out of the piece that removing the list leaves a node in.
fn trimmed_around(network: Network, listed: [Size], node: Size) -> List<Size> {
  proved require node < network.node_count() and every at in listed { at < network.edges.size }
  claim only_drops_dark(network.edges, listed, result)
  claim every other in 0..network.node_count() {
    are_connected(network.edges, result, node, other)
      == are_connected(network.edges, listed, node, other)
  }

  claim every at, edge in network.edges {
    if edge.capacity == 0 and result.has(at) {
      are_connected(network.edges, listed, node, edge.a)
        != are_connected(network.edges, listed, node, edge.b)
    }
  }

  claim never panics

  if listed.all(at => network.edges[at].capacity > 0) { return copy listed }
  piece = piece_of(network, listed, node)
  listed.filter(at => {
    edge = network.edges[at]
    edge.capacity > 0 or piece[edge.a] != piece[edge.b]
  })
}

spec fn only_drops_dark(edges: [Edge], listed: [Size], kept: [Size]) -> Bool {
  (every at in kept { listed.has(at) })
    and (every at in listed {
      kept.has(at) or (at < edges.size and edges[at].capacity == 0)
    })
    and capacity_of(edges, kept) == capacity_of(edges, listed)
    and if ascends(listed) { ascends(kept) }
}
