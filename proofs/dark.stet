part of dark

// In a network that the dark edges hold together, the nodes that are still connected to a or to b
// are all the nodes, since each dark edge that was removed is between two of them.
proof fn leaves_two_pieces(network: Network, lit: [Size], removed: [Size], a: Size, b: Size) {
  require a < network.node_count() and are_needed(network.edges, removed, a, b)
  require every node in 0..network.node_count() { are_connected(network.edges, lit, 0, node) }
  require every at, edge in network.edges {
    if removed.has(at) { lit.has(at) or edge.capacity == 0 }
  }

  claim every node in 0..network.node_count() {
    are_connected(network.edges, removed, a, node) or are_connected(network.edges, removed, b, node)
  }

  both = side_where(
    network.node_count(),
    node => are_connected(network.edges, removed, a, node)
      or are_connected(network.edges, removed, b, node),
  )
  prove is_cut_off(network.edges, lit, both)
  prove both[a]
}
