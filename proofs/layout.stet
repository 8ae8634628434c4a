part of layout

spec fn are_inverse(places: [Size], nodes: [Size]) -> Bool {
  places.size == nodes.size
    and (every node, place in places { place < nodes.size and nodes[place] == node })
    and every place, node in nodes { node < places.size and places[node] == place }
}

// The list has just the nodes that are flagged, once each.
spec fn lists_flagged(nodes: [Size], flags: [Bool]) -> Bool {
  nodes.all_distinct(node => node)
    and (every node in nodes { node < flags.size and flags[node] })
    and every node, flag in flags {
      if flag {
        any listed in nodes { listed == node }
      }
    }
}

spec fn renumbered(edge: Edge, places: [Size]) -> Edge {
  Edge { a: places.get(edge.a) else 0, b: places.get(edge.b) else 0, capacity: edge.capacity }
}

// These are the same edges, in any order, between the nodes' new places.
spec fn is_renumbered(edges: [Edge], places: [Size], copied: [Edge]) -> Bool {
  is_permutation(copied, edges.map(edge => renumbered(edge, places)))
}

// A split has the same capacity in both numberings.
proof fn same_capacity(
  original: Network,
  places: [Size],
  copied: [Edge],
  side: [Bool],
  moved: [Bool],
) {
  require places.size == original.node_count(), is_renumbered(original.edges, places, copied)
  require every node, place in places { is_inside(side, node) == is_inside(moved, place) }
  claim capacity_across(copied, moved) == capacity_across(original.edges, side)

  in_order = original.edges.map(edge => renumbered(edge, places))
  permutation_sum(copied, in_order, edge => if separates(moved, edge.a, edge.b) {
    edge.capacity
  } else {
    0
  })
}

// New numbers don't change a degree, since it's the capacity of a split.
proof fn stays_acceptable(original: Network, places: [Size], nodes: [Size], copied: [Edge]) {
  require places.size == original.node_count(), are_inverse(places, nodes)
  require is_renumbered(original.edges, places, copied)
  claim is_acceptable(places.size, copied)

  count = original.node_count()

  // Each edge is still valid, whatever order they're in.
  permutation_all(
    copied,
    original.edges.map(edge => renumbered(edge, places)),
    edge => is_valid(edge, count),
  )
  prove every place in 0..count { degree(copied, place) == original.degrees[nodes[place]] } by {
    same_capacity(original, places, copied, side_of([nodes[place]], count), side_of([place], count))
    is_degree(original.edges, count, nodes[place])
    is_degree(copied, count, place)
  }
}

proof fn still_holds(layout: Layout, a: Size, b: Size, strength: Int) {
  require a < layout.places.size, b < layout.places.size
  require holds(layout.network.edges, layout.places[a], layout.places[b], strength)
  claim holds(layout.original.edges, a, b, strength)

  prove every side: List<Bool> {
    if separates(side, a, b) { capacity_across(layout.original.edges, side) >= strength }
  } by {
    moved = side_where(
      layout.network.node_count(),
      place => is_inside(side, layout.nodes.get(place) else 0),
    )
    same_capacity(layout.original, layout.places, layout.network.edges, side, moved)
  }
}
