// What the package's claims mean by a cut and a strength. None of this is compiled, and none of it
// depends on how the tree is built.
//
// A split of the network is a flag for each node, which says which side it's on.

import ./network { Edge }

pub spec fn is_inside(side: [Bool], node: Int) -> Bool { 0 <= node < side.size and side[node] }

pub spec fn separates(side: [Bool], a: Int, b: Int) -> Bool {
  is_inside(side, a) != is_inside(side, b)
}

// The split that has the nodes that pass a test inside.
pub spec fn side_where(node_count: Size, passes: fn(Int) -> Bool) -> [Bool] {
  range_list(0, node_count).map(node => passes(node))
}

// The split that has just these nodes inside.
pub spec fn side_of(nodes: [Size], node_count: Size) -> [Bool] {
  claim result.size == node_count
  claim every node, flag in result {
    flag == any listed in nodes { listed == node }
  }

  range_list(0, node_count).map(node => any listed in nodes { listed == node })
}

// Whether a and b are on the same side, if these are the nodes of either one.
pub spec fn are_together(nodes: [Size], a: Int, b: Int) -> Bool {
  (any node in nodes { node == a }) == (any node in nodes { node == b })
}

// The capacity that has to fail for the two sides to lose touch.
pub spec fn capacity_across(edges: [Edge], side: [Bool]) -> Int {
  edges.sum(edge => if separates(side, edge.a, edge.b) { edge.capacity } else { 0 })
}

// No split that separates a from b has less capacity than this.
pub spec fn holds(edges: [Edge], a: Int, b: Int, strength: Int) -> Bool {
  every side: List<Bool> {
    if separates(side, a, b) { capacity_across(edges, side) >= strength }
  }
}

// This is exactly the least capacity of any split that separates a from b.
pub spec fn is_strength(edges: [Edge], a: Int, b: Int, strength: Int) -> Bool {
  holds(edges, a, b, strength) and not holds(edges, a, b, strength + 1)
}

// These are the positions of just the edges between the two sides, in ascending order.
pub spec fn are_across(edges: [Edge], side: [Bool], positions: [Size]) -> Bool {
  (every at in positions { at < edges.size })
    and ascends(positions)
    and every at, edge in edges { positions.has(at) == separates(side, edge.a, edge.b) }
}

// The same, except that dark edges, which have no capacity, may be left out.
pub spec fn are_listed(edges: [Edge], side: [Bool], positions: [Size]) -> Bool {
  (every at in positions {
    at < edges.size and separates(side, edges[at].a, edges[at].b)
  })
    and ascends(positions)
    and every at, edge in edges {
      if edge.capacity > 0 and separates(side, edge.a, edge.b) { positions.has(at) }
    }
}

// Once the edges at these positions are removed, none is left between the two sides.
pub spec fn is_cut_off(edges: [Edge], removed: [Size], side: [Bool]) -> Bool {
  every at, edge in edges { removed.has(at) or not separates(side, edge.a, edge.b) }
}

// A route still leads from a to b without those edges, so any split between the two has an edge
// left across it.
pub spec fn are_connected(edges: [Edge], removed: [Size], a: Int, b: Int) -> Bool {
  every side: List<Bool> {
    if is_cut_off(edges, removed, side) { not separates(side, a, b) }
  }
}

// Each dark edge that's removed has one end connected to a and the other to b, so putting it back
// would connect the two.
pub spec fn are_needed(edges: [Edge], removed: [Size], a: Int, b: Int) -> Bool {
  every at, edge in edges {
    if edge.capacity == 0 and removed.has(at) {
      (are_connected(edges, removed, a, edge.a) and are_connected(edges, removed, b, edge.b))
        or (are_connected(edges, removed, a, edge.b) and are_connected(edges, removed, b, edge.a))
    }
  }
}

// Removing these edges separates a node on one side from a node on the other. If any of them is
// dark, it leaves just two pieces, and putting that edge back would connect them.
pub spec fn just_splits(edges: [Edge], removed: [Size], side: [Bool]) -> Bool {
  any a in 0..side.size {
    any b in 0..side.size {
      side[a] != side[b]
        and not are_connected(edges, removed, a, b)
        and are_needed(edges, removed, a, b)
        and if (any at in removed { at < edges.size and edges[at].capacity == 0 }) {
          every node in 0..side.size {
            are_connected(edges, removed, a, node) or are_connected(edges, removed, b, node)
          }
        }
    }
  }
}

pub spec fn capacity_of(edges: [Edge], positions: [Size]) -> Int {
  positions.sum(at => if at < edges.size { edges[at].capacity } else { 0 })
}

// The numbers are in ascending order, and none is there twice.
pub spec fn ascends(numbers: [Size]) -> Bool {
  every i in 1..numbers.size { numbers[i - 1] < numbers[i] }
}
