// Laws about what the package's answers mean to a user. This file is only here for its proofs.

import ./weakcut { CutTree, Edge }

// However a route is chosen from a to b, it uses one of the edges of their cut. Each step of a
// route is an edge's position, and the node that it leads to.
pub fn every_route_is_cut(
  node_count: Size,
  edges: [Edge],
  a: Int,
  b: Int,
  route: [(Size, Int)],
) -> Bool {
  claim if succeeds { result }

  cut = CutTree.new(node_count, edges).cut(a, b)
  var node = a
  for (at, next) in route {
    invariant 0 <= node < node_count and cut.side[node]

    edge = edges.get(at) else fail NotARoute {}
    if (edge.a, edge.b) != (node, next) and (edge.b, edge.a) != (node, next) { fail NotARoute {} }
    if cut.edges.has(at) { return true }
    node = next
  }

  node != b
}

pub data NotARoute {}
