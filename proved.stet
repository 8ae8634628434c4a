// Laws about what the package's answers mean to a user. This file is only here for its proofs.

import ./weakcut { CutTree, Edge }

// However a route is chosen from a to b, it uses one of the edges of their cut. Each step of a
// route is an edge's position, and the node that it leads to.
pub fn every_route_is_cut(
  node_count: Size,
  edges: [Edge],
  a: Int,
  b: Int,
  route: [(Size, Int)],
) -> Bool {
  claim if succeeds { result }

  cut = CutTree.new(node_count, edges).cut(a, b)
  var node = a
  for (at, next) in route {
    invariant 0 <= node < node_count and cut.side[node]

    edge = edges.get(at) else fail NotARoute {}
    if (edge.a, edge.b) != (node, next) and (edge.b, edge.a) != (node, next) { fail NotARoute {} }
    if cut.edges.has(at) { return true }
    node = next
  }

  node != b
}

pub data NotARoute {}

// The two answers that a user would compare always agree.
pub fn groups_follow_strengths(cuts: CutTree, a: Int, b: Int, threshold: Int) -> Bool {
  claim if succeeds { result }

  strength = cuts.strength(a, b)
  group_of = cuts.groups(threshold).group_of
  (group_of[a] == group_of[b]) == (strength >= threshold)
}

// Raising the threshold never brings two nodes together.
pub fn groups_nest(cuts: CutTree, a: Size, b: Size, low: Int, high: Int) -> Bool {
  require a < cuts.node_count(), b < cuts.node_count(), low <= high
  claim result

  coarse = cuts.groups(low).group_of
  fine = cuts.groups(high).group_of
  fine[a] != fine[b] or coarse[a] == coarse[b]
}
