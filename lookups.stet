// How a CutTree's calls look their answers up in the tree.

part of weakcut

// Every question about a pair begins with this, so they all refuse the same pairs in the same way.
fn CutTree.check_pair(self, a: Int, b: Int) fails PairError {
  claim fails == not @is_pair(a, b)
  claim if fails PairError(reason) { reason.is_true_of(@node_count(), a, b) }

  if not 0 <= a < @node_count() { fail :unknown_node(a) }
  if not 0 <= b < @node_count() { fail :unknown_node(b) }
  if a == b { fail :same_node(a) }
}

// For each node, the highest one that it can climb to by links that meet the threshold.
fn CutTree.leaders(self, threshold: Int) -> List<Size> {
  claim result.size == @node_count()
  claim every a, leader in result {
    every b, other in result { (leader == other) == holds(@network.edges, a, b, threshold) }
  }

  var leaders = List.filled_by(@node_count(), node => Size(node))
  for done, node in @tree.order {
    invariant every other, leader in leaders { holds(@network.edges, other, leader, threshold) }
    invariant every other, leader in leaders {
      if @tree.ranks[other] < done { @is_leader(leader, threshold) } else { leader == other }
    }

    if @strengths[node] >= threshold { leaders[node] = leaders[@tree.parents[node]] }
  }

  prove every leader in leaders {
    every other in leaders {
      leader == other or not holds(@network.edges, leader, other, threshold)
    }
  } by {
    leaders_are_apart(self, leader, other, threshold)
  }

  leaders
}

// The node whose link to its parent is the weakest on the path from a to b.
fn CutTree.weakest_link(self, a: Int, b: Int) -> Size fails PairError {
  claim fails == not @is_pair(a, b)
  claim if fails PairError(reason) { reason.is_true_of(@node_count(), a, b) }
  claim if succeeds {
    result < @node_count()
      and @tree.parents[result] != result
      and @tree.parts(result, a, b)
      and is_strength(@network.edges, a, b, @strengths[result])
      and @is_least_on_path(a, b, @strengths[result])
  }

  @check_pair(a, b)

  // The first of several tied links is taken, so the path always starts from the lower node.
  path = @tree.path(min(a, b), max(a, b))
  path.min_by(node => @strengths[node]) else panic("two nodes have a link between them")
}

// Every node but the root.
fn CutTree.linked_nodes(self) -> List<Size> { @tree.order[min(1, @node_count())..] }

fn CutTree.link_above(self, node: Size) -> Link {
  Link { a: node, b: @tree.parents[node], strength: @strengths[node] }
}
