// Gusfield's way to build a Gomory-Hu tree, with one maximum flow for each node but the root. It
// starts from a star. Each node in turn is cut from its parent, and takes with it those of the
// parent's links that lead to its side of the cut.

import ./flow { Flow }
import ./network { Network }
import ./search { Search }

// Each node's parent, and the strength of its link to that parent. The root is its own parent, and
// its strength means nothing.
pub data Links { parents: List<Size>, strengths: List<Int> }

pub fn find_links(network: Network) -> Links {
  // Taking the best connected nodes first gives each later flow many sinks (see `is_tied`).
  var order = List.filled_by(network.node_count(), node => Size(node))
  order.sort_by_int(node => -network.degrees[node])
  root = order.first() else return Links { parents: [], strengths: [] }
  var links = Links {
    parents: List.filled(order.size, root),
    strengths: List.filled(order.size, 0),
  }

  var search = Search.new(network), flow = Flow.new(network)
  for node in order[1..] {
    parent = links.parents[node]
    degree = network.degrees[node]
    flow.restart(node)
    side = search.maximize(
      edit flow,
      parent,
      other => other != node and links.is_tied(other, parent, degree),
    )
    links.split(node, flow.value, side)
  }

  links
}

// Whether it's known already that no cut below this strength separates a from b.
//
// No flow exceeds its source's degree, so a node that's tied that strongly to the sink can be a
// sink too. Most flows then end a few edges from their source, and don't have to cross the network.
fn Links.is_tied(self, a: Size, b: Size, strength: Int) -> Bool {
  a == b
    or (@parents[a] == b and @strengths[a] >= strength)
    or (@parents[b] == a and @strengths[b] >= strength)
}

// Records a weakest cut between a node and its parent. `side` has the nodes on the node's side.
fn Links.split(edit self, node: Size, strength: Int, side: [Size]) {
  parent = @parents[node]
  @strengths[node] = strength
  for other in side {
    if other != node and @parents[other] == parent { @parents[other] = node }
  }

  // The parent's own link may lead to the node's side too, and then the two change places.
  grandparent = @parents[parent]
  if side.has(grandparent) {
    (@parents[node], @strengths[node]) = (grandparent, @strengths[parent])
    (@parents[parent], @strengths[parent]) = (node, strength)
  }
}
