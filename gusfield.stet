// Gusfield's way to build a Gomory-Hu tree, with one maximum flow for each node but the root. It
// starts from a star. Each node in turn is cut from its parent, and takes with it those of the
// parent's links that lead to its side of the cut.

import ./flow { Flow }
import ./network { Network }
import ./search { Search }

// Each node's parent, and the strength of its link to that parent. The root is its own parent, and
// its strength means nothing.
pub data Links { parents: List<Size>, strengths: List<Int> }

pub fn find_links(network: Network) -> Links {
  node_count = network.node_count()
  var links = Links {
    parents: List.filled(node_count, Size(0)),
    strengths: List.filled(node_count, 0),
  }

  var search = Search.new(network), flow = Flow.new(network)
  for node in 1..node_count {
    parent = links.parents[node]
    flow.restart(node)
    search.maximize(edit flow, other => other == parent)
    links.split(node, flow.value, search)
  }

  links
}

// Records a weakest cut between a node and its parent. The search has reached the node's side.
fn Links.split(edit self, node: Size, strength: Int, search: Search) {
  parent = @parents[node]
  @strengths[node] = strength
  for other in search.reached {
    if other != node and @parents[other] == parent { @parents[other] = node }
  }

  // The parent's own link may lead to the node's side too, and then the two change places.
  grandparent = @parents[parent]
  if search.has_reached(grandparent) {
    (@parents[node], @strengths[node]) = (grandparent, @strengths[parent])
    (@parents[parent], @strengths[parent]) = (node, strength)
  }
}
