// Gusfield's way to build a Gomory-Hu tree, with one maximum flow for each node but the root. It
// starts from a star. Each node in turn is cut from its parent, and takes with it those of the
// parent's links that lead to its side of the cut.

part proofs/gusfield

import ./flow { Flow, blocked_cut_is_within, encloses, is_within_degree, no_cut_is_below }
import ./links { Link }
import ./network { Network }
import ./search { Search }
import ./splits { capacity_across, holds, separates, side_of }
import ./ties { Ties }
import ./tree { is_cut_of, is_tree, is_whole, root_of }
import ./uncrossing { has_cut, is_uncrossed, uncross }

// Each node's parent, and the strength of its link to that parent. The root is its own parent, and
// its strength is 0.
pub type Links {
  pub readonly network: read Network,
  pub readonly parents: List<Size>,
  pub readonly strengths: List<Int>,
}
  claim @parents.size == @network.node_count() and @strengths.size == @parents.size
  // No link's strength is ever overstated.
  claim every node, parent in @parents { holds(@network.edges, node, parent, @strengths[node]) }

pub fn find_links(network: Network) -> Links {
  claim identical(result.network, network)
  claim result.parents.is_empty() or is_tree(result.parents, root_of(result.parents))
  claim every link, parent in result.parents {
    if link == parent {
      result.strengths[link] == 0
    } else {
      has_cut(network.edges, result.parents, link, result.strengths[link])
    }
  }

  claim never panics
  claim terminates

  order = best_connected_first(network)
  root = order.first() else return Links { network, parents: [], strengths: [] }
  var links = Links {
    network,
    parents: List.filled(order.size, root),
    strengths: List.filled(order.size, 0),
  }

  var search = Search.new(network), flow = Flow.new(network), ties = Ties.new(network)
  for turn in 1..order.size {
    invariant identical(links.network, network)
      and identical(search.arcs.network, network)
      and identical(flow.network, network)
      and identical(ties.network, network)

    // The degrees only fall, so the ties that are known still count for this node.
    invariant ties.threshold >= network.degrees[order[turn - 1]]

    // A node has no children until it has had its turn.
    invariant every parent in links.parents { order[..turn].has(parent) }
    invariant is_tree(links.parents, root) and links.strengths[root] == 0
    invariant every link in order[1..turn] {
      has_cut(network.edges, links.parents, link, links.strengths[link])
    }

    node = order[turn]
    parent = links.parents[node]

    // No flow exceeds its source's degree, so a node that's tied that strongly to the sink can be a
    // sink too. Most flows then end a few edges from their source, and don't cross the network.
    ties.lower_to(network.degrees[node])
    side = weakest_side(edit search, edit flow, ties, node, parent)
    ties.add(Link { a: node, b: parent, strength: flow.value })
    spec before = links
    links.split(node, flow.value, side)
    proof stays_a_tree(before.parents, root, node, side, links.parents)
    proof keeps_cuts(before, root, order[..turn], node, flow.value, side, links)
  }

  proof pigeonhole_in_range(order, node => node, 0, order.size)

  links
}

// The nodes on the source's side of a weakest cut between two nodes. The flow's value is then their
// strength.
pub fn weakest_side(
  edit search: Search,
  edit flow: Flow,
  ties: Ties,
  source: Size,
  sink: Size,
) -> List<Size> {
  proved require identical(search.arcs.network, ties.network)
    and identical(flow.network, ties.network)
  proved require source < ties.network.node_count()
    and sink < ties.network.node_count()
    and source != sink
    and ties.threshold >= ties.network.degrees[source]
  claim identical(search.arcs.network, ties.network) and identical(flow.network, ties.network)
  claim result.has(source)
    and not result.has(sink)
    and every node in result { node < ties.network.node_count() }
  claim holds(ties.network.edges, source, sink, flow.value)
  claim capacity_across(ties.network.edges, side_of(result, ties.network.node_count()))
    <= flow.value
  claim never panics
  claim terminates

  flow.restart(source)
  side = search.maximize(edit flow, sink, other => other != source and ties.are_tied(other, sink))

  proof is_within_degree(flow)
  proof blocked_cut_is_within(flow, side)
  if flow.value > ties.threshold or not flow.ends.all(end => ties.are_tied(end, sink)) {
    panic("a flow has to end at nodes that are tied to its sink")
  }

  // A split either has all the flow's ends on the sink's side, or cuts one off from the sink.
  prove every split: List<Bool> {
    if separates(split, source, sink) { capacity_across(ties.network.edges, split) >= flow.value }
  } by {
    if encloses(split, source, flow.ends) { no_cut_is_below(flow, split) }
  }

  side
}

// Taking the nodes in this order gives each later flow many sinks, and lets the threshold of the
// ties only fall.
fn best_connected_first(network: Network) -> List<Size> {
  claim result.size == network.node_count() and result.all_distinct(node => node)
  claim every node in result { node < result.size }
  claim every at in 1..result.size {
    network.degrees[result[at - 1]] >= network.degrees[result[at]]
  }

  // The keys are worked out first, since a sort isn't proved to ask only about its own items.
  var keyed = List.filled_by(network.node_count(), node => (Size(node), -network.degrees[node]))
  keyed.sort_by_int(((_, key)) => key)
  keyed.map(((node, _)) => node)
}

// Records a weakest cut between a node and its parent. `side` has the nodes on the node's side.
fn Links.split(edit self, node: Size, strength: Int, side: [Size]) {
  proved require can_split(@parents, node, side)
  proved require holds(@network.edges, node, @parents[node], strength)
  proved require side.has(node)
    and capacity_across(@network.edges, side_of(side, @parents.size)) <= strength
  claim identical(@network, old @network) and are_split(old @parents, node, side, @parents)
  claim @strengths == strengths_after(old self, node, strength, side)
  claim never panics

  parent = @parents[node]
  @strengths[node] = strength
  for at, other in side {
    invariant every moved, above in @parents {
      above
        == if moved != node and (old @parents)[moved] == parent and side[..at].has(moved) {
          node
        } else {
          (old @parents)[moved]
        }
    }

    if other != node and @parents[other] == parent {
      confirm_within(@strengths[other], strength)
      @parents[other] = node
    }
  }

  // The parent's own link may lead to the node's side too, and then the two change places.
  grandparent = @parents[parent]
  if side.has(grandparent) {
    confirm_within(@strengths[parent], strength)
    (@parents[node], @strengths[node]) = (grandparent, @strengths[parent])
    (@parents[parent], @strengths[parent]) = (node, strength)
  }
}

// A link that moves across a cut keeps its strength, which is only sound if the cut is as strong.
fn confirm_within(link_strength: Int, cut_strength: Int) {
  if link_strength > cut_strength { panic("a cut can't be weaker than a link that it separates") }
}
