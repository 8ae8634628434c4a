// Gusfield's way to build a Gomory-Hu tree, with one weakest cut for each node but the root. It
// starts from a star. Each node in turn is cut from its parent, and takes with it those of the
// parent's links that lead to its side of the cut.
//
// A cut takes one or two maximum flows, and nearly all of a build's time goes on those. These
// modules find them, and keep each one near its source:
// - layout.stet renumbers the network, once, so that neighbors are near each other in memory. The
//   others work on that copy, and each cut is put back in the caller's numbers here.
// - cutter.stet finds each cut. It chooses where the flows may end, and adds what it learns to the
//   ties and the districts.
// - ties.stet knows which nodes earlier cuts have shown to hold together. A flow can end at any
//   node that's tied to its sink strongly enough.
// - districts.stet knows small sides of earlier cuts. A flow between two nodes of one can end at
//   its border.
// - search.stet finds each flow, in rounds, and the cut that blocks it.
// - descent.stet adds many long paths between two rounds, where each round would find only a few.

part proofs/gusfield

import ./arcs { Arcs }
import ./cutter { Cutter, Parting }
import ./layout { Layout }
import ./network { Network }
import ./parents { Parents }
import ./splits { are_together, capacity_across, holds, side_of }
import ./tree { is_cut_of, is_tree, root_of }
import ./uncrossing { has_cut, is_uncrossed, uncross }

// The tree while it's being built, as each node's parent and the strength of its link to that
// parent. The root is its own parent, and its strength is 0.
pub type Draft {
  pub readonly network: read Network,
  pub readonly parents: Parents,
  pub readonly strengths: List<Int>,
}
  claim @parents.all().size == @network.node_count() and @strengths.size == @network.node_count()
  // No link's strength is ever overstated.
  claim every node, parent in @parents.all() {
    holds(@network.edges, node, parent, @strengths[node])
  }

pub fn find_tree(network: Network) -> Draft {
  claim identical(result.network, network)
  claim result.parents.all().is_empty()
    or is_tree(result.parents.all(), root_of(result.parents.all()))
  claim every link, parent in result.parents.all() {
    if link == parent {
      result.strengths[link] == 0
    } else {
      has_cut(network.edges, result.parents.all(), link, result.strengths[link])
    }
  }

  claim never panics
  claim terminates

  arcs = Arcs.new(network)
  order = best_connected_first(arcs)
  root = order.first() else return Draft { network, parents: Parents.new(0, 0), strengths: [] }
  var draft = Draft {
    network,
    parents: Parents.new(order.size, root),
    strengths: List.filled(order.size, 0),
  }

  layout = Layout.new(arcs)
  var cutter = Cutter.new(layout.network)
  for turn in 1..order.size {
    invariant identical(draft.network, network) and identical(cutter.network, layout.network)

    // A node has no children until it has had its turn.
    invariant every parent in draft.parents.all() { order[..turn].has(parent) }
    invariant is_tree(draft.parents.all(), root) and draft.strengths[root] == 0
    invariant every link in order[1..turn] {
      has_cut(network.edges, draft.parents.all(), link, draft.strengths[link])
    }

    node = order[turn]
    parent = draft.parents.of(node)
    found = cutter.weakest(layout.places[node], layout.places[parent])
    Parting { side, strength } = layout.restored(found, proof_only(node), proof_only(parent))
    spec before = draft
    draft.split(node, strength, side)
    proof stays_a_tree(before.parents.all(), root, node, side, draft.parents.all())
    proof keeps_cuts(before, root, order[..turn], node, strength, side, draft)
  }

  proof pigeonhole_in_range(order, node => node, 0, order.size)

  draft
}

// Taking the nodes in this order gives each later flow many sinks. Hubs come first even if their
// edges are thin, and the others go by their degrees.
fn best_connected_first(arcs: Arcs) -> List<Size> {
  claim result.size == arcs.network.node_count() and result.all_distinct(node => node)
  claim every node in result { node < result.size }

  // The keys are worked out first, since a sort isn't proved to ask only about its own items.
  var keyed = List.filled_by(arcs.network.node_count(), node => {
    (Size(node), turn_key(arcs.is_hub(node), arcs.network.degrees[node]))
  })

  keyed.sort_by_int(((_, key)) => key)
  keyed.map(((node, _)) => node)
}

// This sorts as (not is_hub, -degree) would, but is one Int, which sorts faster. A degree can be
// any Int from 0 up, so the hubs take all the negative keys and the other nodes take the rest.
fn turn_key(is_hub: Bool, degree: Int) -> Int {
  if is_hub { -1 - degree } else { Int.max_value() - degree }
}

// Records a weakest cut between a node and its parent, in time that depends only on the size of
// `side`, which has the nodes on either one of its sides.
fn Draft.split(edit self, node: Size, strength: Int, side: [Size]) {
  proved require can_split(@parents.all(), node, side)
  proved require holds(@network.edges, node, @parents.all()[node], strength)
  proved require capacity_across(@network.edges, side_of(side, @strengths.size)) <= strength
  claim identical(@network, old @network)
    and are_split((old self).parents.all(), node, side, @parents.all())
  claim @strengths == strengths_after(old self, node, strength, side)
  claim never panics

  parent = @parents.of(node)
  grandparent = @parents.of(parent)
  has_node = side.has(node)

  // All the parent's children go to the end that isn't listed, and then those that are listed move.
  (unlisted, listed) = if has_node { (parent, node) } else { (node, parent) }
  if not has_node { @parents.exchange_children(parent, node) }
  for at, other in side {
    invariant @parents.all().size == @strengths.size
    invariant every moved, above in (old self).parents.all() {
      @parents.all()[moved]
        == if above != parent { above } else if side[..at].has(moved) { listed } else { unlisted }
    }

    if @parents.of(other) == unlisted { @parents.set(other, listed) }
  }

  // The parent's own link may lead to the node's side too, and then the two change places.
  if side.has(grandparent) == has_node {
    @parents.set(node, grandparent)
    @parents.set(parent, node)
    (@strengths[node], @strengths[parent]) = (@strengths[parent], strength)
  } else {
    @parents.set(node, parent)
    @strengths[node] = strength
  }
}
