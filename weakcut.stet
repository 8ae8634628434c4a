// Condenses the weakest cuts between all pairs of a network's nodes into one Gomory-Hu tree.
//
// The strength between two nodes is the least capacity that has to fail for them to lose touch.
//
// This file has all the types and calls that a user needs. The claims on each call are proved, and
// terms.stet and splits.stet define the words that they use.

pub module

part lookups, terms, proofs/weakcut

import ./audit
import ./dark
import ./groups
import ./gusfield
import ./hierarchy { are_distinct, has_member }
import ./joins
import ./links { are_joined, is_split_at }
import ./network { Network }
import ./offers { Market }
import ./plans
import ./splits {
  are_connected, are_listed, are_needed, capacity_across, capacity_of, holds, is_strength,
  just_splits, separates, side_where,
}
import ./tree { Tree, is_cut_of, is_tree, is_whole, root_of }
import ./uncrossing { has_cut }
import ./upgrades { are_acceptable, can_afford, is_cheapest }

pub type Bottleneck = plans.Bottleneck
pub type Edge = network.Edge
pub type Groups = groups.Groups
pub type Hierarchy = hierarchy.Hierarchy
pub type Link = links.Link
pub type NestedGroup = hierarchy.NestedGroup
pub type NetworkError = network.NetworkError
pub type Offer = offers.Offer
pub type OfferError = offers.OfferError
pub type Plan = plans.Plan
pub type PlanError = plans.PlanError
pub type Work = offers.Work

// Why a question about two nodes was refused. No cut separates a node from itself.
pub type PairError = unknown_node(Int) | same_node(Int)

PairError is Shown {
  fn text(self) -> Text {
    match self {
      :unknown_node(node) => "node {node} isn't in the network"
      :same_node(node) => "node {node} can't be separated from itself"
    }
  }
}

// A way to split the network in two.
pub data Cut {
  // The total capacity of the edges.
  strength: Int,
  // The edges between the two sides, as ascending positions in the list that the tree was built
  // from. A dark edge, of capacity 0, is left out unless the cut needs it to separate the nodes.
  edges: List<Size>,
  // For each node, which side it's on.
  side: List<Bool>,
}

pub type CutTree {
  network: Network,
  tree: Tree,
  // The strength of the link from each node to its parent.
  strengths: List<Int>,
}
  claim @tree.parents.size == @network.node_count() and @strengths.size == @tree.parents.size
  // No split between a link's ends is below its strength, and the link's own split is just that.
  claim every node, parent in @tree.parents {
    holds(@network.edges, node, parent, @strengths[node])
  }
  claim every node, parent in @tree.parents {
    parent == node or capacity_across(@network.edges, @tree.side_below(node)) == @strengths[node]
  }

// Builds the tree for a network whose nodes are 0..node_count. The network may be in pieces, and
// may have parallel edges and edges from a node to itself.
pub fn CutTree.new(node_count: Size, edges: [Edge]) -> CutTree fails NetworkError {
  claim succeeds == network.is_acceptable(node_count, edges)
  claim if fails NetworkError(reason) { reason.is_true_of(node_count, edges) }
  claim if succeeds {
    result.network.edges == edges and result.node_count() == node_count
  }

  claim never panics
  claim terminates

  checked = Network.new(node_count, edges)
  found = gusfield.find_tree(checked)
  shape = Tree.new(found.parents.list())
  proof links_have_their_strengths(checked, shape, found.strengths)
  audit.check_strengths(checked, shape, found.strengths)
  CutTree { network: checked, tree: shape, strengths: found.strengths }
}

pub fn CutTree.node_count(self) -> Size { @network.node_count() }

// The tree's links, which connect all the nodes. Pieces of the network are joined at strength 0.
pub fn CutTree.links(self) -> List<Link> {
  claim never panics
  claim terminates
  claim result.size == max(@node_count() - 1, 0)
  claim every link in result {
    @is_pair(link.a, link.b) and is_strength(@network.edges, link.a, link.b, link.strength)
  }

  // Removing any link splits the nodes in two, and that's a weakest cut between its ends.
  claim every at, link in result {
    any side: List<Bool> {
      is_split_at(result, at, side) and capacity_across(@network.edges, side) == link.strength
    }
  }

  // Two nodes have a strength just if links of at least that strength lead from one to the other.
  claim every a in 0..@node_count() {
    every b in 0..@node_count() {
      every least: Int {
        are_joined(result, a, b, least) == holds(@network.edges, a, b, least)
      }
    }
  }

  listed = @linked_nodes().map(node => @link_above(node))
  proof links_give_every_strength(self, listed)
  listed
}

// The least capacity that has to fail for a and b to lose touch. It takes time in proportion to
// their path in the tree.
pub fn CutTree.strength(self, a: Int, b: Int) -> Int fails PairError {
  claim never panics
  claim terminates
  claim fails == not @is_pair(a, b)
  claim if fails PairError(reason) { reason.is_true_of(@node_count(), a, b) }
  claim if succeeds { is_strength(@network.edges, a, b, result) }
  claim if succeeds { @is_least_on_path(a, b, result) }

  @strengths[@weakest_link(a, b)]
}

// A weakest cut between a and b, whose `side` is true for a. It's the same cut as between b and a,
// and lists a dark edge only if putting that back would reconnect them. It takes time in proportion
// to the size of the network.
pub fn CutTree.cut(self, a: Int, b: Int) -> Cut fails PairError {
  claim never panics
  claim terminates
  claim fails == not @is_pair(a, b)
  claim if fails PairError(reason) { reason.is_true_of(@node_count(), a, b) }
  claim if succeeds { @is_cut(result) and result.side[a] and not result.side[b] }
  claim if succeeds { is_strength(@network.edges, a, b, result.strength) }
  claim if succeeds {
    not are_connected(@network.edges, result.edges, a, b)
      and are_needed(@network.edges, result.edges, a, b)
  }

  link = @weakest_link(a, b)
  var side = @tree.subtree(link)

  // Starting from the same end gives a split the same list, whichever way round it's asked for.
  (below, above) = if side[a] { (a, b) } else { (b, a) }
  edges = dark.edges_between(@network, side, below, above)
  if not side[a] { side = side.map(is_inside => not is_inside) }
  Cut { strength: @strengths[link], edges, side }
}

// The weakest cut between any two nodes, or none if the network doesn't have two. It lists a dark
// edge only if putting that back would leave the network in one piece.
pub fn CutTree.weakest_cut(self) -> Cut? {
  claim never panics
  claim terminates
  claim (result is none) == (@node_count() < 2)
  claim if result is some(cut) { @is_cut(cut) and cut.side.has(true) and cut.side.has(false) }
  claim if result is some(cut) { just_splits(@network.edges, cut.edges, cut.side) }
  claim if result is some(cut) {
    every a in 0..@node_count() {
      every b in 0..@node_count() { holds(@network.edges, a, b, cut.strength) }
    }
  }

  link = try @linked_nodes().min_by(node => @strengths[node])
  proof all_pairs_hold(self, @strengths[link])
  side = @tree.subtree(link)
  Cut { strength: @strengths[link], edges: dark.edges_splitting(@network, side), side }
}

// Divides the nodes so that two share a group exactly when their strength is at least the
// threshold. It takes time in proportion to the number of nodes.
pub fn CutTree.groups(self, threshold: Int) -> Groups {
  claim never panics
  claim terminates
  claim result.group_of.size == @node_count()
    and groups.lists_members(result.group_of, result.members)
  claim groups.are_in_order(result.members)
  claim every a, group in result.group_of {
    every b, other in result.group_of { (group == other) == holds(@network.edges, a, b, threshold) }
  }

  groups.by_leader(@leaders(threshold))
}

// Every group of two or more nodes that any threshold gives, and how they nest.
pub fn CutTree.hierarchy(self) -> Hierarchy {
  require @node_count() <= joins.most_nodes
  claim never panics
  claim terminates
  claim @are_groups(result.groups)
    and @has_every_group(result.groups)
    and are_distinct(result.groups)
  claim every at, group in result.groups { (group.parent is none) == (at == 0) }

  listed = @links()
  spec given = listed
  nested = hierarchy.of_links(@node_count(), listed)
  proof links_give_the_groups(self, given, nested.groups)
  proof only_the_first_is_a_top(self, nested.groups)
  nested
}

// The cheapest purchase that gives a and b at least the target as their strength. Of those that are
// as cheap, it has the fewest units in all.
pub fn CutTree.plan_for_target(self, a: Int, b: Int, offered: [Offer], target: Int) -> Plan
    fails PairError | OfferError | PlanError {
  claim (fails PairError) == not @is_pair(a, b)
  claim if fails PairError(reason) { reason.is_true_of(@node_count(), a, b) }
  claim (fails OfferError)
    == (@is_pair(a, b) and not are_acceptable(offered, @node_count(), @network.edges))
  claim if fails OfferError(reason) { reason.is_true_of(offered, @node_count(), @network.edges) }
  claim if fails PlanError(reason) {
    reason.is_true_of(@node_count(), @network.edges, offered, a, b, target)
  }

  claim if succeeds {
    result.is_sound(@node_count(), @network.edges, offered, a, b)
      and result.strength >= target
      and is_cheapest(@network.edges, offered, result.bought, a, b, target)
  }

  @check_pair(a, b)
  plans.for_target(Market.new(@network, offered), a, b, target)
}

// The plan for the highest strength between a and b that the budget can buy. Money may be left
// over.
pub fn CutTree.plan_for_budget(self, a: Int, b: Int, offered: [Offer], budget: Int) -> Plan
    fails PairError | OfferError | PlanError {
  claim (fails PairError) == not @is_pair(a, b)
  claim if fails PairError(reason) { reason.is_true_of(@node_count(), a, b) }
  claim (fails OfferError)
    == (@is_pair(a, b) and not are_acceptable(offered, @node_count(), @network.edges))
  claim if fails OfferError(reason) { reason.is_true_of(offered, @node_count(), @network.edges) }
  claim if fails PlanError(reason) { reason is :negative_budget and budget < 0 }
  claim if succeeds {
    result.is_sound(@node_count(), @network.edges, offered, a, b)
      and 0 <= result.price <= budget
      and not can_afford(@network.edges, offered, a, b, result.strength + 1, budget)
  }

  current = @strength(a, b)
  plans.for_budget(Market.new(@network, offered), a, b, current, budget)
}
