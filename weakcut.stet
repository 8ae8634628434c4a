// Condenses the weakest cuts between all pairs of a network's nodes into one Gomory-Hu tree.
//
// The strength between two nodes is the least capacity that has to fail for them to lose touch.

pub module

import ./groups
import ./gusfield
import ./hierarchy
import ./network { Network }
import ./tree { Tree }

pub type Edge = network.Edge
pub type Groups = groups.Groups
pub type Hierarchy = hierarchy.Hierarchy
pub type Link = hierarchy.Link
pub type NestedGroup = hierarchy.NestedGroup
pub type NetworkError = network.NetworkError

// Why a question about two nodes was refused. No cut separates a node from itself.
pub type PairError = unknown_node(Int) | same_node(Int)

PairError is Shown {
  fn text(self) -> Text {
    match self {
      :unknown_node(node) => "node {node} isn't in the network"
      :same_node(node) => "node {node} can't be separated from itself"
    }
  }
}

// A way to split the network in two.
pub data Cut {
  // The total capacity of the edges.
  strength: Int,
  // The edges between the two sides, as positions in the list that the tree was built from.
  edges: List<Size>,
  // For each node, which side it's on.
  side: List<Bool>,
}

pub type CutTree {
  network: Network,
  tree: Tree,
  // The strength of the link from each node to its parent.
  strengths: List<Int>,
}

// Builds the tree for a network whose nodes are 0..node_count. The network may be in pieces, and
// may have parallel edges and edges from a node to itself.
pub fn CutTree.new(node_count: Size, edges: [Edge]) -> CutTree fails NetworkError {
  checked = Network.new(node_count, edges)
  links = gusfield.find_links(checked)
  CutTree { network: checked, tree: Tree.new(links.parents), strengths: links.strengths }
}

pub fn CutTree.node_count(self) -> Size { @network.node_count() }

// The tree's links, which connect all the nodes. Pieces of the network are joined at strength 0.
pub fn CutTree.links(self) -> List<Link> { @linked_nodes().map(node => @link_above(node)) }

// The least capacity that has to fail for a and b to lose touch. It takes time in proportion to
// their path in the tree.
pub fn CutTree.strength(self, a: Int, b: Int) -> Int fails PairError {
  @strengths[@weakest_link(a, b)]
}

// A weakest cut between a and b, whose `side` is true for a. It takes time in proportion to the
// size of the network.
pub fn CutTree.cut(self, a: Int, b: Int) -> Cut fails PairError {
  var cut = @cut_above(@weakest_link(a, b))
  if not cut.side[a] { cut.side = cut.side.map(is_inside => not is_inside) }
  cut
}

// The weakest cut between any two nodes, or none if the network doesn't have two.
pub fn CutTree.weakest_cut(self) -> Cut? {
  @cut_above(try @linked_nodes().min_by(node => @strengths[node]))
}

// Divides the nodes so that two share a group exactly when their strength is at least the
// threshold. It takes time in proportion to the number of nodes.
pub fn CutTree.groups(self, threshold: Int) -> Groups { groups.by_leader(@leaders(threshold)) }

// Every group of two or more nodes that any threshold gives, and how they nest.
pub fn CutTree.hierarchy(self) -> Hierarchy { hierarchy.of_links(@node_count(), @links()) }

// For each node, the highest one that it can climb to by links that meet the threshold.
fn CutTree.leaders(self, threshold: Int) -> List<Size> {
  var leaders = List.filled_by(@node_count(), node => Size(node))
  for node in @tree.order {
    if @strengths[node] >= threshold { leaders[node] = leaders[@tree.parents[node]] }
  }

  leaders
}

// The node whose link to its parent is the weakest on the path from a to b.
fn CutTree.weakest_link(self, a: Int, b: Int) -> Size fails PairError {
  if not 0 <= a < @node_count() { fail :unknown_node(a) }
  if not 0 <= b < @node_count() { fail :unknown_node(b) }
  if a == b { fail :same_node(a) }
  @tree.path(a, b).min_by(node => @strengths[node]) else panic("two nodes have a link between them")
}

// Every node but the root.
fn CutTree.linked_nodes(self) -> List<Size> {
  @tree.order.filter(node => @tree.parents[node] != node)
}

fn CutTree.link_above(self, node: Size) -> Link {
  Link { a: node, b: @tree.parents[node], strength: @strengths[node] }
}

// The cut that a node's link to its parent stands for.
fn CutTree.cut_above(self, node: Size) -> Cut {
  side = @tree.subtree(node)
  Cut { strength: @strengths[node], edges: @network.edges_across(side), side }
}
