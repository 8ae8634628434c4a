// The network that a caller gave, once its numbers have been checked.

import ./splits { are_across, capacity_across, capacity_of, side_of }

// An undirected edge between two nodes, which are numbered from 0.
pub data Edge { a: Int, b: Int, capacity: Int }

// Why a network was refused. An edge is named by its position in the list that was given.
pub type NetworkError = unknown_node(Size) | negative_capacity(Size) | too_much_capacity(Size)

NetworkError is Shown {
  fn text(self) -> Text {
    match self {
      :unknown_node(edge) => "edge {edge} ends at a node that isn't in the network"
      :negative_capacity(edge) => "edge {edge} has a negative capacity"
      :too_much_capacity(node) => "the capacities at node {node} add up to more than an Int holds"
    }
  }
}

pub type Network {
  pub readonly edges: List<Edge>,
  // The capacity that would have to fail to cut each node off from all the others.
  pub readonly degrees: List<Int>,
}
  claim every edge in @edges { is_valid(edge, @degrees.size) }
  claim every node, total in @degrees { total == degree(@edges, node) and total >= 0 }

// No strength is above a node's degree, so if the degrees fit in an Int, every answer does.
pub fn Network.new(node_count: Size, edges: [Edge]) -> Network fails NetworkError {
  claim succeeds == is_acceptable(node_count, edges)
  claim if succeeds { result.edges == edges and result.node_count() == node_count }
  claim if fails NetworkError(reason) { reason.is_true_of(node_count, edges) }
  claim never panics

  var degrees = List.filled(node_count, 0)
  for at, edge in edges {
    invariant every node, total in degrees { total == degree(edges[..at], node) }

    if not (0 <= edge.a < node_count and 0 <= edge.b < node_count) { fail :unknown_node(at) }
    if edge.capacity < 0 { fail :negative_capacity(at) }
    if edge.a == edge.b { continue }
    prove if every other in edges { other.capacity >= 0 } {
      degree(edges[..at + 1], edge.a) <= degree(edges, edge.a)
        and degree(edges[..at + 1], edge.b) <= degree(edges, edge.b)
    }

    for node in [edge.a, edge.b] {
      degrees[node] = degrees[node].checked_add(edge.capacity) else fail :too_much_capacity(node)
    }
  }

  Network { edges: copy edges, degrees }
}

pub fn Network.node_count(self) -> Size { @degrees.size }

// The positions of the edges that have one end on each side, in ascending order.
pub fn Network.edges_across(self, side: [Bool]) -> List<Size> {
  require side.size == @node_count()
  claim are_across(@edges, side, result)
  claim capacity_of(@edges, result) == capacity_across(@edges, side)

  var across = List<Size>()
  for at, edge in @edges {
    if side[edge.a] != side[edge.b] { across.push(at) }
  }

  across
}

pub spec fn is_acceptable(node_count: Int, edges: [Edge]) -> Bool {
  (every edge in edges { is_valid(edge, node_count) })
    and every node in 0..node_count { degree(edges, node) <= Int.max_value() }
}

// A refusal names an edge or a node that really has that fault.
pub spec fn NetworkError.is_true_of(self, node_count: Int, edges: [Edge]) -> Bool {
  match self {
    :unknown_node(at) =>
      edges.get(at) is some(edge) and not (0 <= edge.a < node_count and 0 <= edge.b < node_count)
    :negative_capacity(at) => edges.get(at) is some(edge) and edge.capacity < 0
    :too_much_capacity(node) => node < node_count
      and any at in 0..edges.size { degree(edges[..at + 1], node) > Int.max_value() }
  }
}

pub spec fn is_valid(edge: Edge, node_count: Int) -> Bool {
  0 <= edge.a < node_count and 0 <= edge.b < node_count and edge.capacity >= 0
}

pub spec fn degree(edges: [Edge], node: Int) -> Int {
  edges.sum(edge => if (edge.a == node) != (edge.b == node) { edge.capacity } else { 0 })
}

// A node's degree is the capacity of the split that has it alone.
pub proof fn is_degree(edges: [Edge], node_count: Size, node: Size) {
  require node < node_count
  claim capacity_across(edges, side_of([node], node_count)) == degree(edges, node)
}
