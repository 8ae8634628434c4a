// Small networks to test with, and slow answers about them that follow the words of the spec.

import random
import ./network { Edge }

pub data Sample { node_count: Size, edges: List<Edge> }

pub fn edges_of(triples: [(Int, Int, Int)]) -> List<Edge> {
  triples.map(((a, b, capacity)) => Edge { a, b, capacity })
}

// A network of 2 to `most_nodes` nodes. Some are sparse or in pieces and some are dense, and they
// have ties, loops, parallel edges and edges with no capacity.
pub fn sample(seed: Int, most_nodes: Int) -> Sample {
  var rng = random.new(seed), edges = List<Edge>()
  node_count = rng.between(2, most_nodes)
  most_capacity = [1, 2, 5, 100, 1 << 50][rng.below(5)]
  for _ in 0..rng.below(node_count * rng.between(2, 4)) {
    (a, b) = (rng.below(node_count), rng.below(node_count))
    edges.push(Edge { a, b, capacity: rng.between(0, most_capacity) })
  }

  Sample { node_count, edges }
}

// The capacity of the edges that have just one end on a side.
pub fn Sample.capacity_leaving(self, is_inside: fn(Int) -> Bool) -> Int {
  @edges.sum(edge => if is_inside(edge.a) != is_inside(edge.b) { edge.capacity } else { 0 })
}

// Tries every way to split the nodes with a on one side and b on the other.
pub fn Sample.strength(self, a: Int, b: Int) -> Int {
  var least = Int.max_value()
  for side in 0..1 << @node_count {
    if has_bit(side, a) and not has_bit(side, b) {
      least = min(least, @capacity_leaving(node => has_bit(side, node)))
    }
  }

  least
}

fn has_bit(bits: Int, at: Int) -> Bool { (bits >> at) & 1 == 1 }

// The same number for a network of any size, as the most that can flow from a to b. It sends flow
// along one shortest path at a time, and counts in i128s so that nothing comes near a limit.
pub fn Sample.max_flow(self, a: Int, b: Int) -> i128 {
  // Edge n has the arcs 2n and 2n + 1, which are each other's reverse.
  heads = @edges.flat_map(edge => [edge.b, edge.a])
  var room = @edges.flat_map(edge => [i128(edge.capacity), i128(edge.capacity)])
  var arcs_from = List.filled(@node_count, List<Int>()), total: i128 = 0
  for arc in 0..heads.size { arcs_from[heads[arc ^ 1]].push(arc) }

  loop {
    var arc_into = List<Int?>.filled(@node_count, none), queue = Deque<Int>()
    queue.push_back(a)
    while arc_into[b] is none and queue.pop_front() is some(node) {
      for arc in arcs_from[node] {
        if room[arc] == 0 or heads[arc] == a or arc_into[heads[arc]] is not none { continue }
        arc_into[heads[arc]] = arc
        queue.push_back(heads[arc])
      }
    }

    var path = List<Int>(), node = b
    while arc_into[node] is some(arc) {
      path.push(arc)
      node = heads[arc ^ 1]
    }

    amount = path.map(arc => room[arc]).min() else return total
    for arc in path {
      (room[arc], room[arc ^ 1]) = (room[arc] - amount, room[arc ^ 1] + amount)
    }

    total += amount
  }
}

// For each pair, its strength and the nodes that hold together with it at that strength. They're
// sorted, with no repeats.
pub fn Sample.nested_groups(self) -> List<(i128, List<Size>)> {
  nodes = List.filled_by(@node_count, node => Size(node))
  var groups = Set<(i128, List<Size>)>()
  for a in nodes {
    strengths = nodes.map(b => @max_flow(a, b))
    for b in a + 1..@node_count {
      groups.add((strengths[b], nodes.filter(node => node == a or strengths[node] >= strengths[b])))
    }
  }

  groups.keys().sorted()
}

// Every two different nodes, in both orders.
pub fn Sample.pairs(self) -> List<(Int, Int)> {
  var pairs = List<(Int, Int)>()
  for a in 0..@node_count {
    for b in 0..@node_count {
      if a != b { pairs.push((a, b)) }
    }
  }

  pairs
}

// The positions of the edges that have one end on each side.
pub fn Sample.edges_across(self, side: [Bool]) -> List<Size> {
  List.filled_by(@edges.size, at => Size(at)).filter(at => side[@edges[at].a] != side[@edges[at].b])
}

// Flags the nodes that can still be reached from one, once some edges have been removed.
pub fn Sample.reached_without(self, removed: [Size], start: Int) -> List<Bool> {
  var is_reached = List.filled_by(@node_count, node => node == start)
  for _ in 0..@node_count {
    for at, edge in @edges {
      if (is_reached[edge.a] or is_reached[edge.b]) and not removed.has(at) {
        (is_reached[edge.a], is_reached[edge.b]) = (true, true)
      }
    }
  }

  is_reached
}
