// Adding a tree's links back, from the last to the first, joins two pieces each time.

import graph { UnionFind }
import ./links { Link, are_between }

// This is as many as a UnionFind holds.
pub const most_nodes = 1 << 32

// The positions of the link that first joins each node to another, and of the one that next adds to
// each link's piece.
pub data Joins { of_node: List<Size?>, of_link: List<Size?> }

pub fn of_links(node_count: Size, weakest_first: [Link]) -> Joins {
  proved require are_between(weakest_first, node_count) and node_count <= most_nodes
  claim never panics
  claim result.of_node.size == node_count and result.of_link.size == weakest_first.size
  claim are_joins(weakest_first, 0, result.of_node, result.of_link)

  var of_node = List<Size?>.filled(node_count, none)
  var of_link = List<Size?>.filled(weakest_first.size, none)
  var pieces = UnionFind.new(), latest_link = List<Size?>.filled(node_count, none)
  for at, link in reverse weakest_first {
    invariant every node: Size {
      pieces.smallest_in_set(node) == piece(weakest_first, at, node)
    }

    invariant are_joins(weakest_first, at, of_node, of_link)

    // Each piece has just one link or one node that's still waiting for its next join.
    invariant every node, join in of_node {
      match latest_link[piece(weakest_first, at, node)] {
        some(latest) => join is not none
          and at <= latest < of_link.size
          and of_link[latest] is none
          and piece(weakest_first, at, weakest_first[latest].a) == piece(weakest_first, at, node)
        none => join is none and piece(weakest_first, at, node) == node
      }
    }

    invariant every open in at..of_link.size {
      of_link[open] is not none
        or latest_link[piece(weakest_first, at, weakest_first[open].a)] is some(latest)
          and latest == open
    }

    for end in [link.a, link.b] {
      if latest_link[pieces.find(end)] is some(inner) {
        of_link[inner] = at
      } else {
        of_node[end] = at
      }
    }

    _ = pieces.union(link.a, link.b)
    latest_link[pieces.find(link.a)] = at
  }

  Joins { of_node, of_link }
}

// The lowest node of a node's piece, once the links from one position on have been added.
pub spec fn piece(links: [Link], from: Int, node: Int) -> Int {
  claim result <= node and (node < 0 or result >= 0)
  decreases max(links.size - from, 0)

  if not 0 <= from < links.size { return node }
  own = piece(links, from + 1, node)
  (left, right) = (piece(links, from + 1, links[from].a), piece(links, from + 1, links[from].b))
  if own == left or own == right { min(left, right) } else { own }
}

// Whether a node is in the piece that adding a link makes.
pub spec fn is_in(links: [Link], at: Int, node: Int) -> Bool {
  0 <= at < links.size and piece(links, at, node) == piece(links, at, links[at].a)
}

// Of the links in from..to, `join` is the last whose piece has the node, or none if there isn't
// one.
pub spec fn is_next_join(links: [Link], from: Int, to: Int, node: Int, join: Size?) -> Bool {
  match join {
    some(at) => from <= at < to
      and is_in(links, at, node)
      and every other in at + 1..to { not is_in(links, other, node) }
    none => every other in from..to { not is_in(links, other, node) }
  }
}

pub spec fn are_joins(links: [Link], from: Int, of_node: [Size?], of_link: [Size?]) -> Bool {
  of_link.size == links.size
    and (every node, join in of_node { is_next_join(links, from, links.size, node, join) })
    and every at, join in of_link { is_next_join(links, from, at, links[at].a, join) }
}
