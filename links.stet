// The tree as a caller sees it, which is a list of links, and what the claims say about such a
// list.

import ./splits { separates }

// A link of the tree, with the strength between its ends. They needn't have an edge in the network.
pub data Link { a: Size, b: Size, strength: Int }

// Links of at least this strength lead from a to b, so any split between the two has one across.
pub spec fn are_joined(links: [Link], a: Int, b: Int, strength: Int) -> Bool {
  every side: List<Bool> {
    if separates(side, a, b) {
      any link in links {
        link.strength >= strength and separates(side, link.a, link.b)
      }
    }
  }
}

// This is the split that removing one link leaves, since no other link is across it.
pub spec fn is_split_at(links: [Link], at: Int, side: [Bool]) -> Bool {
  every other, link in links { separates(side, link.a, link.b) == (other == at) }
}

// Each link is between two different nodes of the network.
pub spec fn are_between(links: [Link], node_count: Int) -> Bool {
  every link in links {
    link.a < node_count and link.b < node_count and link.a != link.b
  }
}
