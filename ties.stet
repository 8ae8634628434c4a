// Which nodes are known to be tied, so that no cut below a threshold separates them. Two nodes are
// tied if links that meet the threshold lead from one to the other, however many that takes.

import ./links { Link }
import ./network { Network }
import ./splits { holds }

// A node's way up to a more senior one, or a strength below 0 if it has none.
type Tie { senior: Size, strength: Int }

// The ties form a forest that joins the same nodes as the links do, at every threshold. Seniority
// is scattered over the nodes, which keeps the forest shallow however the links are arranged.
pub type Ties { pub readonly network: read Network, above: List<Tie> }
  claim @above.size == @network.node_count()
  claim every node, tie in @above {
    tie.senior < @above.size
      and if tie.strength >= 0 {
        rank(tie.senior) < rank(node) and holds(@network.edges, node, tie.senior, tie.strength)
      }
  }

// At first, each node is only tied to itself.
pub fn Ties.new(network: Network) -> Ties {
  claim identical(result.network, network)
  claim never panics

  Ties { network, above: List.filled(network.node_count(), Tie { senior: 0, strength: -1 }) }
}

// The most senior node that this one is tied to, so two nodes are tied just if they have the same.
// This has an answer for any numbers, since the search's claims ask it about any node.
pub fn Ties.leader(self, node: Size, threshold: Int) -> Size {
  claim holds(@network.edges, node, result, threshold) and rank(result) <= rank(node)
  claim if node < @above.size {
    result < @above.size and @above[result].strength < max(threshold, 0)
  }

  claim never panics
  claim terminates

  var leader = node
  while leader < @above.size and @above[leader].strength >= max(threshold, 0) {
    // Each tie on the way up meets the threshold, so the node holds to wherever it has got.
    invariant holds(@network.edges, node, leader, threshold) and rank(leader) <= rank(node)
    decreases rank(leader)

    leader = @above[leader].senior
  }

  leader
}

pub fn Ties.add(edit self, link: Link) {
  proved require is_true_of(link, @network)
  claim identical(@network, old @network)
  claim never panics
  claim terminates

  var next = link
  while next.strength >= 0 {
    invariant identical(@network, old @network) and next.a < @above.size and next.b < @above.size
    invariant next.strength < 0 or is_true_of(next, @network)
    decreases Int(rank(next.a)) + Int(rank(next.b))

    (a, b) = (@leader(next.a, next.strength), @leader(next.b, next.strength))
    if rank(a) == rank(b) { return }
    (senior, junior) = if rank(a) < rank(b) { (a, b) } else { (b, a) }

    // The junior's old tie is weaker than its new one, so the senior can take it over.
    weaker = replace(edit @above[junior], Tie { senior, strength: next.strength })
    if weaker.strength < 0 { return }
    next = Link { a: senior, b: weaker.senior, strength: weaker.strength }
  }
}

// A hash that's different for each node. The lowest is the most senior.
fn rank(node: Int) -> u64 { u64.wrap(node) *% 0x9e37_79b9_7f4a_7c15 }

// The link is between two of the network's nodes, and doesn't overstate their strength.
spec fn is_true_of(link: Link, network: Network) -> Bool {
  link.a < network.node_count()
    and link.b < network.node_count()
    and holds(network.edges, link.a, link.b, link.strength)
}
