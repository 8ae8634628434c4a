// Which nodes are known to be tied, so that no cut below a threshold separates them. Two nodes are
// tied if links that meet the threshold lead from one to the other, however many that takes.

import ./links { Link }
import ./network { Network }
import ./splits { holds }

// The threshold only falls, so the groups of tied nodes only merge.
pub type Ties {
  pub readonly network: read Network,
  pub readonly threshold: Int,
  // Each node's group is named by one of its members, and is listed under that leader.
  leaders: List<Size>,
  members: List<List<Size>>,
  // The links that are still to be merged, strongest first.
  waiting: Heap<Link>,
}
  claim @leaders.size == @network.node_count() and @members.size == @leaders.size
  claim every node, leader in @leaders {
    leader < @leaders.size and holds(@network.edges, node, leader, @threshold)
  }
  claim every leader, nodes in @members {
    every node in nodes {
      node < @leaders.size and holds(@network.edges, node, leader, @threshold)
    }
  }
  claim every link in @waiting.items() { is_true_of(link, @network) }

// At first, each node is only tied to itself.
pub fn Ties.new(network: Network) -> Ties {
  claim identical(result.network, network) and result.threshold == Int.max_value()
  claim never panics

  Ties {
    network,
    threshold: Int.max_value(),
    leaders: List.filled_by(network.node_count(), node => Size(node)),
    members: List.filled_by(network.node_count(), node => [Size(node)]),
    waiting: Heap(),
  }
}

// This has an answer for any numbers, since the search's claims ask it about any node. With
// `get` in place of the indexes, an importer's proof can't see that (slow/importer.sh).
pub fn Ties.are_tied(self, a: Size, b: Size) -> Bool {
  claim if result { holds(@network.edges, a, b, @threshold) }

  a < @leaders.size and b < @leaders.size and @leaders[a] == @leaders[b]
}

// The link ties its ends once `lower_to` has come down to its strength.
pub fn Ties.add(edit self, link: Link) {
  proved require is_true_of(link, @network)
  claim identical(@network, old @network) and @threshold == old @threshold
  claim never panics

  @waiting.push(link, is_stronger)
}

pub fn Ties.lower_to(edit self, threshold: Int) {
  require threshold <= @threshold
  claim identical(@network, old @network) and @threshold == threshold
  claim never panics
  claim terminates

  @threshold = threshold
  while @waiting.peek() is some(link) and link.strength >= threshold {
    decreases @waiting.size

    @merge(@leaders[link.a], @leaders[link.b])
    @waiting.pop(is_stronger)
  }
}

// Only the smaller group's members get a new leader, so no node gets more than log n of them.
fn Ties.merge(edit self, a: Size, b: Size) {
  proved require a < @leaders.size and b < @leaders.size and holds(@network.edges, a, b, @threshold)
  claim identical(@network, old @network) and @threshold == old @threshold
  claim identical(@waiting, old @waiting)
  claim never panics

  (smaller, larger) = if @members[a].size < @members[b].size { (a, b) } else { (b, a) }
  moved = replace(edit @members[smaller], [])
  for node in moved { @leaders[node] = larger }
  @members[larger].extend(moved)
}

fn is_stronger(a: Link, b: Link) -> Bool { a.strength > b.strength }

// The link is between two of the network's nodes, and doesn't overstate their strength.
spec fn is_true_of(link: Link, network: Network) -> Bool {
  link.a < network.node_count()
    and link.b < network.node_count()
    and holds(network.edges, link.a, link.b, link.strength)
}
