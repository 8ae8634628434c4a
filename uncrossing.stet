// Why a tree can hold every weakest cut, which is Gomory and Hu's lemma. None of this is compiled.
//
// A cut that the search finds may run through the branches that hang from a node of the tree. Each
// branch is a side of a weakest cut itself, so it can be moved to one side at no cost.

import ./network { Edge, Network }
import ./splits { capacity_across, holds, is_inside, separates, side_of, side_where }
import ./tree { is_cut_of, is_tree }

// Removing this link from the tree leaves a split that has no more than this capacity.
pub spec fn has_cut(edges: [Edge], parents: [Size], link: Int, strength: Int) -> Bool {
  any side: List<Bool> {
    is_cut_of(parents, link, side) and capacity_across(edges, side) <= strength
  }
}

// This is a weakest split between some two nodes.
pub spec fn is_weakest_for_a_pair(network: Network, side: [Bool]) -> Bool {
  any near in 0..network.degrees.size {
    any far in 0..network.degrees.size {
      is_inside(side, near)
        and not is_inside(side, far)
        and holds(network.edges, near, far, capacity_across(network.edges, side))
    }
  }
}

pub proof fn is_weakest_between(network: Network, side: [Bool], a: Int, b: Int) {
  require 0 <= a < network.node_count(), 0 <= b < network.node_count(), separates(side, a, b)
  require holds(network.edges, a, b, capacity_across(network.edges, side))
  claim is_weakest_for_a_pair(network, side)
}

// No split has less capacity than this if it separates a from b and from all that's not inside.
pub spec fn holds_alone(network: Network, inside: [Bool], a: Int, b: Int, strength: Int) -> Bool {
  every side: List<Bool> {
    if separates(side, a, b) and every node in 0..network.degrees.size {
      is_inside(inside, node) or separates(side, a, node)
    } {
      capacity_across(network.edges, side) >= strength
    }
  }
}

// For two nodes inside a weakest cut, all that's outside it can be moved to one side at no cost.
pub proof fn holds_within(network: Network, inside: [Bool], a: Int, b: Int, strength: Int) {
  require 0 <= a < network.node_count(), 0 <= b < network.node_count()
  require is_inside(inside, a), is_inside(inside, b), is_weakest_for_a_pair(network, inside)
  require holds_alone(network, inside, a, b, strength), holds_alone(network, inside, b, a, strength)
  claim holds(network.edges, a, b, strength)

  prove every near in 0..network.node_count() {
    every far in 0..network.node_count() {
      every side: List<Bool> {
        if is_inside(inside, near)
            and not is_inside(inside, far)
            and holds(network.edges, near, far, capacity_across(network.edges, inside))
            and separates(side, a, b) {
          capacity_across(network.edges, side) >= strength
        }
      }
    }
  } by {
    // What's outside ends up wherever `far` is, which is away from a or away from b.
    moving_is_free(network, side, inside, near, far)
  }
}

// Each link that has others below it stands for a weakest cut between its ends.
pub spec fn has_weakest_branches(edges: [Edge], parents: [Size], strengths: [Int]) -> Bool {
  strengths.size == parents.size and every link, parent in parents {
    holds(edges, link, parent, strengths[link])
      and (link == parent
        or (every other in parents { other != link })
        or has_cut(edges, parents, link, strengths[link]))
  }
}

// This split agrees with the given one on the hub's links, and has no other link across it.
pub spec fn is_uncrossed(parents: [Size], hub: Int, given: [Bool], side: [Bool]) -> Bool {
  every link, parent in parents {
    if link == hub or parent == hub {
      is_inside(side, link) == is_inside(given, link)
        and is_inside(side, parent) == is_inside(given, parent)
    } else {
      not separates(side, link, parent)
    }
  }
}

// Any split can be uncrossed around any node, and has no more capacity afterward.
pub proof fn uncross(
  network: Network,
  parents: [Size],
  strengths: [Int],
  root: Int,
  hub: Size,
  given: List<Bool>,
) {
  require parents.size == network.node_count(), is_tree(parents, root), parents.has(hub)
  require has_weakest_branches(network.edges, parents, strengths)
  require parents.size <= Size.max_items(), given.size <= Size.max_items()
  claim any side: List<Bool> {
    is_uncrossed(parents, hub, given, side)
      and capacity_across(network.edges, side) <= capacity_across(network.edges, given)
  }

  uncross_from(
    network,
    parents,
    strengths,
    root,
    hub,
    given,
    0,
    side_of([], network.node_count()),
    given,
  )
}

// `settled` has the branches that hang by those of the hub's links that come before `next`, and
// `side` doesn't run through them.
spec fn is_uncrossed_before(
  parents: [Size],
  hub: Int,
  given: [Bool],
  next: Int,
  settled: [Bool],
  side: [Bool],
) -> Bool {
  every link, parent in parents {
    if link == hub or parent == hub {
      is_inside(side, link) == is_inside(given, link)
        and is_inside(side, parent) == is_inside(given, parent)
        and (link >= next
          or ((link == hub or is_inside(settled, link))
            and (parent == hub or is_inside(settled, parent))))
    } else {
      not separates(settled, link, parent)
        and not (is_inside(settled, link) and separates(side, link, parent))
    }
  }
}

proof fn uncross_from(
  network: Network,
  parents: [Size],
  strengths: [Int],
  root: Int,
  hub: Size,
  given: List<Bool>,
  next: Int,
  settled: [Bool],
  side: List<Bool>,
) {
  require parents.size == network.node_count(), is_tree(parents, root), parents.has(hub)
  require has_weakest_branches(network.edges, parents, strengths)
  require parents.size <= Size.max_items(), side.size <= Size.max_items()
  require 0 <= next <= parents.size, is_uncrossed_before(parents, hub, given, next, settled, side)
  require capacity_across(network.edges, side) <= capacity_across(network.edges, given)
  claim any even: List<Bool> {
    is_uncrossed(parents, hub, given, even)
      and capacity_across(network.edges, even) <= capacity_across(network.edges, given)
  }

  decreases parents.size - next

  count = network.node_count()
  if next == parents.size {
    // Every node but the hub is in one of its branches.
    reached = side_where(count, node => node == hub or is_inside(settled, node))
    prove every node in 0..count { not separates(reached, node, root) }
    return
  }

  if (next == hub) == (parents[next] == hub) {
    uncross_from(network, parents, strengths, root, hub, given, next + 1, settled, side)
  } else if every parent in parents { parent != next } {
    // No split runs through a branch of one node.
    with_leaf = side_where(count, node => node == next or is_inside(settled, node))
    uncross_from(network, parents, strengths, root, hub, given, next + 1, with_leaf, side)
  } else {
    far = if next == hub { Int(parents[next]) } else { next }
    prove every cut: List<Bool> {
      if is_cut_of(parents, next, cut) and capacity_across(network.edges, cut) <= strengths[next] {
        any even: List<Bool> {
          is_uncrossed(parents, hub, given, even)
            and capacity_across(network.edges, even) <= capacity_across(network.edges, given)
        }
      }
    } by {
      moving_is_free(network, side, cut, hub, far)
      with_branch =
        side_where(count, node => not separates(cut, node, far) or is_inside(settled, node))
      uncross_from(
        network,
        parents,
        strengths,
        root,
        hub,
        given,
        next + 1,
        with_branch,
        moved(count, side, cut, far),
      )
    }
  }
}

// The split with all of `far`'s side of the cut moved to where `far` is.
spec fn moved(node_count: Size, side: [Bool], cut: [Bool], far: Int) -> [Bool] {
  side_where(
    node_count,
    node => is_inside(side, if separates(cut, node, far) { node } else { far }),
  )
}

// The nodes that are with `far` in both splits are a cut between `near` and `far`, so they have at
// least the weakest one's capacity. No edge is across those two new splits more than the old two.
proof fn moving_is_free(network: Network, side: [Bool], cut: [Bool], near: Int, far: Int) {
  require 0 <= near < network.node_count(), 0 <= far < network.node_count()
  require separates(cut, near, far),
    holds(network.edges, near, far, capacity_across(network.edges, cut))
  claim capacity_across(network.edges, moved(network.node_count(), side, cut, far))
    <= capacity_across(network.edges, side)

  core = side_where(
    network.node_count(),
    node => not separates(cut, node, far) and not separates(side, node, far),
  )

  // So the core has at least the cut's capacity, which leaves no more than the side's for the rest.
  prove separates(core, near, far)
  adds_up(network.edges, moved(network.node_count(), side, cut, far), core, side, cut)
}

proof fn adds_up(edges: [Edge], a: [Bool], b: [Bool], c: [Bool], d: [Bool]) {
  require every edge in edges {
    edge.capacity >= 0
      and Int(separates(a, edge.a, edge.b)) + Int(separates(b, edge.a, edge.b))
        <= Int(separates(c, edge.a, edge.b)) + Int(separates(d, edge.a, edge.b))
  }

  claim capacity_across(edges, a) + capacity_across(edges, b)
    <= capacity_across(edges, c) + capacity_across(edges, d)

  if edges.size > 0 { adds_up(edges[..edges.size - 1], a, b, c, d) }
}
