// Laws about what the package's answers mean to a user. This file is only here for its proofs.

import ./hierarchy { has_member }
import ./links { is_split_at }
import ./network { is_acceptable }
import ./splits { are_connected, holds, is_cut_off, is_strength, separates, side_where }
import ./upgrades { are_acceptable, reaches, total_price }
import ./weakcut { CutTree, Edge, Offer }

// No route from a to b is left once the edges of their cut have been removed. Each step of a route
// is an edge's position, and the node that it leads to.
pub fn survives_cut(
  node_count: Size,
  edges: [Edge],
  a: Size,
  b: Size,
  route: [(Size, Int)],
) -> Bool {
  require a < node_count, b < node_count, a != b
  claim if is_acceptable(node_count, edges) { succeeds and not result }

  cut = CutTree.new(node_count, edges).cut(a, b)
  var node: Int = a
  for (at, next) in route {
    // The route can't get out of a's piece.
    invariant are_connected(edges, cut.edges, a, node)

    edge = edges.get(at) else return false
    leads_there = (edge.a, edge.b) == (node, next) or (edge.b, edge.a) == (node, next)
    if not leads_there or cut.edges.has(at) { return false }
    node = next
  }

  node == b
}

// Nobody is sent to inspect a planned site's only edge for the sake of two other nodes.
pub fn lists_planned_site(
  node_count: Size,
  edges: [Edge],
  a: Size,
  b: Size,
  site: Size,
  dark: Size,
) -> Bool {
  require a < node_count, b < node_count, site < node_count, a != b, site != a, site != b
  require dark < edges.size and edges[dark].capacity == 0
  require every at, edge in edges { (edge.a == site or edge.b == site) == (at == dark) }
  claim if is_acceptable(node_count, edges) { succeeds and not result }

  cut = CutTree.new(node_count, edges).cut(a, b)
  spec alone = side_where(node_count, node => node == site)
  prove if cut.edges.has(dark) { is_cut_off(edges, cut.edges, alone) }
  prove separates(alone, a, site) and separates(alone, b, site)
  cut.edges.has(dark)
}

// A caller who follows `links()` from a to b finds their strength as the smallest value on the way.
// A path is a list of positions in `links()`. This returns none if it doesn't lead from a to b, or
// uses a link twice.
pub fn smallest_along(node_count: Size, edges: [Edge], a: Size, b: Size, path: [Size]) -> Int? {
  require a < node_count, b < node_count, a != b
  claim if succeeds and result is some(smallest) { is_strength(edges, a, b, smallest) }

  listed = CutTree.new(node_count, edges).links()
  var node = a, smallest = Int.max_value()
  for done, at in path {
    invariant holds(edges, a, node, smallest)
    invariant done == 0 and node == a and smallest == Int.max_value()
      or any used in path[..done] { used < listed.size and listed[used].strength == smallest }
    invariant every used in 0..listed.size {
      every side: List<Bool> {
        if is_split_at(listed, used, side) { separates(side, a, node) == path[..done].has(used) }
      }
    }

    link = try listed.get(at)
    if path[..done].has(at) or (node != link.a and node != link.b) { return none }
    node = if node == link.a { link.b } else { link.a }
    smallest = min(smallest, link.strength)
  }

  if node == b { smallest } else { none }
}

// Of several cuts that tie, the same list of edges always gives the same one. A search that drew
// random numbers or read the clock would break this.
pub fn cuts_repeat(node_count: Size, edges: [Edge], a: Size, b: Size) -> Bool uses nothing {
  require a < node_count, b < node_count, a != b
  claim if is_acceptable(node_count, edges) { succeeds and result }

  first = CutTree.new(node_count, edges)
  second = CutTree.new(node_count, edges)
  first.cut(a, b) == second.cut(a, b) and first.weakest_cut() == second.weakest_cut()
}

// Two people who name a pair in different orders send their crews to the same links.
pub fn cuts_agree_either_way(cuts: CutTree, a: Int, b: Int) -> Bool {
  claim if cuts.is_pair(a, b) { succeeds and result }

  there = cuts.cut(a, b)
  back = cuts.cut(b, a)
  back.strength == there.strength
    and back.edges == there.edges
    and back.side == there.side.map(is_inside => not is_inside)
}

// The two answers that a user would compare always agree.
pub fn groups_follow_strengths(cuts: CutTree, a: Int, b: Int, threshold: Int) -> Bool {
  claim if cuts.is_pair(a, b) { succeeds and result }

  strength = cuts.strength(a, b)
  group_of = cuts.groups(threshold).group_of
  (group_of[a] == group_of[b]) == (strength >= threshold)
}

// Raising the threshold never brings two nodes together.
pub fn groups_nest(cuts: CutTree, a: Size, b: Size, low: Int, high: Int) -> Bool {
  require a < cuts.node_count(), b < cuts.node_count(), low <= high
  claim result

  coarse = cuts.groups(low).group_of
  fine = cuts.groups(high).group_of
  fine[a] != fine[b] or coarse[a] == coarse[b]
}

// Two nodes share a group at a threshold just if the hierarchy has them together in one that
// strong.
pub fn hierarchy_follows_groups(cuts: CutTree, a: Size, b: Size, threshold: Int) -> Bool {
  require a < cuts.node_count(), b < cuts.node_count(), a != b
  claim result

  group_of = cuts.groups(threshold).group_of
  nested = cuts.hierarchy()
  for at, group in nested.groups {
    invariant every done in 0..at {
      not (nested.groups[done].strength >= threshold
        and has_member(nested.groups, done, a)
        and has_member(nested.groups, done, b))
    }

    members = nested.members(at)
    if group.strength >= threshold and members.has(a) and members.has(b) {
      return group_of[a] == group_of[b]
    }
  }

  group_of[a] != group_of[b]
}

// Whoever buys a plan gets a network that has a tree, and the strength that they were promised.
pub fn plan_keeps_its_word(
  cuts: CutTree,
  a: Int,
  b: Int,
  offered: [Offer],
  amount: Int,
  is_budget: Bool,
) -> Bool {
  claim succeeds and result

  plan = (if is_budget {
    cuts.plan_for_budget(a, b, offered, amount)
  } else {
    cuts.plan_for_target(a, b, offered, amount)
  }) catch _ {
    return true
  }

  CutTree.new(cuts.node_count(), plan.edges).strength(a, b) == plan.strength
}

// Nobody is sold anything for a target that they've already met, even if it's free.
pub fn met_target_buys_nothing(
  node_count: Size,
  edges: [Edge],
  a: Size,
  b: Size,
  offered: [Offer],
  target: Int,
) -> Bool {
  require a < node_count, b < node_count, a != b
  claim if is_acceptable(node_count, edges)
      and are_acceptable(offered, node_count, edges)
      and holds(edges, a, b, target) {
    succeeds and result
  }

  spec nothing = offered.map(_ => 0)
  prove if are_acceptable(offered, node_count, edges) and holds(edges, a, b, target) {
    reaches(edges, offered, nothing, a, b, target)
      and total_price(offered, nothing) == 0
      and nothing.sum() == 0
  }

  plan = CutTree.new(node_count, edges).plan_for_target(a, b, offered, target)
  prove total_price(offered, plan.bought) >= 0
  plan.price == 0 and plan.bought.all(units => units == 0)
}

// Of several plans that tie, the same question always gets the same one.
pub fn plans_repeat(cuts: CutTree, a: Int, b: Int, offered: [Offer], amount: Int) -> Bool
    uses nothing {
  claim if succeeds { result }

  cuts.plan_for_target(a, b, offered, amount) == cuts.plan_for_target(a, b, offered, amount)
    and cuts.plan_for_budget(a, b, offered, amount) == cuts.plan_for_budget(a, b, offered, amount)
}
