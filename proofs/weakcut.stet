part of weakcut

// What the search claims of its links is enough for each to have just the capacity of its own cut.
proof fn links_have_their_strengths(checked: Network, shape: Tree, strengths: [Int]) {
  require shape.parents.size == checked.node_count(), strengths.size == shape.parents.size
  require shape.parents.is_empty() or is_tree(shape.parents, root_of(shape.parents))
  require every link, parent in shape.parents {
    holds(checked.edges, link, parent, strengths[link])
      and if link == parent {
        strengths[link] == 0
      } else {
        has_cut(checked.edges, shape.parents, link, strengths[link])
      }
  }

  claim every link, strength in strengths {
    capacity_across(checked.edges, shape.side_below(link)) == strength
  } by {
    has_its_strength(checked, shape, link, strength)
  }
}

// Removing a link leaves only one split, so that's the cut that the link was found with.
proof fn has_its_strength(checked: Network, shape: Tree, link: Size, strength: Int) {
  require shape.parents.size == checked.node_count(), link < shape.parents.size
  require is_tree(shape.parents, root_of(shape.parents))
  require holds(checked.edges, link, shape.parents[link], strength)
  require if shape.parents[link] == link {
    strength == 0
  } else {
    has_cut(checked.edges, shape.parents, link, strength)
  }

  claim capacity_across(checked.edges, shape.side_below(link)) == strength

  below = shape.side_below(link)
  if shape.parents[link] == link {
    prove is_whole(shape.parents, below)
    return
  }

  prove is_cut_of(shape.parents, link, below)
  prove every cut: List<Bool> {
    if is_cut_of(shape.parents, link, cut) {
      capacity_across(checked.edges, cut) == capacity_across(checked.edges, below)
    }
  } by {
    differences = side_where(
      checked.node_count(),
      node => separates(cut, node, link) != separates(below, node, link),
    )
    prove is_whole(shape.parents, differences)
    prove every node in 0..checked.node_count() { not separates(differences, node, link) }
    prove every edge in checked.edges {
      separates(cut, edge.a, edge.b) == separates(below, edge.a, edge.b)
    }
  }
}

// The list has the link above each node but the root, in the tree's order.
spec fn CutTree.are_links(self, listed: [Link]) -> Bool {
  listed.size == max(@tree.order.size - 1, 0) and every at, link in listed {
    link.a == @tree.order[at + 1]
      and link.b == @tree.parents[link.a]
      and link.strength == @strengths[link.a]
  }
}

proof fn links_give_every_strength(cuts: CutTree, listed: [Link]) {
  require cuts.are_links(listed)
  claim every at, link in listed { is_split_at(listed, at, cuts.tree.side_below(link.a)) }
  claim every a in 0..cuts.node_count() {
    every b in 0..cuts.node_count() {
      every least: Int {
        are_joined(listed, a, b, least) == holds(cuts.network.edges, a, b, least)
      }
    }
  } by {
    joined_if_holds(cuts, listed, a, b, least)

    // The other way, any split between the two has a link across it, which is never overstated.
    holds_if_joined(cuts, listed, a, b, least)
  }
}

// Every link on the path between two nodes is a cut between them, so it has their strength or more.
proof fn joined_if_holds(cuts: CutTree, listed: [Link], a: Int, b: Int, least: Int) {
  require cuts.are_links(listed), 0 <= a < cuts.node_count(), 0 <= b < cuts.node_count()
  claim if holds(cuts.network.edges, a, b, least) { are_joined(listed, a, b, least) }
  decreases cuts.tree.ranks[a] + cuts.tree.ranks[b]

  if a == b or not holds(cuts.network.edges, a, b, least) { return }
  (later, earlier) = if cuts.tree.ranks[a] > cuts.tree.ranks[b] { (a, b) } else { (b, a) }
  prove separates(cuts.tree.side_below(later), a, b)
  joined_if_holds(cuts, listed, cuts.tree.parents[later], earlier, least)
}

proof fn holds_if_joined(cuts: CutTree, listed: [Link], a: Int, b: Int, least: Int) {
  require cuts.are_links(listed)
  claim if are_joined(listed, a, b, least) { holds(cuts.network.edges, a, b, least) }
}

// If every link has at least some strength, then so has every pair, by way of the root.
proof fn all_pairs_hold(cuts: CutTree, least: Int) {
  require every link, parent in cuts.tree.parents {
    parent == link or cuts.strengths[link] >= least
  }

  claim every a in 0..cuts.node_count() {
    every b in 0..cuts.node_count() { holds(cuts.network.edges, a, b, least) }
  } by {
    holds_to_root(cuts, a, least)
    holds_to_root(cuts, b, least)
  }
}

// If every link has at least some strength, then so has every node with the root.
proof fn holds_to_root(cuts: CutTree, node: Int, least: Int) {
  require 0 <= node < cuts.tree.parents.size
  require every link, parent in cuts.tree.parents {
    parent == link or cuts.strengths[link] >= least
  }

  claim holds(cuts.network.edges, node, cuts.tree.order[0], least)
  decreases cuts.tree.ranks[node]

  if cuts.tree.ranks[node] > 0 { holds_to_root(cuts, cuts.tree.parents[node], least) }
}

// Whether a node has no link above it that meets the threshold.
spec fn CutTree.is_leader(self, node: Int, threshold: Int) -> Bool {
  0 <= node < @tree.parents.size and (@tree.parents[node] == node or @strengths[node] < threshold)
}

// The weak link above the later of two leaders cuts it off from the earlier one.
proof fn leaders_are_apart(cuts: CutTree, a: Int, b: Int, threshold: Int) {
  require cuts.is_leader(a, threshold), cuts.is_leader(b, threshold)
  claim a == b or not holds(cuts.network.edges, a, b, threshold)
}

proof fn links_give_the_groups(cuts: CutTree, listed: [Link], nested: [NestedGroup]) {
  require cuts.are_links(listed), hierarchy.are_groups_of(nested, listed, cuts.node_count())
  claim cuts.are_groups(nested) and cuts.has_every_group(nested)

  prove every group in nested {
    every a in 0..cuts.node_count() {
      every b in 0..cuts.node_count() {
        are_joined(listed, a, b, group.strength) == holds(cuts.network.edges, a, b, group.strength)
      }
    }
  } by {
    joined_if_holds(cuts, listed, a, b, group.strength)
    holds_if_joined(cuts, listed, a, b, group.strength)
  }

  prove every link in listed {
    is_strength(cuts.network.edges, link.a, link.b, link.strength)
  } by {
    prove separates(cuts.tree.side_below(link.a), link.a, link.b)
  }

  prove every at, group in nested {
    every link in listed {
      if link.strength == group.strength and has_member(nested, at, link.a) {
        cuts.is_last_shared(nested, at, link.a, link.b)
      }
    }
  }

  prove every a in 0..cuts.node_count() {
    every b in 0..cuts.node_count() {
      a == b or any at in 0..nested.size { cuts.is_last_shared(nested, at, a, b) }
    }
  } by {
    if a != b {
      weakest = weakest_between(cuts, a, b)
      link = listed[cuts.tree.ranks[weakest] - 1]
      prove link.a == weakest
      prove every at, group in nested {
        if link.strength == group.strength and has_member(nested, at, link.a) {
          cuts.is_last_shared(nested, at, a, b)
        }
      }
    }
  }
}

// The weakest link on the path between two nodes, which has at least that strength with both.
spec fn weakest_between(cuts: CutTree, a: Int, b: Int) -> Int {
  require cuts.is_pair(a, b)
  claim 0 <= result < cuts.node_count()
    and cuts.tree.ranks[result] > 0
    and cuts.tree.parts(result, a, b)
  claim holds(cuts.network.edges, a, result, cuts.strengths[result])
    and holds(cuts.network.edges, b, result, cuts.strengths[result])
  decreases cuts.tree.ranks[a] + cuts.tree.ranks[b]

  (later, earlier) = if cuts.tree.ranks[a] > cuts.tree.ranks[b] { (a, b) } else { (b, a) }
  if cuts.tree.parents[later] == earlier { return later }
  rest = weakest_between(cuts, cuts.tree.parents[later], earlier)
  if cuts.strengths[later] <= cuts.strengths[rest] { later } else { rest }
}

proof fn only_the_first_is_a_top(cuts: CutTree, nested: [NestedGroup]) {
  require hierarchy.are_nested(nested), hierarchy.has_each_node_once(nested)
  require cuts.are_groups(nested), cuts.has_every_group(nested)
  claim every at, group in nested { (group.parent is none) == (at == 0) } by {
    has_one_top(cuts, nested, at)
  }
}

// A member of a group with no parent shares some group with a member of the first.
proof fn has_one_top(cuts: CutTree, nested: [NestedGroup], top: Int) {
  require hierarchy.are_nested(nested), hierarchy.has_each_node_once(nested)
  require cuts.are_groups(nested), cuts.has_every_group(nested), 0 <= top < nested.size
  claim (nested[top].parent is none) == (top == 0)

  prove nested[0].parent is none

  if nested[top].parent is none {
    prove every at in 0..nested.size {
      every node in 0..cuts.node_count() {
        if has_member(nested, at, node) {
          has_member(nested, top, node) == hierarchy.is_within(nested, at, top)
        }
      }
    } by {
      hierarchy.member_is_under_top(nested, at, node, top)
    }

    prove any a in 0..cuts.node_count() { has_member(nested, top, a) }
    prove any b in 0..cuts.node_count() { has_member(nested, 0, b) }
  }
}
