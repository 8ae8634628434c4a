// The groups at every threshold at once, each inside the one that it splits from.

part proofs/hierarchy

import ./joins { Joins, are_joins, is_in, piece }
import ./links { Link, are_between, are_joined }
import ./splits { ascends, separates }

// Two or more nodes that are a group at every threshold above its parent's strength, up to its own.
// Other groups are named by their positions in the Hierarchy.
pub data NestedGroup {
  // The least strength between two of its members.
  strength: Int,
  parent: Size?,
  // Just above its strength, it splits into these groups, and these nodes that are left alone.
  subgroups: List<Size> = [],
  lone_nodes: List<Size> = [],
}

// The groups are in order of strength, so the first is the whole network. There are none if the
// network has fewer than two nodes.
pub type Hierarchy { pub readonly groups: List<NestedGroup> }
  claim are_nested(@groups)
  claim has_each_node_once(@groups)

// Takes the links of a tree on the nodes 0..node_count.
pub fn of_links(node_count: Size, take links: List<Link>) -> Hierarchy {
  proved require are_between(links, node_count) and node_count <= joins.most_nodes
  claim never panics
  claim are_groups_of(result.groups, old links, node_count)

  links.sort_by_int(link => link.strength)
  Joins { of_node, of_link } = take joins.of_links(node_count, links)

  var groups = List<NestedGroup>(), group_of_link = List<Size>()
  spec var tops = List<Size>()
  for at, link in links {
    // Each link so far has started a group, or shares that of the tied link that next joins it.
    invariant are_made_from(groups, links, of_link, group_of_link, tops)
    invariant are_nested(groups) and group_of_link.size == at
    invariant every group in groups {
      group.lone_nodes.is_empty() and at > 0 and group.strength <= links[at - 1].strength
    }

    parent = of_link[at].map(join => group_of_link[join])
    if parent is some(tied) and groups[tied].strength == link.strength {
      group_of_link.push(tied)
      continue
    }

    if parent is some(outer) { groups[outer].subgroups.push(groups.size) }
    spec tops = tops + [at]
    group_of_link.push(groups.size)
    groups.push(NestedGroup { strength: link.strength, parent })
  }

  for node, join in of_node {
    invariant are_made_from(groups, links, of_link, group_of_link, tops)

    // Each node so far is in the group of the link that first joins it to another.
    invariant are_placed(groups, of_node[..node], group_of_link)
    invariant are_nested(groups) and has_each_node_once(groups)
    invariant every group in groups {
      every lone in group.lone_nodes { lone < node }
    }

    if join is some(at) { groups[group_of_link[at]].lone_nodes.push(node) }
  }

  proof groups_follow_links(Build { groups, links, of_node, of_link, group_of_link, tops })
  proof order_is_ignored(groups, links, old links, node_count)
  Hierarchy { groups }
}

// All the nodes of a group, in ascending order. They aren't stored, since a deep hierarchy's lists
// would take memory in proportion to the square of the number of nodes.
pub fn Hierarchy.members(self, group: Size) -> List<Size> {
  require group < @groups.size
  claim ascends(result)
  claim every node: Size { result.has(node) == has_member(@groups, group, node) }
  claim never panics
  claim terminates

  var members = List<Size>(), waiting: List<Size> = [group]
  spec var is_done = List.filled(@groups.size, false)
  while waiting.pop() is some(next) {
    invariant is_done.size == @groups.size
    invariant every later in waiting { later < @groups.size }

    // Each group within this one is either done, or within just one that's waiting.
    invariant every inner in 0..@groups.size {
      Int(is_done[inner]) + waiting.count(outer => is_within(@groups, inner, outer))
        == Int(is_within(@groups, inner, group))
    }

    invariant every node: Size {
      members.count_of(node)
        == Int(any at, nested in @groups { is_done[at] and nested.lone_nodes.has(node) })
    }

    decreases is_done.count(done => not done)

    prove is_within(@groups, next, next) and not is_done[next]
    prove every inner in 0..@groups.size {
      @groups[next].subgroups.count(outer => is_within(@groups, inner, outer))
        == Int(inner != next and is_within(@groups, inner, next))
    } by {
      within_one_subgroup(@groups, inner, next)
    }

    prove every node: Size { @groups[next].lone_nodes.count_of(node) <= 1 } by {
      once_if_ascending(@groups[next].lone_nodes, node)
    }

    spec is_done[next] = true
    members.extend(@groups[next].lone_nodes)
    waiting.extend(@groups[next].subgroups)
  }

  members.sort()
  members
}

// The groups are weakest first, each is stronger than its parent, and a group's subgroups are just
// those that name it as their parent.
pub spec fn are_nested(groups: [NestedGroup]) -> Bool {
  (every at in 1..groups.size { groups[at - 1].strength <= groups[at].strength })
    and (every at, group in groups {
      if group.parent is some(outer) {
        outer < at and groups[outer].strength < group.strength and groups[outer].subgroups.has(at)
      }
    })
    and every at, group in groups {
      ascends(group.subgroups) and every inner in group.subgroups {
        inner < groups.size and groups[inner].parent is some(outer) and outer == at
      }
    }
}

// No node is listed twice, whether in one group or in two.
pub spec fn has_each_node_once(groups: [NestedGroup]) -> Bool {
  every at, group in groups {
    ascends(group.lone_nodes) and every other in 0..at {
      every node in group.lone_nodes { not groups[other].lone_nodes.has(node) }
    }
  }
}

// Whether a group is `outer`, or is nested in it at any depth.
pub spec fn is_within(groups: [NestedGroup], inner: Int, outer: Int) -> Bool {
  claim if result { 0 <= outer <= inner < groups.size }
  decreases max(inner, 0)

  if not 0 <= inner < groups.size { return false }
  inner == outer
    or (groups[inner].parent is some(parent)
      and parent < inner
      and is_within(groups, parent, outer))
}

pub spec fn has_member(groups: [NestedGroup], outer: Int, node: Int) -> Bool {
  any inner, group in groups {
    is_within(groups, inner, outer) and any lone in group.lone_nodes { lone == node }
  }
}

// These are the groups that a tree's links give at every threshold, each once.
pub spec fn are_groups_of(groups: [NestedGroup], links: [Link], node_count: Int) -> Bool {
  (every at, group in groups {
    every a: Size {
      if has_member(groups, at, a) {
        a < node_count and every b in 0..node_count {
          has_member(groups, at, b) == are_joined(links, a, b, group.strength)
        }
      }
    }
  })
    and (every at, group in groups {
      any link in links {
        link.strength == group.strength and has_member(groups, at, link.a)
      }
    })
    and (every link in links {
      any at, group in groups {
        link.strength == group.strength and has_member(groups, at, link.a)
      }
    })
    and are_distinct(groups)
}

// Two groups of one strength have no member in common.
pub spec fn are_distinct(groups: [NestedGroup]) -> Bool {
  every at, group in groups {
    every other in 0..at {
      every node: Size {
        if has_member(groups, at, node) and has_member(groups, other, node) {
          groups[other].strength != group.strength
        }
      }
    }
  }
}
