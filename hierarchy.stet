// The groups at every threshold at once, each inside the one that it splits from.

part proofs/hierarchy

import ./joins { Joins }
import ./links { Link, are_between }
import ./splits { ascends }

// Two or more nodes that are a group at every threshold above its parent's strength, up to its own.
// Other groups are named by their positions in the Hierarchy.
pub data NestedGroup {
  // The least strength between two of its members.
  strength: Int,
  parent: Size?,
  // Just above its strength, it splits into these groups, and these nodes that are left alone.
  subgroups: List<Size> = [],
  lone_nodes: List<Size> = [],
}

// The groups are in order of strength, so the first is the whole network. There are none if the
// network has fewer than two nodes.
pub type Hierarchy { pub readonly groups: List<NestedGroup> }
  claim are_nested(@groups)
  claim has_each_node_once(@groups)

// Takes the links of a tree on the nodes 0..node_count.
pub fn of_links(node_count: Size, take links: List<Link>) -> Hierarchy {
  proved require are_between(links, node_count)

  links.sort_by_int(link => link.strength)
  Joins { of_node, of_link } = take joins.of_links(node_count, links)

  var groups = List<NestedGroup>(), group_of_link = List<Size>()
  for at, link in links {
    invariant are_nested(groups) and group_of_link.size == at
    invariant every group in groups {
      group.lone_nodes.is_empty() and at > 0 and group.strength <= links[at - 1].strength
    }

    parent = of_link[at].map(join => group_of_link[join])
    if parent is some(tied) and groups[tied].strength == link.strength {
      group_of_link.push(tied)
      continue
    }

    if parent is some(outer) { groups[outer].subgroups.push(groups.size) }
    group_of_link.push(groups.size)
    groups.push(NestedGroup { strength: link.strength, parent })
  }

  for node, join in of_node {
    invariant are_nested(groups) and has_each_node_once(groups)
    invariant every group in groups {
      every lone in group.lone_nodes { lone < node }
    }

    if join is some(at) { groups[group_of_link[at]].lone_nodes.push(node) }
  }

  Hierarchy { groups }
}

// All the nodes of a group, in ascending order. They aren't stored, since a deep hierarchy's lists
// would take memory in proportion to the square of the number of nodes.
pub fn Hierarchy.members(self, group: Size) -> List<Size> {
  require group < @groups.size
  claim ascends(result)
  claim every node: Size { result.has(node) == has_member(@groups, group, node) }
  claim never panics
  claim terminates

  var members = List<Size>(), waiting: List<Size> = [group]
  spec var is_done = List.filled(@groups.size, false)
  while waiting.pop() is some(next) {
    invariant is_done.size == @groups.size
    invariant every later in waiting { later < @groups.size }

    // Each group within this one is either done, or within just one that's waiting.
    invariant every inner in 0..@groups.size {
      Int(is_done[inner]) + waiting.count(outer => is_within(@groups, inner, outer))
        == Int(is_within(@groups, inner, group))
    }

    invariant every node: Size {
      members.count_of(node)
        == Int(any at, nested in @groups { is_done[at] and nested.lone_nodes.has(node) })
    }

    decreases is_done.count(done => not done)

    prove is_within(@groups, next, next) and not is_done[next]
    prove every inner in 0..@groups.size {
      @groups[next].subgroups.count(outer => is_within(@groups, inner, outer))
        == Int(inner != next and is_within(@groups, inner, next))
    } by {
      within_one_subgroup(@groups, inner, next)
    }

    prove every node: Size { @groups[next].lone_nodes.count_of(node) <= 1 } by {
      once_if_ascending(@groups[next].lone_nodes, node)
    }

    spec is_done[next] = true
    members.extend(@groups[next].lone_nodes)
    waiting.extend(@groups[next].subgroups)
  }

  members.sort()
  members
}

// The groups are weakest first, each is stronger than its parent, and a group's subgroups are just
// those that name it as their parent.
pub spec fn are_nested(groups: [NestedGroup]) -> Bool {
  (every at in 1..groups.size { groups[at - 1].strength <= groups[at].strength })
    and (every at, group in groups {
      if group.parent is some(outer) {
        outer < at and groups[outer].strength < group.strength and groups[outer].subgroups.has(at)
      }
    })
    and every at, group in groups {
      ascends(group.subgroups) and every inner in group.subgroups {
        inner < groups.size and groups[inner].parent is some(outer) and outer == at
      }
    }
}

// No node is listed twice, whether in one group or in two.
pub spec fn has_each_node_once(groups: [NestedGroup]) -> Bool {
  every at, group in groups {
    ascends(group.lone_nodes) and every other in 0..at {
      every node in group.lone_nodes { not groups[other].lone_nodes.has(node) }
    }
  }
}

// Whether a group is `outer`, or is nested in it at any depth.
pub spec fn is_within(groups: [NestedGroup], inner: Int, outer: Int) -> Bool {
  claim if result { 0 <= outer <= inner < groups.size }
  decreases max(inner, 0)

  if not 0 <= inner < groups.size { return false }
  inner == outer
    or (groups[inner].parent is some(parent)
      and parent < inner
      and is_within(groups, parent, outer))
}

pub spec fn has_member(groups: [NestedGroup], outer: Int, node: Int) -> Bool {
  any inner, group in groups {
    is_within(groups, inner, outer) and any lone in group.lone_nodes { lone == node }
  }
}
