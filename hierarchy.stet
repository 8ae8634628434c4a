// The groups at every threshold at once, each inside the one that it splits from.

import graph { UnionFind }
import ./links { Link }

// Two or more nodes that are a group at every threshold above its parent's strength, up to its own.
// Other groups are named by their positions in the Hierarchy.
pub data NestedGroup {
  // The least strength between two of its members.
  strength: Int,
  parent: Size?,
  // Just above its strength, it splits into these groups, and these nodes that are left alone.
  subgroups: List<Size> = [],
  lone_nodes: List<Size> = [],
}

// The groups are in order of strength, so the first is the whole network. There are none if the
// network has fewer than two nodes.
pub type Hierarchy { pub readonly groups: List<NestedGroup> }

// Takes the links of a tree on the nodes 0..node_count.
pub fn of_links(node_count: Size, take links: List<Link>) -> Hierarchy {
  links.sort_by_int(link => link.strength)
  Joins { of_node, of_link } = take joins(node_count, links)

  var groups = List<NestedGroup>(), group_of_link = List<Size>()
  for at, link in links {
    parent = of_link[at].map(join => group_of_link[join])
    if parent is some(tied) and groups[tied].strength == link.strength {
      group_of_link.push(tied)
      continue
    }

    if parent is some(outer) { groups[outer].subgroups.push(groups.size) }
    group_of_link.push(groups.size)
    groups.push(NestedGroup { strength: link.strength, parent })
  }

  for node, join in of_node {
    if join is some(at) { groups[group_of_link[at]].lone_nodes.push(node) }
  }

  Hierarchy { groups }
}

// All the nodes of a group, in ascending order. They aren't stored, since a deep hierarchy's lists
// would take memory in proportion to the square of the number of nodes.
pub fn Hierarchy.members(self, group: Size) -> List<Size> {
  require group < @groups.size

  var members = List<Size>(), waiting: List<Size> = [group]
  while waiting.pop() is some(next) {
    members.extend(@groups[next].lone_nodes)
    waiting.extend(@groups[next].subgroups)
  }

  members.sort()
  members
}

// Adding the links back, strongest first, joins two pieces each time. These are the positions of
// the link that first joins each node to another, and of the one that next adds to each link's
// piece.
type Joins { of_node: List<Size?>, of_link: List<Size?> }

fn joins(node_count: Size, weakest_first: [Link]) -> Joins {
  var of_node = List<Size?>.filled(node_count, none)
  var of_link = List<Size?>.filled(weakest_first.size, none)
  var pieces = UnionFind.new(), latest_link = List<Size?>.filled(node_count, none)
  for at, link in reverse weakest_first {
    for end in [link.a, link.b] {
      if latest_link[pieces.find(end)] is some(inner) {
        of_link[inner] = at
      } else {
        of_node[end] = at
      }
    }

    _ = pieces.union(link.a, link.b)
    latest_link[pieces.find(link.a)] = at
  }

  Joins { of_node, of_link }
}
