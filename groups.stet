// A division of the nodes into groups.

import ./splits { ascends }

// Groups are numbered in the order of their lowest nodes, and list their members in ascending
// order.
pub data Groups { group_of: List<Size>, members: List<List<Size>> }

// Puts two nodes in one group if they have the same leader, which is one of the nodes.
pub fn by_leader(leaders: [Size]) -> Groups {
  claim result.group_of.size == leaders.size and lists_members(result.group_of, result.members)
  claim are_in_order(result.members)
  claim every a, group in result.group_of {
    every b, other in result.group_of { (group == other) == (leaders[a] == leaders[b]) }
  }

  var group_led_by = List<Size?>.filled(leaders.size, none)
  var group_of = List<Size>(), members = List<List<Size>>()
  for node, leader in leaders {
    invariant group_of.size == node and group_led_by.size == leaders.size
    invariant every done, group in group_of {
      leaders[done] < leaders.size and group_led_by[leaders[done]] == group
    }

    invariant every a, led in group_led_by {
      if led is some(group) {
        group < members.size and every b, other in group_led_by { a == b or other != led }
      }
    }

    group = group_led_by[leader] else members.size
    if group == members.size {
      group_led_by[leader] = group
      members.push([])
    }

    group_of.push(group)
    members[group].push(node)
  }

  Groups { group_of, members }
}

// Each node is in the list of its own group and of no other, and the lists have nothing else.
pub spec fn lists_members(group_of: [Size], members: [List<Size>]) -> Bool {
  (every node, group in group_of { group < members.size and members[group].has(node) })
    and every group, nodes in members {
      every node in nodes { node < group_of.size and group_of[node] == group }
    }
}

// No group is empty or has a node twice, and both the groups and their members ascend.
pub spec fn are_in_order(members: [List<Size>]) -> Bool {
  (every nodes in members { nodes.size > 0 and ascends(nodes) })
    and every group in 1..members.size { members[group - 1][0] < members[group][0] }
}
