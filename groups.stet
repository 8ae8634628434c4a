// A division of the nodes into groups.

// Groups are numbered in the order of their lowest nodes, and list their members in ascending
// order.
pub data Groups { group_of: List<Size>, members: List<List<Size>> }

// Puts two nodes in one group if they have the same leader, which is one of the nodes.
pub fn by_leader(leaders: [Size]) -> Groups {
  var group_led_by = List<Size?>.filled(leaders.size, none)
  var group_of = List<Size>(), members = List<List<Size>>()
  for node, leader in leaders {
    group = group_led_by[leader] else members.size
    if group == members.size {
      group_led_by[leader] = group
      members.push([])
    }

    group_of.push(group)
    members[group].push(node)
  }

  Groups { group_of, members }
}
