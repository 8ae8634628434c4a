// Small parts of the network that a weakest cut is known to surround, such as the routers of one
// site. Two nodes in a district have a weakest cut that leaves everything outside it on one side,
// so the search for that cut needn't go out there.

import ./arcs { Arcs }
import ./network { Network }
import ./splits { is_inside, side_of }
import ./uncrossing { is_weakest_for_a_pair }

// A search may cover all of a district for each of its nodes, so a large one would cost too much,
// and so would one with a hub.
const most_arcs = 500

type District { nodes: List<Size>, arc_count: Int }

pub type Districts {
  pub readonly network: read Network,
  found: List<District> = [],
  // For each node, the district that has the nodes that are still to be cut from it.
  homes: List<Size?>,
  // For each node, the last of its districts that was entered.
  marks: List<Size?>,
}
  claim @homes.size == @network.node_count() and @marks.size == @homes.size
  claim every district in @found {
    (every node in district.nodes { node < @marks.size })
      and is_weakest_for_a_pair(@network, side_of(district.nodes, @marks.size))
  }
  claim every home in @homes {
    if home is some(at) { at < @found.size }
  }
  claim every node, mark in @marks {
    if mark is some(at) { at < @found.size and @found[at].nodes.has(node) }
  }

pub fn Districts.new(network: Network) -> Districts {
  claim identical(result.network, network)
  claim never panics

  nowhere = List<Size?>.filled(network.node_count(), none)
  Districts { network, homes: nowhere, marks: nowhere }
}

// Takes note of one side of a weakest cut, by which a node has been cut from its parent.
pub fn Districts.add(edit self, arcs: Arcs, node: Size, parent: Size, side: [Size]) {
  proved require identical(arcs.network, @network)
    and node < @network.node_count()
    and parent < @network.node_count()
  proved require (every other in side { other < @network.node_count() })
    and is_weakest_for_a_pair(@network, side_of(side, @network.node_count()))
  claim identical(@network, old @network)
  claim never panics

  @homes[node] = @homes[parent]
  if side.size == 1 { return }

  // Each district is at most half of the one that it's in, so that few of them list the same node.
  room = if @homes[parent] is some(outer) { @found[outer].arc_count / 2 } else { most_arcs }
  var arc_count = 0
  for other in side {
    arc_count += arcs.count_at(other)
    if arc_count > room or arcs.is_hub(other) { return }
  }

  @homes[if side.has(node) { node } else { parent }] = @found.size
  @found.push(District { nodes: copy side, arc_count })
}

// A district that has both a node and its parent, if one is known. `excludes` answers for it until
// another is entered.
pub fn Districts.enter(edit self, node: Size, parent: Size) -> Size? {
  proved require node < @network.node_count() and parent < @network.node_count()
  claim identical(@network, old @network)
  claim if result is some(at) {
    is_inside(@side(at), node)
      and is_inside(@side(at), parent)
      and is_weakest_for_a_pair(@network, @side(at))
  }

  claim never panics

  at = try @homes[parent]
  for other in @found[at].nodes { @marks[other] = at }

  prove @side(at) == side_of(@found[at].nodes, @marks.size)
  if @excludes(at, node) or @excludes(at, parent) { none } else { at }
}

pub fn Districts.excludes(self, district: Size, node: Size) -> Bool {
  claim result == (node < @network.node_count() and not is_inside(@side(district), node))

  node < @marks.size and @marks[node] != district
}

// The split that has just the nodes that aren't excluded inside.
pub spec fn Districts.side(self, district: Size) -> [Bool] {
  claim result.size == @marks.size
  claim every node, flag in result { flag == (@marks[node] == district) }

  range_list(0, @marks.size).map(node => @marks[node] == district)
}
