// Finds weakest cuts between pairs of nodes, and uses each to make the later ones quicker.

import ./flow { Flow, blocked_cut_is_within, encloses, is_within_degree, no_cut_is_below }
import ./links { Link }
import ./network { Network }
import ./search { Search }
import ./splits { are_together, capacity_across, holds, separates, side_of }
import ./ties { Ties }

// The nodes on one side of a cut, which is usually the smaller, and the most that can cross it.
pub data Parting { side: List<Size>, strength: Int }

pub type Cutter { pub readonly network: read Network, search: Search, flow: Flow, ties: Ties }
  claim identical(@search.arcs.network, @network)
    and identical(@flow.network, @network)
    and identical(@ties.network, @network)

pub fn Cutter.new(network: Network) -> Cutter {
  claim identical(result.network, network)
  claim never panics

  Cutter { network, search: Search.new(network), flow: Flow.new(network), ties: Ties.new(network) }
}

pub fn Cutter.weakest(edit self, source: Size, sink: Size) -> Parting {
  proved require source < @network.node_count() and sink < @network.node_count() and source != sink
  claim identical(@network, old @network)
  claim result.parts(@network, source, sink)
    and holds(@network.edges, source, sink, result.strength)
  claim never panics
  claim terminates

  // No flow exceeds its source's degree, so a node that's tied that strongly to the sink can be a
  // sink too. Most flows then end a few edges from their source, and don't cross the network.
  found = @fill(source, sink, @network.degrees[source])
  @ties.add(Link { a: source, b: sink, strength: found.strength })
  found
}

// Sends all that it can from the source to the nodes that are tied to the sink at a threshold.
fn Cutter.fill(edit self, source: Size, sink: Size, threshold: Int) -> Parting {
  proved require source < @network.node_count() and sink < @network.node_count() and source != sink
  claim identical(@network, old @network) and result.parts(@network, source, sink)
  claim result.strength <= @network.degrees[source]
  claim holds(@network.edges, source, sink, min(result.strength, threshold))
  claim never panics
  claim terminates

  leader = @ties.leader(sink, threshold)
  @flow.restart(source)
  side = @search.maximize(edit @flow, sink, node => {
    node != source and @ties.leader(node, threshold) == leader
  })

  Parting { side, strength: @flow.value }
}

// This separates a from b, and has no more capacity than it states.
pub spec fn Parting.parts(self, network: Network, a: Int, b: Int) -> Bool {
  not are_together(@side, a, b)
    and (every node in @side { node < network.degrees.size })
    and 0 <= @strength
    and capacity_across(network.edges, side_of(@side, network.degrees.size)) <= @strength
}
