// Finds weakest cuts between pairs of nodes, and uses each to make the later ones quicker.
// gusfield.stet says where this fits in a build.

import ./districts { Districts }
import ./flow { Flow, blocked_cut_is_within, is_within_degree, no_cuts_are_below }
import ./links { Link }
import ./network { Network }
import ./search { Search }
import ./splits { are_together, capacity_across, holds, is_inside, side_of }
import ./ties { Ties }
import ./uncrossing { holds_alone, holds_within, is_weakest_for_a_pair, is_weakest_between }

// The nodes on one side of a cut, which is usually the smaller, and the most that can cross it.
pub data Parting { side: List<Size>, strength: Int }

pub type Cutter {
  pub readonly network: read Network,
  search: Search,
  flow: Flow,
  ties: Ties,
  districts: Districts,
}
  claim identical(@search.arcs.network, @network)
    and identical(@flow.network, @network)
    and identical(@ties.network, @network)
    and identical(@districts.network, @network)

pub fn Cutter.new(network: Network) -> Cutter {
  claim identical(result.network, network)
  claim never panics

  Cutter {
    network,
    search: Search.new(network),
    flow: Flow.new(network),
    ties: Ties.new(network),
    districts: Districts.new(network),
  }
}

pub fn Cutter.weakest(edit self, source: Size, sink: Size) -> Parting {
  proved require source < @network.node_count() and sink < @network.node_count() and source != sink
  claim identical(@network, old @network) and result.is_weakest(@network, source, sink)
  claim never panics
  claim terminates

  found = if @districts.enter(source, sink) is some(district) {
    @weakest_within(district, source, sink)
  } else {
    @weakest_anywhere(source, sink)
  }

  prove is_weakest_for_a_pair(@network, side_of(found.side, @network.node_count())) by {
    is_weakest_between(@network, side_of(found.side, @network.node_count()), source, sink)
  }

  @ties.add(Link { a: source, b: sink, strength: found.strength })
  @districts.add(@search.arcs, source, sink, found.side)
  found
}

// A node that's tied to the sink as strongly as the source will be is as good as the sink itself,
// so most flows can end a few edges away. That strength isn't known yet, and may be far below the
// source's degree. So a first flow ends at any tied node, and its cut says what's enough.
fn Cutter.weakest_anywhere(edit self, source: Size, sink: Size) -> Parting {
  proved require source < @network.node_count() and sink < @network.node_count() and source != sink
  claim identical(@network, old @network) and result.is_weakest(@network, source, sink)
  claim never panics
  claim terminates

  first = @cut_by_flow(source, sink, 1, none)
  if shows_strength(@flow, @ties, sink) { return first }
  weaker(first, @cut_by_flow(source, sink, first.strength, none))
}

// What's outside the district is either all on the sink's side or all on the source's, and each of
// those takes a flow that stops at the district's border.
fn Cutter.weakest_within(edit self, district: Size, source: Size, sink: Size) -> Parting {
  spec inside = (old @districts).side(district)

  proved require source < @network.node_count() and sink < @network.node_count() and source != sink
  proved require is_inside(inside, source)
    and is_inside(inside, sink)
    and is_weakest_for_a_pair(@network, inside)
  claim identical(@network, old @network) and result.is_weakest(@network, source, sink)
  claim never panics
  claim terminates

  first = @cut_by_flow(source, sink, @network.degrees[source], district)
  if shows_strength(@flow, @ties, sink) { return first }
  second = @cut_by_flow(sink, source, @network.degrees[sink], district)
  proof holds_within(@network, inside, source, sink, min(first.strength, second.strength))
  weaker(first, second)
}

// Sends all that it can from the source to the nodes that are tied to the sink at a threshold, and
// to those outside the district, if there is one. The cut that it finds needn't be a weakest one,
// so it leaves the flow in `@flow`, for the caller to see where that ended.
fn Cutter.cut_by_flow(
  edit self,
  source: Size,
  sink: Size,
  threshold: Int,
  district: Size?,
) -> Parting {
  proved require source < @network.node_count() and sink < @network.node_count() and source != sink
  claim identical(@network, old @network) and identical(@districts, old @districts)
  claim result.parts(@network, source, sink) and result.strength <= @network.degrees[source]
  claim @flow.source == source and @flow.value == result.strength
  claim if district is some(at) {
    holds_alone(@network, @districts.side(at), source, sink, min(result.strength, threshold))
  } else {
    holds(@network.edges, source, sink, min(result.strength, threshold))
  }

  claim never panics
  claim terminates

  leader = @ties.leader(sink, threshold)
  @flow.restart(source)
  side = @search.maximize(edit @flow, sink, node => {
    is_outside = district is some(at) and @districts.excludes(at, node)
    node != source and (is_outside or @ties.leader(node, threshold) == leader)
  })

  proof is_within_degree(@flow)
  proof blocked_cut_is_within(@flow, side)
  prove every end in @flow.ends {
    holds(@network.edges, end, sink, threshold)
      or (district is some(at) and not is_inside(@districts.side(at), end))
  }

  proof no_cuts_are_below(@flow)
  Parting { side, strength: @flow.value }
}

// Whether a flow shows that its source and the sink have at least its value as their strength. It
// does if it ends only at nodes that are tied to the sink by that much.
fn shows_strength(flow: Flow, ties: Ties, sink: Size) -> Bool {
  proved require identical(ties.network, flow.network)
  claim if result { holds(flow.network.edges, flow.source, sink, flow.value) }
  claim never panics
  claim terminates

  // A split either has all the flow's ends on the sink's side, or cuts one off from the sink.
  proof no_cuts_are_below(flow)
  leader = ties.leader(sink, flow.value)
  flow.ends.all(end => ties.leader(end, flow.value) == leader)
}

fn weaker(take first: Parting, take second: Parting) -> Parting {
  if second.strength < first.strength { second } else { first }
}

// This separates a from b, and its strength is theirs.
pub spec fn Parting.is_weakest(self, network: Network, a: Int, b: Int) -> Bool {
  @parts(network, a, b) and holds(network.edges, a, b, @strength)
}

// This separates a from b, and has no more capacity than it states.
pub spec fn Parting.parts(self, network: Network, a: Int, b: Int) -> Bool {
  not are_together(@side, a, b)
    and (every node in @side { node < network.degrees.size })
    and 0 <= @strength
    and capacity_across(network.edges, side_of(@side, network.degrees.size)) <= @strength
}
