// A flow out of one node. It can only grow by whole paths that fit their edges' capacities, so
// whichever search proposes the paths, no cut between the source and their ends is below its value.

import ./network { Edge, Network, is_degree }
import ./splits { are_together, capacity_across, separates, side_of }

pub type Flow {
  pub readonly network: read Network,
  pub readonly source: Size,
  pub readonly value: Int,
  // What each edge carries from its node a to its node b, which is negative for the other way.
  pub readonly carried: List<Int>,
  // The last node of each path.
  pub readonly ends: List<Size>,
  // Most flows use few edges, so a restart only clears these.
  used: List<Size>,
}
  claim fits(@network.edges, @carried)
  claim every at, amount in @carried { amount == 0 or @used.has(at) }
  claim every at in @used { at < @carried.size }
  claim every side: List<Bool> {
    if encloses(side, @source, @ends) { leaving(@network.edges, @carried, side, @source) == @value }
  }
  claim every side: List<Bool> { leaving(@network.edges, @carried, side, @source) <= @value }
  claim not @ends.has(@source) and every end in @ends { end < @network.node_count() }
  claim @value > 0 or (@value == 0 and every amount in @carried { amount == 0 })

// An empty flow out of node 0.
pub fn Flow.new(network: Network) -> Flow {
  Flow {
    network,
    source: 0,
    value: 0,
    carried: List.filled(network.edges.size, 0),
    ends: [],
    used: [],
  }
}

pub fn Flow.restart(edit self, source: Size) {
  claim @source == source and identical(@network, old @network)
  claim @value == 0 and @ends.is_empty()
  claim never panics

  for edge in @used { @carried[edge] = 0 }

  @used.clear()
  @ends.clear()
  @source = source
  @value = 0
}

// Sends an amount from the source along a path, which is a list of edges' positions.
pub fn Flow.send(edit self, path: [Size], amount: Int) {
  proved require @source < @network.node_count() and amount > 0 and @can_send(path, amount)
  claim @source == old @source and identical(@network, old @network)
  claim @value == old @value + amount
  claim @ends.size > 0
    and @ends[..@ends.size - 1] == old @ends
    and @ends[@ends.size - 1] == end_of(@network.edges, @source, path)
  claim every at, sent in @carried { path.has(at) or sent == (old @carried)[at] }
  claim every step, at in path {
    @carried[at]
      == (old @carried)[at]
        + forward(@network.edges[at], end_of(@network.edges, @source, path[..step]), amount)
  }

  claim never panics

  var node = @source
  for step, at in path {
    invariant node == end_of(@network.edges, @source, path[..step])
    invariant node < @network.node_count() and fits(@network.edges, @carried)
    invariant every other, sent in @carried {
      path[..step].has(other) or sent == (old @carried)[other]
    }

    invariant every done, other in path[..step] {
      @carried[other]
        == (old @carried)[other]
          + forward(@network.edges[other], end_of(@network.edges, @source, path[..done]), amount)
    }

    invariant every side: List<Bool> {
      leaving(@network.edges, @carried, side, @source)
        == leaving(@network.edges, old @carried, side, @source)
          + if separates(side, @source, node) { amount } else { 0 }
    }

    prove not path[..step].has(at)
    spec before = @carried
    edge = @network.edges[at]
    if node != edge.a and node != edge.b { panic("a path's edges have to join up") }
    if @carried[at] == 0 { @used.push(at) }
    @carried[at] += if node == edge.a { amount } else { -amount }
    if @carried[at].abs() > edge.capacity { panic("a path has to have room for its amount") }
    prove every side: List<Bool> {
      leaving(@network.edges, @carried, side, @source)
        == leaving(@network.edges, before, side, @source)
          + outward(edge, @carried[at] - before[at], side, @source)
    } by {
      one_edge_changes(@network.edges, before, @carried, at, side, @source)
    }

    node = if node == edge.a { edge.b } else { edge.a }
  }

  @ends.push(node)
  spec alone = side_of([@source], @network.node_count())
  prove encloses(alone, @source, @ends) and encloses(alone, @source, old @ends)
  proof leaving_fits(@network.edges, @carried, alone, @source)
  proof is_degree(@network.edges, @network.node_count(), @source)
  @value += amount
}

// All of a flow has to cross any split that has its source on one side and its ends on the other.
proof fn no_cut_is_below(flow: Flow, side: List<Bool>) {
  require side.size <= Size.max_items(), encloses(side, flow.source, flow.ends)
  claim capacity_across(flow.network.edges, side) >= flow.value

  leaving_fits(flow.network.edges, flow.carried, side, flow.source)
}

pub proof fn no_cuts_are_below(flow: Flow) {
  claim every side: List<Bool> {
    if encloses(side, flow.source, flow.ends) {
      capacity_across(flow.network.edges, side) >= flow.value
    }
  } by {
    // This is the lemma above, for every split at once.
    if encloses(side, flow.source, flow.ends) { no_cut_is_below(flow, side) }
  }
}

// No more can leave a node than its own edges hold.
pub proof fn is_within_degree(flow: Flow) {
  require flow.source < flow.network.node_count()
  claim flow.value <= flow.network.degrees[flow.source]

  no_cut_is_below(flow, side_of([flow.source], flow.network.node_count()))
  is_degree(flow.network.edges, flow.network.node_count(), flow.source)
}

// Every edge out of the source's side is full, so the cut is no more than the flow.
pub proof fn blocked_cut_is_within(flow: Flow, nodes: [Size]) {
  require flow.is_blocked_by(nodes)
  claim capacity_across(flow.network.edges, side_of(nodes, flow.network.node_count())) <= flow.value

  side = side_of(nodes, flow.network.node_count())
  prove every at, edge in flow.network.edges {
    if separates(side, edge.a, edge.b) {
      outward(edge, flow.carried[at], side, flow.source) == edge.capacity
    }
  } by {
    prove if flow.has_room(at, edge.a, edge.b) { flow.can_pass(edge.a, edge.b) }
    prove if flow.has_room(at, edge.b, edge.a) { flow.can_pass(edge.b, edge.a) }
  }

  leaving_is_full(flow.network.edges, flow.carried, side, flow.source)
}

// The node that a path leads to.
pub spec fn end_of(edges: [Edge], start: Int, path: [Size]) -> Int {
  at = path.last() else return start
  edge = edges.get(at) else return start
  if end_of(edges, start, path[..path.size - 1]) == edge.a { edge.b } else { edge.a }
}

// What an amount that's sent from one of an edge's ends adds to what it carries.
pub spec fn forward(edge: Edge, from: Int, amount: Int) -> Int {
  if from == edge.a { amount } else { -amount }
}

// The path leads away from the source, uses no edge twice, and has room for the amount.
pub spec fn Flow.can_send(self, path: [Size], amount: Int) -> Bool {
  edges = @network.edges
  path.all_distinct(at => at)
    and end_of(edges, @source, path) != @source
    and every step, at in path {
      from = end_of(edges, @source, path[..step])
      at < edges.size
        and (from == edges[at].a or from == edges[at].b)
        and (@carried[at] + forward(edges[at], from, amount)).abs() <= edges[at].capacity
    }
}

// Whether an edge leads from one node to another, and could carry more that way.
pub spec fn Flow.has_room(self, at: Int, from: Int, to: Int) -> Bool {
  if not 0 <= at < @network.edges.size or from == to { return false }
  edge = @network.edges[at]
  (edge.a == from and edge.b == to and @carried[at] < edge.capacity)
    or (edge.b == from and edge.a == to and -@carried[at] < edge.capacity)
}

pub spec fn Flow.can_pass(self, from: Int, to: Int) -> Bool {
  any at in 0..@network.edges.size { @has_room(at, from, to) }
}

// The nodes are one side of a split, and no more can flow from the source's side to the other.
pub spec fn Flow.is_blocked_by(self, nodes: [Size]) -> Bool {
  @source < @network.node_count()
    and (every node in nodes { node < @network.node_count() })
    and every from in 0..@network.node_count() {
      every to in 0..@network.node_count() {
        if @can_pass(from, to) and are_together(nodes, @source, from) {
          are_together(nodes, @source, to)
        }
      }
    }
}

pub spec fn encloses(side: [Bool], source: Int, ends: [Size]) -> Bool {
  every end in ends { separates(side, source, end) }
}

spec fn fits(edges: [Edge], carried: [Int]) -> Bool {
  carried.size == edges.size and every at, edge in edges { carried[at].abs() <= edge.capacity }
}

// What an edge takes out of the source's side, which is negative if it brings flow in.
spec fn outward(edge: Edge, amount: Int, side: [Bool], source: Int) -> Int {
  if not separates(side, edge.a, edge.b) { return 0 }
  if separates(side, source, edge.b) { amount } else { -amount }
}

// What all the edges take out of the source's side.
spec fn leaving(edges: [Edge], carried: [Int], side: [Bool], source: Int) -> Int {
  claim if every amount in carried { amount == 0 } { result == 0 }

  if edges.size == 0 or carried.size != edges.size { return 0 }
  last = edges.size - 1
  leaving(edges[..last], carried[..last], side, source)
    + outward(edges[last], carried[last], side, source)
}

proof fn leaving_fits(edges: [Edge], carried: [Int], side: [Bool], source: Int) {
  require fits(edges, carried)
  claim leaving(edges, carried, side, source) <= capacity_across(edges, side)

  last = edges.size - 1
  if last >= 0 { leaving_fits(edges[..last], carried[..last], side, source) }
}

proof fn leaving_is_full(edges: [Edge], carried: [Int], side: [Bool], source: Int) {
  require carried.size == edges.size
  require every at, edge in edges {
    if separates(side, edge.a, edge.b) { outward(edge, carried[at], side, source) == edge.capacity }
  }

  claim leaving(edges, carried, side, source) == capacity_across(edges, side)

  last = edges.size - 1
  if last >= 0 {
    leaving_is_full(edges[..last], carried[..last], side, source)
  }
}

proof fn one_edge_changes(
  edges: [Edge],
  before: [Int],
  after: [Int],
  at: Int,
  side: [Bool],
  source: Int,
) {
  require before.size == edges.size, after.size == edges.size, 0 <= at < edges.size
  require every other in 0..edges.size { other == at or after[other] == before[other] }
  claim leaving(edges, after, side, source)
    == leaving(edges, before, side, source)
      + outward(edges[at], after[at] - before[at], side, source)

  last = edges.size - 1
  if at < last {
    one_edge_changes(edges[..last], before[..last], after[..last], at, side, source)
  }
}
