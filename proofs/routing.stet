part of routing

spec fn supply(node: Int, source: Int, sink: Int, amount: Int) -> Int {
  (if node == source { amount } else { 0 }) - (if node == sink { amount } else { 0 })
}

// What an edge takes out of a set of nodes, which is negative if it brings flow in.
spec fn sent_across(has_a: Bool, has_b: Bool, carried: Int) -> Int {
  if has_a == has_b { 0 } else if has_a { carried } else { -carried }
}

// What the first `count` edges take away from a node.
spec fn sent_from(edges: [Edge], carried: [Int], count: Int, node: Int) -> Int {
  range_list(0, count).sum(at => {
    if at < edges.size {
      sent_across(edges[at].a == node, edges[at].b == node, item(carried, at))
    } else {
      0
    }
  })
}

// What the edges take out of those nodes of a side that are below `end`.
spec fn sent_from_side(edges: [Edge], carried: [Int], side: [Bool], end: Int) -> Int {
  range_list(0, edges.size).sum(at => {
    sent_across(
      is_among(side, end, edges[at].a),
      is_among(side, end, edges[at].b),
      item(carried, at),
    )
  })
}

spec fn is_among(side: [Bool], end: Int, node: Int) -> Bool { node < end and is_inside(side, node) }

spec fn Routing.value_at(self, node: Int) -> Int {
  if 0 <= node < @values.size { @values[node].weight() } else { 0 }
}

spec fn settles(carried: Int, capacity: Int, cost: Int, gain: Int) -> Bool {
  if cost < gain {
    carried == capacity
  } else {
    carried <= if gain < cost { 0 } else { capacity }
  }
}

spec fn Routing.is_settled_at(self, edges: [Edge], costs: [Cost], at: Int) -> Bool {
  if not (0 <= at < edges.size and at < costs.size) { return false }
  gain = @value_at(edges[at].b) - @value_at(edges[at].a)
  settles(item(@carried, at), edges[at].capacity, costs[at].weight(), gain)
    and settles(-item(@carried, at), edges[at].capacity, costs[at].weight(), -gain)
}

// Only the source and the sink gain or lose flow, so all that leaves a side comes from them.
proof fn leaves_a_side(
  edges: [Edge],
  carried: [Int],
  side: [Bool],
  source: Int,
  sink: Int,
  amount: Int,
  end: Int,
) {
  require end >= 0,
    every node in 0..end {
      sent_from(edges, carried, edges.size, node) == supply(node, source, sink, amount)
    }

  claim sent_from_side(edges, carried, side, end)
    == sent_across(is_among(side, end, source), is_among(side, end, sink), amount)
  decreases end

  if end > 0 {
    leaves_a_side(edges, carried, side, source, sink, amount, end - 1)
    one_more_node(edges, carried, side, end - 1)
  }
}

proof fn one_more_node(edges: [Edge], carried: [Int], side: [Bool], node: Int) {
  claim sent_from_side(edges, carried, side, node + 1)
    == sent_from_side(edges, carried, side, node)
      + if is_inside(side, node) { sent_from(edges, carried, edges.size, node) } else { 0 }
}

// The whole flow crosses each split between its ends, so edges as wide as what they carry will do.
pub proof fn is_enough(
  routing: Routing,
  network: Network,
  costs: [Cost],
  source: Size,
  sink: Size,
  amount: Int,
  widths: [Int],
) {
  require routing.is_optimal(network.edges, network.node_count(), costs, source, sink, amount)
  require source < network.node_count(), sink < network.node_count()
  require every at in 0..network.edges.size { item(widths, at) >= item(routing.carried, at).abs() }
  claim is_wide_enough(network.edges, widths, source, sink, amount)

  prove every side: List<Bool> {
    if separates(side, source, sink) { width_across(network.edges, widths, side) >= amount }
  } by {
    leaves_a_side(network.edges, routing.carried, side, source, sink, amount, network.node_count())
  }
}

// How far an edge climbs, counting only what's below a level.
spec fn Routing.climb(self, edge: Edge, level: Int) -> Int {
  min(@value_at(edge.b), level) - min(@value_at(edge.a), level)
}

spec fn spare(width: Int, carried: Int, climb: Int) -> Int { width * climb.abs() - carried * climb }

// The width that the flow leaves unused across each level, added up over those below this one.
spec fn Routing.spare_below(self, edges: [Edge], widths: [Int], level: Int) -> Int {
  range_list(0, edges.size).sum(at => {
    spare(item(widths, at), item(@carried, at), @climb(edges[at], level))
  })
}

proof fn one_edge_climbs(width: Int, carried: Int, a: Int, b: Int, level: Int) {
  claim spare(width, carried, min(b, level + 1) - min(a, level + 1))
    == spare(width, carried, min(b, level) - min(a, level))
      + (if (a <= level) != (b <= level) { width } else { 0 })
      - sent_across(a <= level, b <= level, carried)
}

proof fn one_more_level(
  routing: Routing,
  network: Network,
  widths: [Int],
  level: Int,
  side: [Bool],
) {
  require side.size == network.node_count()
  require every node, flag in side { flag == (routing.value_at(node) <= level) }
  claim routing.spare_below(network.edges, widths, level + 1)
    == routing.spare_below(network.edges, widths, level)
      + width_across(network.edges, widths, side)
      - sent_from_side(network.edges, routing.carried, side, side.size)

  prove every at, edge in network.edges {
    spare(item(widths, at), item(routing.carried, at), routing.climb(edge, level + 1))
      == spare(item(widths, at), item(routing.carried, at), routing.climb(edge, level))
        + (if separates(side, edge.a, edge.b) { item(widths, at) } else { 0 })
        - sent_across(
          is_among(side, side.size, edge.a),
          is_among(side, side.size, edge.b),
          item(routing.carried, at),
        )
  } by {
    one_edge_climbs(
      item(widths, at),
      item(routing.carried, at),
      routing.value_at(edge.a),
      routing.value_at(edge.b),
      level,
    )
  }
}

// The nodes up to each level are a side of a split, and no more leaves it than the widths allow.
proof fn has_spare(
  routing: Routing,
  network: Network,
  costs: [Cost],
  source: Size,
  sink: Size,
  amount: Int,
  widths: [Int],
  level: Int,
) {
  require routing.is_optimal(network.edges, network.node_count(), costs, source, sink, amount)
  require source < network.node_count(), sink < network.node_count(), amount >= 0
  require is_wide_enough(network.edges, widths, source, sink, amount)
  require every at in 0..network.edges.size { item(widths, at) >= 0 }
  claim routing.spare_below(network.edges, widths, level) >= 0
  decreases max(level + (1 << 250), 0)

  if level > -(1 << 250) {
    has_spare(routing, network, costs, source, sink, amount, widths, level - 1)
    side = side_where(network.node_count(), node => routing.value_at(node) <= level - 1)
    one_more_level(routing, network, widths, level - 1, side)
    leaves_a_side(network.edges, routing.carried, side, source, sink, amount, side.size)
    prove width_across(network.edges, widths, side) >= 0
  }
}

proof fn one_edge_saves(width: Int, carried: Int, capacity: Int, cost: Int, gain: Int) {
  require settles(carried, capacity, cost, gain), settles(-carried, capacity, cost, -gain)
  require 0 <= width <= capacity, cost >= 0
  claim carried.abs() <= capacity
  claim spare(width, carried, gain) <= cost * width - cost * carried.abs()
}

// No widths that are enough for the amount cost less than the flow does.
pub proof fn costs_least(
  routing: Routing,
  network: Network,
  costs: [Cost],
  source: Size,
  sink: Size,
  amount: Int,
  widths: [Int],
) {
  require routing.is_optimal(network.edges, network.node_count(), costs, source, sink, amount)
  require source < network.node_count(), sink < network.node_count(), amount >= 0
  require is_wide_enough(network.edges, widths, source, sink, amount)
  require every at, edge in network.edges { 0 <= item(widths, at) <= edge.capacity }
  require every cost in costs { cost.weight() >= 0 }
  claim total_weight(costs, routing.carried.map(carried => carried.abs()))
    <= total_weight(costs, widths)

  top = 1 << 250
  used = routing.carried.map(carried => carried.abs())
  has_spare(routing, network, costs, source, sink, amount, widths, top)
  prove every at, edge in network.edges {
    spare(item(widths, at), item(routing.carried, at), routing.climb(edge, top))
      <= costs[at].weight() * item(widths, at) - costs[at].weight() * item(used, at)
  } by {
    one_edge_saves(
      item(widths, at),
      item(routing.carried, at),
      edge.capacity,
      costs[at].weight(),
      routing.climb(edge, top),
    )
  }

  prove routing.spare_below(network.edges, widths, top)
    <= total_weight(costs, widths) - total_weight(costs, used)
}
