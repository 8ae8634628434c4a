part of search

// Whether a node at this level has been reached by this front.
spec fn Front.has(self, level: Int) -> Bool {
  if @sign > 0 { level > 0 } else { level < 0 }
}

// A front lists just the nodes that have its levels, once each, and counts their arcs.
spec fn Front.agrees_with(self, levels: [Int], starts: [Size]) -> Bool {
  @next <= @nodes.size <= levels.size
    and @nodes.all_distinct(node => node)
    and (every node in @nodes { node < levels.size and @has(levels[node]) })
    and (every node, level in levels {
      if @has(level) {
        level.abs() <= @nodes.size and any listed in @nodes { listed == node }
      }
    })
    and @arc_count == @nodes.sum(node => arcs_at(starts, node))
}

spec fn arcs_at(starts: [Size], node: Int) -> Int {
  if 0 <= node < starts.size - 1 { starts[node + 1] - starts[node] } else { 0 }
}

// The front from the sink follows edges against the flow.
spec fn Front.can_follow(self, edge: Int, from: Int, to: Int, flow: Flow) -> Bool {
  if @sign > 0 { flow.has_room(edge, from, to) } else { flow.has_room(edge, to, from) }
}

// One front has reached more nodes, and nothing else has changed.
spec fn Search.has_grown_from(self, before: Search, turn: Int) -> Bool {
  0 <= turn < 2
    and identical(@arcs, before.arcs)
    and identical(@fronts[1 - turn], before.fronts[1 - turn])
    and @fronts[turn].next == before.fronts[turn].next
    and before.fronts[turn].nodes.is_prefix_of(@fronts[turn].nodes)
    and every node, level in before.levels { level == unreached or @levels[node] == level }
}

// Each node that was reached can get flow from the level before it, or on the sink's side, pass
// flow to the level after it. None of its arcs has been tried yet.
spec fn Search.has_levels(self, flow: Flow, sink: Int) -> Bool {
  identical(@arcs.network, flow.network)
    and flow.source < @levels.size
    and @levels[flow.source] == 1
    and 0 <= sink < @levels.size
    and @levels[sink] == -1
    and (every node, level in @levels {
      if level > 0 and node != flow.source {
        level > 1
          and any from, before in @levels { before == level - 1 and flow.can_pass(from, node) }
      }
    })
    and (every node, level in @levels {
      if level < 0 and node != sink {
        level < -1 and any to, after in @levels { after == level + 1 and flow.can_pass(node, to) }
      }
    })
    and every node, level in @levels {
      level == unreached or @next_arcs[node] == @arcs.starts[node]
    }
}

// A front has reached all that it could from its first `count` nodes.
spec fn Search.has_followed(self, turn: Int, count: Int, flow: Flow) -> Bool {
  0 <= turn < 2 and every at, node in @fronts[turn].nodes {
    every to, level in @levels {
      every edge in 0..flow.network.edges.size {
        if at < count and @fronts[turn].can_follow(edge, node, to, flow) {
          @fronts[turn].has(level)
        }
      }
    }
  }
}

// The front from the source has reached a sink, or can pass flow to the other front.
spec fn Search.has_path(self, flow: Flow, is_sink: fn(Size) -> Bool) -> Bool {
  any node, level in @levels {
    level > 0
      and (is_sink(node) or any to, after in @levels { after < 0 and flow.can_pass(node, to) })
  }
}

// An arc has room, and leads to a level that a path can take next.
spec fn Search.can_step(self, node: Int, arc: Arc, flow: Flow) -> Bool {
  0 <= node < @levels.size
    and arc.to < @levels.size
    and arc.room(flow) > 0
    and (@levels[arc.to] == @levels[node] + 1 or @levels[arc.to] < 0 < @levels[node])
}

// A node's stage puts the levels in the order that a path takes them. It's 0 if it has no level.
spec fn Search.stage(self, node: Int) -> Int {
  level = @levels.get(node) else return 0
  if level >= 0 { level } else { 2 * @levels.size + 1 + level }
}

// Each step of a path leads to a later stage.
spec fn Search.climbs(self, path: [Arc], source: Int) -> Bool {
  (every step in 0..=path.size { @stage(node_at(path, source, step)) > 0 })
    and every later in 0..=path.size {
      every step in 0..later {
        @stage(node_at(path, source, step)) < @stage(node_at(path, source, later))
      }
    }
}

// A path leaves each node by the arc that the node is trying.
spec fn Search.is_trying(self, path: [Arc], source: Int) -> Bool {
  every step, arc in path {
    node = node_at(path, source, step)
    0 <= node < @levels.size
      and arc.is_from(@arcs.network.edges, node)
      and @next_arcs[node] < @arcs.starts[node + 1]
      and arc == @arcs.all[@next_arcs[node]]
  }
}

// This gets smaller whenever a node gives up on an arc.
spec fn Search.untried(self) -> Int {
  @next_arcs.sum(position => max(@arcs.all.size - position, 0))
}

spec fn Search.is_dead_end(self, node: Size, is_sink: fn(Size) -> Bool) -> Bool {
  node < @levels.size and @next_arcs[node] == @arcs.starts[node + 1] and not is_sink(node)
}

spec fn Search.has_skipped_only_dead_ends(self, flow: Flow, is_sink: fn(Size) -> Bool) -> Bool {
  every node, level in @levels {
    every position, arc in @arcs.all {
      if level != unreached
          and @arcs.starts[node] <= position < @next_arcs[node]
          and @can_step(node, arc, flow) {
        @is_dead_end(arc.to, is_sink)
      }
    }
  }
}

// If the source were a dead end, then so would be every node at its levels, and all the way on from
// there to a sink. So no round can end before it has sent some flow.
proof fn source_is_alive(
  start: Search,
  search: Search,
  flow: Flow,
  sink: Size,
  is_sink: fn(Size) -> Bool,
) {
  require start.has_levels(flow, sink), start.has_path(flow, is_sink), is_sink(sink)
  require identical(search.arcs, start.arcs), search.levels == start.levels
  require search.has_skipped_only_dead_ends(flow, is_sink)
  claim not search.is_dead_end(flow.source, is_sink)

  dead = range_list(0, search.levels.size).map(node => search.is_dead_end(node, is_sink))
  prove every from, level in search.levels {
    every to, next in search.levels {
      if dead[from]
          and level != unreached
          and (next == level + 1 or next < 0 < level)
          and flow.can_pass(from, to) {
        dead[to]
      }
    }
  } by {
    has_arc(search.arcs, flow, from, to)
  }

  prove every node, level in start.levels {
    if level > 0 and dead[flow.source] { dead[node] }
  } by {
    spreads_from_source(start, flow, sink, dead, level)
  }

  prove every node, level in start.levels {
    if level < 0 { not dead[node] }
  } by {
    spreads_to_sink(start, flow, sink, dead, level)
  }
}

// A front with nowhere left to go has followed every edge that has room across its border.
proof fn stuck_front_blocks(search: Search, flow: Flow, sink: Size, stuck: Size) {
  require search.has_levels(flow, sink), stuck < 2
  require search.has_followed(stuck, search.fronts[stuck].nodes.size, flow)
  claim flow.is_blocked_by(search.fronts[stuck].nodes)
  claim not are_together(search.fronts[stuck].nodes, flow.source, sink)

  // Saying this of the levels first keeps the search short.
  prove every from, level in search.levels {
    every to, next in search.levels {
      if flow.can_pass(from, to) {
        if stuck == from_source { level <= 0 or next > 0 } else { next >= 0 or level < 0 }
      }
    }
  }
}

proof fn has_arc(arcs: Arcs, flow: Flow, from: Int, to: Int) {
  require identical(arcs.network, flow.network), flow.can_pass(from, to)
  claim 0 <= from < arcs.network.node_count()
    and any position in arcs.starts[from]..arcs.starts[from + 1] {
      arcs.all[position].to == to and arcs.all[position].room(flow) > 0
    }
}

// A flagged node passes its flag to each node at the next level that it can pass flow to.
spec fn Search.spreads(self, flags: [Bool], flow: Flow) -> Bool {
  flags.size == @levels.size and every from, level in @levels {
    every to, next in @levels {
      if flags[from] and level != unreached and next == level + 1 and flow.can_pass(from, to) {
        flags[to]
      }
    }
  }
}

proof fn spreads_from_source(search: Search, flow: Flow, sink: Size, flags: [Bool], level: Int) {
  require search.has_levels(flow, sink), search.spreads(flags, flow), flags[flow.source], level > 0
  claim every node, own in search.levels {
    if own == level { flags[node] }
  }

  decreases level

  if level > 1 { spreads_from_source(search, flow, sink, flags, level - 1) }
}

proof fn spreads_to_sink(search: Search, flow: Flow, sink: Size, flags: [Bool], level: Int) {
  require search.has_levels(flow, sink), search.spreads(flags, flow), not flags[sink], level < 0
  claim every node, own in search.levels {
    if own == level { not flags[node] }
  }

  decreases -level

  if level < -1 { spreads_to_sink(search, flow, sink, flags, level + 1) }
}

// Nodes that are all different can't outnumber the network's, and nor can their arcs.
proof fn fit_in_network(nodes: [Size], arcs: Arcs) {
  require nodes.all_distinct(node => node), every node in nodes { node < arcs.network.node_count() }
  claim nodes.size <= arcs.network.node_count()
  claim nodes.sum(node => arcs_at(arcs.starts, node)) <= arcs.all.size

  pigeonhole_in_range(nodes, node => node, 0, arcs.network.node_count())
  arcs_below(nodes, arcs, arcs.network.node_count())
}

proof fn arcs_below(nodes: [Size], arcs: Arcs, end: Int) {
  require nodes.all_distinct(node => node), 0 <= end < arcs.starts.size
  claim nodes.sum(node => if node < end { arcs_at(arcs.starts, node) } else { 0 })
    <= arcs.starts[end]
  decreases end

  if end == 0 { return }
  arcs_below(nodes, arcs, end - 1)
}
